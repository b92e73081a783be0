// Sends the points that a teacher types, and lists any that weren't saved. A failure's own notice
// doesn't say which cells it cost, and can go as soon as the next entry works.
import ../../share/points { Mark, plain }
import ../../src/marks { Entry, Sheet }
import ./blanking { Agreed }

// The test's id, the student's `first_id` and the question's id.
type CellKey = (Text, Text, Int)

// This outlasts the sheet, but not a reload.
var not_saved = Map<CellKey, Mark?>()

// All that one sheet saves goes through this.
pub helper sheet_saver(exam_id: Text, sheet: Sheet) {
  pub live unsaved = on_their_way(exam_id)
  pub live failed = failures(exam_id, sheet)
  var unanswered = 0
  pub live is_asking = @unanswered > 0

  // This only waits for the teacher, and not for the server. It returns false if they cancel.
  pub fn save(entries: List<Entry>) -> Bool {
    @unanswered += 1
    answer = await blanking.ask_if_needed(entries)
    @unanswered -= 1
    if answer is some(agreed) { send(exam_id, sheet, agreed) }
    answer is not none
  }

  pub fn retry_failed() { _ = await save(@failed.map(it => it.entry)) }

  pub fn discard_failed() { forget(keys_of(exam_id, sheet, @failed.map(it => it.entry))) }
}

pub action send(exam_id: Text, sheet: Sheet, agreed: Agreed) {
  overlap if running

  entries = agreed.entries
  keys = keys_of(exam_id, sheet, entries)
  await Server.marks.enter(exam_id, entries) catch error {
    for at, key in keys { @not_saved[key] = entries[at].now }
    fail error
  }

  forget(keys)
}

pub fn on_their_way(exam_id: Str) -> List<Entry> {
  Server.marks.enter.pending
    .filter(call => call.args.exam_id == exam_id)
    .flat_map(call => call.args.entries)
}

fn keys_of(exam_id: Str, sheet: Sheet, entries: [Entry]) -> List<CellKey> {
  first_ids = Map.of(sheet.rows, row => (row.student.id, row.student.first_id))
  entries.map(entry => {
    (exam_id, first_ids.get(entry.student_id) else entry.student_id, entry.question_id)
  })
}

fn forget(keys: [CellKey]) {
  for key in keys { _ = @not_saved.swap_remove(key) }
}

// `entry` would put what was typed over what the sheet now shows.
pub data FailedEntry { entry: Entry, description: Text }

fn failures(exam_id: Str, sheet: Sheet) -> List<FailedEntry> {
  var found = List<FailedEntry>()
  for row in sheet.rows {
    for index, question in sheet.questions {
      now = @not_saved.get((exam_id, row.student.first_id, question.id)) else continue
      was = row.marks[index]
      if now == was { continue }
      points = now.map(mark => plain(mark)) else "blank"
      found.push(FailedEntry {
        entry: Entry { student_id: row.student.id, question_id: question.id, was, now },
        description: "{row.student.name}, question {question.label}: {points}",
      })
    }
  }

  found
}

pub view SaveStatus(saver: sheet_saver) {
  if not saver.unsaved.is_empty() {
    "Saving…"
  } else if saver.failed.is_empty() {
    "Saved"
  } else {
    "{saver.failed.size} not saved"
  }
}

// A paste that's refused can fail thousands at once.
const most_listed = 8

pub view FailedEntries(saver: sheet_saver) {
  failed = saver.failed

  if failed.is_empty() { return }

  <div class="alert warning stack" role="alert">
    <b>"These points weren't saved"</b>
    <ul>
      for index in 0..min(failed.size, most_listed) { <li>{failed[index].description}</li> }
      if failed.size > most_listed { <li>"and {failed.size - most_listed} more"</li> }
    </ul>
    <div class="row">
      <button on.click={await saver.retry_failed()}>"Try again"</button>
      <button class="ghost" on.click={saver.discard_failed()}>"Discard them"</button>
    </div>
  </div>
}

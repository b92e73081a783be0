// Sends the points that a teacher types, and lists any that weren't saved. A failure's own notice
// doesn't say which cells it cost, and can go as soon as the next entry works.
import ../../share/points { Mark, plain }
import ../../src/marks { Entry, Sheet }

// By the ids of the test, the student and the question. This outlasts the sheet, but not a reload.
var not_saved = Map<(Text, Text, Int), Mark?>()

pub action send(exam_id: Text, entries: List<Entry>) {
  overlap if running

  await Server.marks.enter(exam_id, entries) catch error {
    for entry in entries {
      @not_saved[(exam_id, entry.student_id, entry.question_id)] = entry.now
    }

    fail error
  }

  forget(exam_id, entries)
}

fn forget(exam_id: Str, entries: [Entry]) {
  for entry in entries {
    _ = @not_saved.swap_remove((exam_id, entry.student_id, entry.question_id))
  }
}

// `entry` would put what was typed over what the sheet now shows.
pub data FailedEntry { entry: Entry, description: Text }

pub fn failures(exam_id: Str, sheet: Sheet) -> List<FailedEntry> {
  var found = List<FailedEntry>()
  for row in sheet.rows {
    for index, question in sheet.questions {
      now = @not_saved.get((exam_id, row.student.id, question.id)) else continue
      was = row.marks[index]
      if now == was { continue }
      points = now.map(mark => plain(mark)) else "blank"
      found.push(FailedEntry {
        entry: Entry { student_id: row.student.id, question_id: question.id, was, now },
        description: "{row.student.name}, question {question.label}: {points}",
      })
    }
  }

  found
}

// A paste that's refused can fail thousands at once.
const most_listed = 8

pub view FailedEntries(exam_id: Text, failed: List<FailedEntry>) {
  live entries = failed.map(it => it.entry)

  <div class="alert warning stack" role="alert">
    <b>"These points weren't saved"</b>
    <ul>
      for index in 0..min(failed.size, most_listed) { <li>{failed[index].description}</li> }
      if failed.size > most_listed { <li>"and {failed.size - most_listed} more"</li> }
    </ul>
    <div class="row">
      <button on.click={send(exam_id, @entries)}>"Try again"</button>
      <button class="ghost" on.click={forget(exam_id, @entries)}>"Discard them"</button>
    </div>
  </div>
}

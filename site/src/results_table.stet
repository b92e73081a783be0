// Every student's original and recovered score, to read or to download.
import browser
import csv
import fields
import icons { Icon }
import extra/data_table
import ../../share/points { Points, as_percent, percent_of, plain }
import ../../share/scoring { Score, Timing }
import ../../src/exams { ExamDetails }
import ../../src/results { StudentResult }
import ./remind_button { RemindButton }
import ./score_views { ScoreBar, ScoreLegend }
import ./wording { AddressLine }

// The table sorts by these fields.
data Row {
  id: Text,
  name: Text,
  email: Text,
  original: Points?,
  recovered: Points?,
  gain: Points?,
  accepted: Int,
}

Row is fields.Fields { writes_null = true }

fn Row.new(outcome: StudentResult) -> Row {
  StudentResult { student, score, accepted, .. } = outcome
  Row {
    id: student.id,
    name: student.name,
    email: student.email,
    original: score?.original,
    recovered: score?.recovered,
    gain: score?.gain(),
    accepted,
  }
}

pub view ResultsTable(exam: ExamDetails, outcomes: List<StudentResult>) {
  live scores = outcomes.filter_map(outcome => outcome.score)
  live columns = [
    data_table.column("name", "Student", also_shows: ["email"]),
    data_table.column("original", "Original", width: 110),
    data_table.column("gain", "Earned back", width: 130),
    data_table.column("recovered", "Recovered", width: 130),
    data_table.column("bar", "Score", width: 280, has_data: false),
    data_table.column("accepted", "Corrections", width: 220),
  ]
  live table = data_table.table(
    outcomes.map(outcome => Row(outcome)),
    row => row.id,
    @columns,
    is_paged: false,
  )

  if not @scores.is_empty() { <Averages scores={@scores} timing={exam.timing}/> }
  <div class="row">
    <data_table.Search table={@table} label="Find a student"/>
    <div class="row end">
      if exam.stage is :open {
        <RemindButton exam={exam} has_listed={outcomes.any(it => it.student.is_listed)}/>
      }
      <button on.click={Files.download(gradebook(exam.setup.title, outcomes))}>
        <Icon name={icons.download}/>"Download CSV"
      </button>
    </div>
  </div>
  <div class="card">
    <data_table.Table table={@table} label="Results" empty="Nobody has joined this class yet.">
      view cell(row, field) {
        outcome = outcomes.first_where(it => it.student.id == row.id) else return
        if field == "name" {
          <span class="two-lines">
            <a class="row-link" href="/tests/{exam.id}/students/{row.id}">{row.name}</a>
            <AddressLine student={outcome.student}/>
          </span>
        } else {
          <ScoreCell outcome={outcome} field={field}/>
        }
      }
    </data_table.Table>
  </div>
  if @scores.first() is some(score) { <ScoreLegend ceiling={score.ceiling}/> }
}

view ScoreCell(outcome: StudentResult, field: Str) {
  if outcome.score is some(score) {
    match field {
      "original" => <span>{plain(score.original)}</span>
      "gain" => <span class={if score.gain() > 0 { "success" } else { "muted" }}>
        "+{plain(score.gain())}"
      </span>
      "recovered" => <span>
        <b>{plain(score.recovered)}</b>" "
        <span class="muted">"({as_percent(score.recovered, score.possible)})"</span>
      </span>
      "bar" => <ScoreBar score={score}/>
      else => <span>{corrections_line(outcome, score)}</span>
    }
  } else if field == "bar" {
    <span class="muted">"Points not all entered"</span>
  }
}

fn corrections_line(outcome: StudentResult, score: Score) -> Text {
  if outcome.missed == 0 { return "None needed" }
  if outcome.sent == 0 and percent_of(score.original, 100) >= score.ceiling {
    return "Nothing to gain"
  }

  accepted = "{outcome.accepted} of {outcome.missed} accepted"
  if outcome.waiting > 0 { "{outcome.waiting} waiting, {accepted}" } else { accepted }
}

view Averages(scores: List<Score>, timing: Timing) {
  possible = scores.sum(score => score.possible)

  <dl class="stats">
    <div>
      <dt>"Original average"</dt>
      <dd>{as_percent(scores.sum(score => score.original), possible)}</dd>
    </div>
    <div>
      <dt>"Recovered average"</dt>
      <dd>{as_percent(scores.sum(score => score.recovered), possible)}</dd>
    </div>
    <div><dt>"Points earned back"</dt><dd>{plain(scores.sum(score => score.gain()))}</dd></div>
    <div>
      <dt>"Could gain more"</dt>
      <dd>"{scores.count(score => score.best(timing) > score.recovered)} of {scores.size}"</dd>
    </div>
  </dl>
}

// A paper that isn't all entered gets blanks, so that a gradebook doesn't take it for a zero.
fn gradebook(title: Str, outcomes: [StudentResult]) -> File {
  var sheet = csv.Writer.for_people(',', [:words, :words])
  sheet.write_row(["Student", "Email", "Original", "Earned back", "Recovered", "Out of"])
  for outcome in outcomes {
    StudentResult { student, score, .. } = outcome
    sheet.write_cell(student.name)
    sheet.write_cell(student.email)
    for figure in [score?.original, score?.gain(), score?.recovered, score?.possible] {
      sheet.write_cell(figure.map(it => plain(it)) else "")
    }

    sheet.end_row()
  }

  // Without this mark at its start, Excel garbles accented names.
  File(["\u{feff}{sheet.take_text()}"], "{title}.csv")
}

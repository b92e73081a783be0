// Where a class lost its points, and why, so that the teacher knows what to go over again.
import fields
import extra/data_table
import ../../share/points { as_percent, whole }
import ../../src/results { QuestionResult }
import ./wording { mistake_label }

// The table sorts by these fields. `average` is from 0 to 1.
data Row { question: Int, average: F64, missed: Int, accepted: Int }

Row is fields.Fields

fn Row.new(index: Int, outcome: QuestionResult) -> Row {
  possible = whole(outcome.question.worth * outcome.paper_count)
  Row {
    question: index,
    average: F64(outcome.earned.units) / F64(possible.units),
    missed: outcome.missed,
    accepted: outcome.accepted,
  }
}

pub view QuestionsTab(outcomes: List<QuestionResult>) {
  if outcomes.any(outcome => outcome.paper_count == 0) {
    <p class="empty">"Once you've entered a paper, this shows where the points were lost."</p>
  } else {
    <QuestionsTable outcomes={outcomes}/>
  }
}

view QuestionsTable(outcomes: List<QuestionResult>) {
  live columns = [
    data_table.column("label", "Question", cell_class: "wrap", has_data: false),
    data_table.column("average", "Original average", width: 190),
    data_table.column("missed", "Lost points", width: 120),
    data_table.column("accepted", "Corrected", width: 110),
    data_table.column(
      "mistakes",
      "Kinds of mistake",
      width: 330,
      cell_class: "wrap",
      has_data: false,
    ),
  ]
  live rows = List.filled_by(outcomes.size, index => Row(index, outcomes[index]))
  live table = data_table.table(@rows, row => "{row.question}", @columns, is_paged: false)

  <div class="card">
    <data_table.Table table={@table} label="Questions">
      view cell(row, field) {
        if outcomes.get(row.question) is some(outcome) {
          <QuestionCell outcome={outcome} average={row.average} field={field}/>
        }
      }
    </data_table.Table>
  </div>
}

view QuestionCell(outcome: QuestionResult, average: F64, field: Str) {
  QuestionResult { question, paper_count, earned, missed, accepted, mistakes } = outcome

  match field {
    "label" => <span class="two-lines">
      "Question {question.label}"<small>{question.topic}</small>
    </span>
    "average" => <span class="average">
      <meter value={average} aria-hidden="true"></meter>
      <span>{as_percent(earned, whole(question.worth * paper_count))}</span>
    </span>
    "missed" => <span>"{missed} of {paper_count}"</span>
    "accepted" => <span>"{accepted}"</span>
    else => <span class="mistakes">
      for it in mistakes {
        <span class="badge hue-{Int(it.mistake) + 1}">
          "{mistake_label(it.mistake)} × {it.count}"
        </span>
      }
    </span>
  }
}

// Importing a test's points.
import fields
import router
import extra/data_table
import widgets/toasts
import ../../share/points { Points, plain }
import ../../src/exams
import ../../src/points_import { Plan }
import ../../src/points_preview { Effect }
import ../../src/roster { Student }
import ./import_form { ConfirmButton, FindingLists, ImportForm }
import ./layout { BackLink, Shell }
import ./wording { AddressLine }

view PointsImportScreen(id: Text) at "/tests/{id}/import" in Shell {
  live exam = await Server.exams.show(id)

  fn save(plan: Plan?) {
    await Server.points_import.save(id, plan else return)
    toasts.show("Points imported", kind: :success)
    router.push("/tests/{id}?part=points")
  }

  <title>"Import points"</title>
  <BackLink href="/tests/{id}">{@exam.setup.title}</BackLink>
  <h1>"Import points"</h1>
  <ImportForm fetch={text => await Server.points_preview.show(id, text)}>
    number = @exam.setup.questions[0].label
    "It needs a column headed Email, and at least one headed by a question's number, such as {number} or Q{number}. A blank cell leaves what's saved."
    view preview(found) {
      <dl class="stats">
        <div><dt>"New cells"</dt><dd>{found.new.with_commas()}</dd></div>
        <div><dt>"Changed cells"</dt><dd>{found.changed.with_commas()}</dd></div>
        <div><dt>"Unchanged cells"</dt><dd>{found.unchanged.with_commas()}</dd></div>
      </dl>
      <FindingLists findings={found.review}/>
      if not found.without_row.is_empty() {
        <div class="alert without-row">
          "No row for: {found.without_row.map(it => "{it.name} ({it.email})").join("; ")}"
        </div>
      }
      if not found.effects.is_empty() { <EffectTable effects={found.effects}/> }
      <ConfirmButton
        disabled={found.plan?.rows.is_empty() else true}
        on.click={await save(found.plan)}
      />
    }
  </ImportForm>
}

data Row { student: Student, cells: List<Text>, score: Text }

Row is fields.Fields

fn Row.new(effect: Effect) -> Row {
  Effect { student, changed, before, after } = effect
  Row {
    student,
    cells: changed.map(it => "Question {it.number}: {plain(it.was)} → {plain(it.now)}"),
    score: if before == after { "No change" } else { "{shown(before)} → {shown(after)}" },
  }
}

fn shown(score: Points?) -> Text { score.map(it => plain(it)) else "No score" }

view EffectTable(effects: List<Effect>) {
  live columns = [
    data_table.column("student.name", "Student", width: 280),
    data_table.column("cells", "Changed cells", cell_class: "wrap", has_data: false),
    data_table.column("score", "Recovered score", sortable: false, width: 180),
  ]
  live rows = effects.map(effect => Row(effect))
  live table = data_table.table(@rows, row => row.student.id, @columns)

  <div class="card stack">
    <data_table.Table table={@table} label="What would change">
      view cell(row, field) {
        if field == "student.name" {
          <span class="two-lines">{row.student.name}<AddressLine student={row.student}/></span>
        } else if field == "cells" {
          if not row.cells.is_empty() {
            <span class="changes">
              for at, cell in row.cells key at { <span>{cell}</span> }
            </span>
          }
        } else {
          {row.score}
        }
      }
    </data_table.Table>
    <data_table.Footer table={@table}/>
  </div>
}

// When the cursor's question or student leaves the sheet, the grid moves it to a neighbor. That
// cell mustn't get the keys that were meant for the other.
import browser
import fields
import extra/data_table/grid
import ../../share/pasted_cells { quoted }
import ../../src/marks { Sheet }
import ../../src/roster { Student }
import ../../src/setup { Question }
import ./sheet_columns

// The cell that the cursor is on, and what's being typed there. A name or a total has no question.
data Place { student: Student, question: Question?, typed: Text? }

// Returns none if it's still on the sheet.
fn Place.why_gone(self, sheet: Sheet) -> Text? {
  if @question is some(question) and not sheet.questions.any(it => it.id == question.id) {
    return "Question {question.label} is no longer on this test."
  }

  if sheet.rows.any(row => row.student.first_id == @student.first_id) { return none }
  "The row of {@student.name} is no longer on the sheet."
}

// `on.lost` has what to tell the teacher, if they were in the grid. It has to take the focus away.
pub view LostCellWatch<T: fields.Fields + Owned + Copy>(
  cursor: grid.cursor<T>,
  sheet: Sheet,
  on.lost: Text,
) {
  live columns = sheet_columns.in_order(sheet.questions.size)
  live place = current_place()
  var earlier_place: Place? = none

  fn current_place() -> Place? {
    cell = try cursor.cell
    row = try sheet.rows.get(try cursor.lines.get(cell.line)?.position())
    question = if @columns.get(cell.column) is some(:points(at)) {
      sheet.questions.get(at)
    } else {
      none
    }

    Place { student: row.student, question, typed: cursor.editing?.text }
  }

  task watch {
    restart on @place

    left = replace(edit @earlier_place, @place) else return
    reason = left.why_gone(sheet) else return
    if left.typed is none and document.active_element?.closest("[role=grid]") is none { return }
    cursor.cancel()
    lost = left.typed.map(it => "The {quoted(it)} that you were typing wasn't saved. ") else ""
    on.lost("{lost}{reason} Choose a cell to go on.")
  }
}

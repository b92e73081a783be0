// Decides whether a paste may go on the sheet, where the grid lays it out by position alone.
import browser
import unicode
import extra/data_table
import extra/data_table/cells { Block }
import extra/data_table/clipboard_text
import extra/data_table/grid
import ../../share/matching { match_key }
import ../../share/pasted_cells { problem_in_paste, quoted }
import ../../src/roster { Student }
import ./sheet_columns
import ./sheet_rows { GridRow }

// `check` has to hear a paste before the grid does, which only reports the cells that it has
// changed. `on.refuse` has what to tell the teacher.
pub helper paste_guard(
  table: data_table.table<GridRow>,
  cursor: grid.cursor<GridRow>,
  question_count: Int,
  on.allow,
  on.refuse: Text,
) {
  pub fn check(event: ClipboardEvent) {
    text = event.clipboard_data?.get_data("text/plain") else return
    if text.is_empty() or event.target?.as<HTMLInputElement>() is not none { return }
    block = cursor.block else return
    students = table.matching_rows().map(row => row.student)
    reason =
      refusal(clipboard_text.read(text), block, students, question_count) else return on.allow()
    event.prevent_default()
    event.stop_propagation()
    on.refuse("Nothing was pasted. {reason}")
  }
}

// Returns why it can't. `values` would go in from the corner of `block`. The sheet has a row for
// each of `students`.
pub fn refusal(
  values: [List<Text>],
  block: Block,
  students: [Student],
  question_count: Int,
) -> Text? {
  // Points that come with a name are never let into another student's row.
  claim if result is none and block.left == 0 {
    every at, row in values {
      if row is [name, _, ..] and students.get(block.top + at) is some(student) {
        match_key(name) == match_key(student.name) or match_key(name) == match_key(student.email)
      }
    }
  }

  columns = sheet_columns.in_order(question_count)
  if problem_in_paste(values, at => columns.get(block.left + at) is some(:points(_)))
      is some(reason) {
    return reason
  }

  // The names are at the left, so only a paste that begins there can cover them.
  if columns.get(block.left) is not some(:name) { return none }

  // A single value fills the block. The grid itself refuses rows that would go past the last.
  names: List<Text> = if values is [[only]] {
    List.filled(block.bottom - block.top + 1, only)
  } else {
    values.map(row => row.first() else "")
  }

  for at, name in names {
    student = students.get(block.top + at) else break
    if not is_named(student, name) { return wrong_name(student, unicode.trim(name)) }
  }

  none
}

fn is_named(student: Student, name: Str) -> Bool {
  key = match_key(name)
  key == match_key(student.name) or key == match_key(student.email)
}

fn wrong_name(student: Student, name: Str) -> Text {
  pasted = if name.is_empty() { "no name" } else { quoted(name) }
  "It has {pasted} in the row of {student.name} ({student.email}). To match rows by their addresses, use “Import points”."
}

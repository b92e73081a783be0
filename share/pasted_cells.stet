// What the imports and the sheet both look for in a spreadsheet's cells. Two stray quotes, such as
// ditto marks, make one cell of all that's between them, and the cells after it then move.
//
// These checks return what to tell the teacher. The cells mustn't have been trimmed, since that
// takes off tabs and line breaks.
import unicode

// Checks one row of an import.
pub fn problem_in_row(cells: [Text], separator: Ascii, heading_count: Int) -> Text? {
  if cells.first_where(cell => may_be_rows(cell, separator)) is some(cell) {
    return rows_run_together("The cell {quoted(unicode.trim(cell))}", separator)
  }

  // Two quotes in one row leave it short.
  if cells.size < heading_count and cells.any(cell => may_be_cells(cell, separator)) {
    return with_advice(
      "It has fewer cells than there are headings, and one with {name_of(separator)} in it may be several run together."
    )
  }

  none
}

// Checks a paste on the sheet. `is_points` says whether that cell of each row lies over a question.
pub fn problem_in_paste(rows: [List<Text>], is_points: fn(Int) -> Bool) -> Text? {
  if rows.any(row => row.any(cell => may_be_rows(cell, '\t'))) {
    return rows_run_together("A cell", '\t')
  }

  // Ditto marks down one column, or side by side, take in just one of the two.
  for row in rows {
    for at, cell in row {
      if (has_line_break(cell) or may_be_cells(cell, '\t')) and is_points(at) {
        return with_advice(
          "A cell of points has a line break or a tab, so it may be several run together."
        )
      }
    }
  }

  none
}

fn has_line_break(cell: Str) -> Bool { cell.has('\n') or cell.has('\r') }

// Quotes in different rows take in both a line break and a separator.
fn may_be_rows(cell: Str, separator: Ascii) -> Bool { has_line_break(cell) and cell.has(separator) }

// Any tab is suspect, but a comma in the middle may well be part of a name, such as "Diaz, Cy".
fn may_be_cells(cell: Str, separator: Ascii) -> Bool {
  if separator == '\t' { return cell.has(separator) }
  cell.bytes.first() == separator or cell.bytes.last() == separator
}

fn rows_run_together(which_cell: Str, separator: Ascii) -> Text {
  with_advice(
    "{which_cell} has a line break and {name_of(separator)}, so it may be several rows run together."
  )
}

fn with_advice(problem: Str) -> Text { "{problem} Look for quotation marks, such as ditto marks." }

table name_of(separator: Ascii) -> Str {
  '\t' => "a tab"
  ','  => "a comma"
  ';'  => "a semicolon"
  else => "the separator"
}

// A cell may hold a whole comment, which would swamp a message.
pub fn quoted(cell: Str) -> Text {
  if cell.size > 60 { "“{cell.first_bytes(60)}…”" } else { "“{cell}”" }
}

// Decides whether a paste may go on the sheet, where the grid lays it out by position alone.
import extra/data_table/cells { Block }
import ../../share/pasted_cells { has_line_break }

// Returns why it can't. `values` would go in from the corner of `block`. The sheet's columns are
// the names, then `question_count` of points, and then the totals.
pub fn refusal(values: [List<Text>], block: Block, question_count: Int) -> Text? {
  advice = "Look for quotation marks, such as ditto marks."
  if values.any(row => row.any(cell => has_line_break(cell) and cell.has('\t'))) {
    return "A cell has a line break and a tab, so it may be several rows run together. {advice}"
  }

  // Ditto marks down one column, or side by side, take in just one of the two.
  for row in values {
    for at, cell in row {
      if 1 <= block.left + at <= question_count and (has_line_break(cell) or cell.has('\t')) {
        return "A cell of points has a line break or a tab, so it may be several run together. {advice}"
      }
    }
  }

  none
}

// The order of the sheet's columns. Code that's given a column's position looks it up here.

// `points` has the position of its question on the test.
pub type Column = name | points(Int) | total

pub fn in_order(question_count: Int) -> List<Column> {
  var columns: List<Column> = [:name]
  columns.append(List.filled_by(question_count, at => Column.points(at)))
  columns.push(:total)
  columns
}

expect in_order(2) == [:name, :points(0), :points(1), :total]

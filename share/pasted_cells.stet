// What the imports and the sheet both look for in a spreadsheet's cells.

// Two stray quotes, such as ditto marks, make one cell of all that's between them. If they're in
// different rows, that takes in a line break.
pub fn has_line_break(cell: Str) -> Bool { cell.has('\n') or cell.has('\r') }

// A cell may hold a whole comment, which would swamp a message.
pub fn quoted(cell: Str) -> Text {
  if cell.size > 60 { "“{cell.first_bytes(60)}…”" } else { "“{cell}”" }
}

// Reads what both imports are given, which is a row of headings and then a row for each address.
import csv
import unicode
import server/account as accounts
import ../share/matching { match_key }
import ../share/pasted_cells { problem_in_row, quoted }

pub const most_rows = 200

// `row` is the number that a spreadsheet shows beside it.
pub data Problem { row: Int, message: Text }

pub data LeftOut { row: Int, address: Text, reason: Text }

// What any preview says of the spreadsheet itself, in order of row. A reply has it as `review`.
pub data Findings {
  problems: List<Problem>,
  rows_left_out: List<LeftOut>,
  columns_left_out: List<Text>,
}

// `address` is none if it's missing, malformed or in an earlier row. The cells are trimmed.
pub data Row { number: Int, cells: List<Text>, address: Text? = none }

// A row may leave off its last cells.
pub fn Row.cell(self, column: Int) -> Text { @cells.get(column) else "" }

pub data Spreadsheet {
  headings: Row = Row { number: 1, cells: [] },
  email_column: Int? = none,
  rows: List<Row> = [],
  problems: List<Problem> = [],
  rows_left_out: List<LeftOut> = [],
}

pub fn Spreadsheet.read(text: Str) -> Spreadsheet {
  // That's the headings, the rows that are allowed, and one more if there are too many.
  (lines, problems) = first_lines(text, separator_in(text), most_rows + 2)
  var sheet = Spreadsheet { problems }
  for at, line in take lines {
    if at == 0 {
      sheet.headings = line.row
    } else if at <= most_rows {
      sheet.add_row(line)
    } else {
      sheet.add_problem(
        line.row.number,
        "An import can have up to {most_rows} rows under its headings.",
      )
    }
  }

  sheet.email_column = sheet.needed_column("Email")
  if sheet.email_column is some(column) { sheet.read_addresses(column) }
  sheet
}

// Pasted cells have tabs between them. Excel's files have commas, or in some countries semicolons.
// The right one is the one that leaves a heading of Email.
fn separator_in(text: Str) -> csv.Separator {
  usual: [csv.Separator] = ['\t', ',', ';']
  usual.first_where(it => has_email_heading(text, it)) else csv.guess_separator(text)
}

fn has_email_heading(text: Str, separator: csv.Separator) -> Bool {
  (lines, _) = first_lines(text, separator, 1)
  lines.first() is some(headings) and headings.row.cells.any(cell => match_key(cell) == "email")
}

// A row as it was read. It's run together if stray quotes may have joined some of its cells.
data Line { row: Row, is_run_together: Bool }

// Returns up to `count` rows that aren't empty, and the problems with how they're quoted.
fn first_lines(text: Str, separator: csv.Separator, count: Int) -> (List<Line>, List<Problem>) {
  // A pasted cell's quotes may be just as they were typed, as in `Robert "Bo" Li`.
  repaired = csv.repair(text, separator, csv.Leniency { quotes: :allow_stray })
  var reader = csv.reader(repaired, separator), lines = List<Line>(), problems = List<Problem>()
  while lines.size < count {
    has_row = reader.next() catch error {
      message = "It can't be read, since {error.kind.message()}."
      problems.push(Problem { row: reader.row_number, message })
      break
    }

    if not has_row { break }
    row = Row { number: reader.row_number, cells: reader.row.map(it => Text(unicode.trim(it))) }
    heading_count = lines.first()?.row.cells.size else 0
    if problem_in_row(reader.row, separator, heading_count) is some(message) {
      problems.push(Problem { row: row.number, message })
      lines.push(Line { row, is_run_together: true })
    } else if row.cells.any(cell => not cell.is_empty()) {
      lines.push(Line { row, is_run_together: false })
    }
  }

  (lines, problems)
}

fn Spreadsheet.add_row(edit self, take line: Line) {
  Line { row, is_run_together } = take line
  if is_run_together { return }  // so that the preview doesn't guess whose its cells are

  // A comma that's meant as part of a cell has moved the cells after it.
  if row.cells.find_last_where(cell => not cell.is_empty()) is some(last_filled)
      and last_filled >= @headings.cells.size {
    @add_problem(row.number, "It has more cells than there are headings.")
  }

  @rows.push(row)
}

pub fn Spreadsheet.add_problem(edit self, row: Int, message: Str) {
  @problems.push(Problem { row, message })
}

pub fn Spreadsheet.leave_out(edit self, row: Int, address: Str, reason: Str) {
  @rows_left_out.push(LeftOut { row, address, reason })
}

fn Spreadsheet.columns_headed(self, heading: Str) -> List<Int> {
  var found = List<Int>()
  wanted = match_key(heading)
  for column, cell in @headings.cells {
    if match_key(cell) == wanted { found.push(column) }
  }

  found
}

// Adds a problem unless there's just one such column.
pub fn Spreadsheet.needed_column(edit self, heading: Str) -> Int? {
  found = @columns_headed(heading)
  if found.size == 1 { return found[0] }
  how_many = if found.is_empty() { "No column is" } else { "More than one column is" }
  @add_problem(@headings.number, "{how_many} headed {heading}.")
  none
}

fn Spreadsheet.read_addresses(edit self, column: Int) {
  var first_rows = Map<Text, Int>()
  for at in 0..@rows.size {
    (number, address) = (@rows[at].number, @rows[at].cell(column))
    if address.is_empty() {
      @add_problem(number, "It has no email address.")
    } else if not accounts.is_email(address) {
      @add_problem(number, "{quoted(address)} isn't an email address.")
    } else {
      first = copy first_rows.get_or_insert(match_key(address), number)
      if first == number {
        @rows[at].address = address
      } else {
        @add_problem(number, "{address} is in row {first} too.")
      }
    }
  }
}

// `is_read` says whether the import has a use for the column with that heading.
pub fn Spreadsheet.findings(self, is_read: fn(Str) -> Bool) -> Findings {
  Findings {
    problems: @problems.sorted_by(it => it.row),
    rows_left_out: @rows_left_out,
    columns_left_out: @columns_left_out(is_read),
  }
}

fn Spreadsheet.columns_left_out(self, is_read: fn(Str) -> Bool) -> List<Text> {
  var names = List<Text>()
  for column, heading in @headings.cells {
    if heading.is_empty() {
      if @rows.any(row => not row.cell(column).is_empty()) {
        names.push("Column {column + 1}, which has no heading")
      }
    } else if match_key(heading) != "email" and not is_read(heading) {
      names.push(heading)
    }
  }

  names
}

// Writes each problem after its row's number. The tests of both previews use this too.
pub fn numbered(problems: [Problem]) -> List<Text> { problems.map(it => "{it.row}: {it.message}") }

fn problems_in(text: Str) -> List<Text> {
  numbered(Spreadsheet.read(text).findings(_ => true).problems)
}

fn rows_in(text: Str) -> List<Text> {
  expect problems_in(text).is_empty()
  Spreadsheet.read(text).rows.map(row => "{row.number}: {row.cells.join("|")}")
}

test "pasted cells and Excel's files are read alike" {
  text = each(
    "Name\tEmail\nDiaz, Cy\t cy@example.com \n",
    "\u{feff}\"Name\",Email\r\n\"Diaz, Cy\",cy@example.com\r\n",
    "Name; EMAIL \r\nDiaz, Cy;cy@example.com",
    "Name,Email\r\"Diaz, Cy\",cy@example.com\r",
  )

  expect rows_in(text) == ["2: Diaz, Cy|cy@example.com"]
}

expect rows_in("Email\tA, b, c\na@b.cd\t1, 2, 3") == ["2: a@b.cd|1, 2, 3"]

expect rows_in("Email\tName\na@b.cd\tRobert \"Bo\" Li\ne@b.cd\t\"Bo\" Li")
  == ["2: a@b.cd|Robert \"Bo\" Li", "3: e@b.cd|\"Bo\" Li"]

test "rows are numbered as a spreadsheet shows them, and empty ones are skipped" {
  expect rows_in(",\n\nEmail,Note\na@b.cd,\"two\nlines\"\n , \n\ne@b.cd\n")
    == ["4: a@b.cd|two\nlines", "7: e@b.cd"]
  expect problems_in("\nName\n") == ["2: No column is headed Email."]
}

test "every missing, malformed or repeated address is a problem" {
  expect problems_in("Email,Name\na@b.cd,A\n,B\ndi,C\n A@B.CD ,D\na@b.cd,E") == [
    "3: It has no email address.",
    "4: “di” isn't an email address.",
    "5: A@B.CD is in row 2 too.",
    "6: a@b.cd is in row 2 too.",
  ]
}

expect problems_in(each("", " \n", "Name,1\nAnn,2")) == ["1: No column is headed Email."]
expect problems_in("Email,email \na@b.cd,e@b.cd") == ["1: More than one column is headed Email."]

expect problems_in("Email,1,2\na@b.cd,9,5,8\ne@b.cd,1,2,,")
  == ["2: It has more cells than there are headings."]

test "a quote that isn't closed is a problem in its own row" {
  expect problems_in("Email,Name\na@b.cd,\"A\nA\"\n\ne@b.cd,\"E\nf@b.cd,F")
    == ["4: It can't be read, since a quote isn't closed."]
}

test "every cell that could be rows run together is a problem, even a heading or a blank one" {
  text = "Email;\"A;\nB\"\n\";\n\"\na@b.cd;\"x\ny\"\ne@b.cd;\"x;\ny\"\nf@b.cd;\"x,\ny\""
  expect problems_in(text).map(it => it.cut_text(", so").0) == [
    "1: The cell “A;\nB” has a line break and a semicolon",
    "2: The cell “;” has a line break and a semicolon",
    "4: The cell “x;\ny” has a line break and a semicolon",
  ]
}

test "a short row may have a separator in a name, but not between ditto marks" {
  expect rows_in("Name,Email,Year\n\"Diaz, Cy\",a@b.cd") == ["2: Diaz, Cy|a@b.cd"]
  expect problems_in("Email,Section,Comment,1\na@b.cd,\",\",4") == [
    "2: It has fewer cells than there are headings, and one with a comma in it may be several run together. Look for quotation marks, such as ditto marks.",
  ]
}

test "there can be 200 rows, not counting empty ones" {
  text = "Email\n" + List.filled_by(200, at => "s{at}@b.cd\n\n").join("")
  expect rows_in(text).size == 200
  expect problems_in(text + "last@b.cd")
    == ["402: An import can have up to 200 rows under its headings."]
}

test "a column that's left out is named, unless it's empty" {
  sheet = Spreadsheet.read("Year,,EMAIL,,Name\n9,x,a@b.cd,,A")
  expect sheet.columns_left_out(heading => heading == "Name")
    == ["Year", "Column 2, which has no heading"]
}

test "whatever Excel writes is read back, unless a cell could be rows run together" (
  names: List<Text>,
) {
  separators: [csv.Separator] = ['\t', ',', ';']
  separator = each(separators)
  var writer = csv.Writer.for_programs(separator)
  writer.write_row(["Name", "Email"])
  for at, name in names { writer.write_row([name, "s{at}@b.cd"]) }
  sheet = Spreadsheet.read("\u{feff}{writer.take_text()}")
  var expected = List<Row>(), refused = List<Int>()
  for at, name in names[..min(names.size, most_rows)] {
    if name.has(separator) and (name.has('\n') or name.has('\r')) {
      refused.push(at + 2)
    } else {
      address = "s{at}@b.cd"
      expected.push(Row { number: at + 2, cells: [unicode.trim(name), address], address })
    }
  }

  expect sheet.rows == expected
  expect sheet.problems.map(it => it.row).filter(row => row < most_rows + 2) == refused
  expect sheet.problems.any(it => it.row == most_rows + 2) == (names.size > most_rows)
}

const notes: List<Text> = ["", "late", `"`, `"good`, `drew 5"`]

// Writes a row as some programs copy one, with no quoting. Its two notes go in at `places`.
fn noted_line(take cells: List<Text>, two: (Text, Text), places: (Int, Int), between: Str) -> Text {
  cells.insert(places.1, two.1)
  cells.insert(places.0, two.0)
  cells.join(between) + "\n"
}

test "whatever quotes its notes have, each row keeps its own points or there's a problem" {
  (between, line_end) = (each("\t", ",", ";"), each("\n", "\r\n", "\r"))
  places = each((0, 0), (0, 3), (1, 1), (1, 2), (2, 3), (3, 3))
  given: List<List<Text>> = [["a@b.cd", "1", "2"], ["e@b.cd", "3", "4"], ["f@b.cd", "5", "6"]]

  // Between commas, that pair is just how a cell such as "Diaz, Cy" is written.
  pairs = notes
    .flat_map(left => notes.map(right => (left, right)))
    .filter(pair => between == "\t" or pair != (`"good`, `drew 5"`))
  for first in pairs {
    for last in pairs {
      text = noted_line(["Email", "1", "2"], ("Section", "Comment"), places, between)
        + noted_line(given[0], first, places, between)
        + noted_line(given[1], ("", ""), places, between)
        + noted_line(given[2], last, places, between)
      sheet = Spreadsheet.read(text.replace("\n", line_end))
      if text.has('"') and not sheet.problems.is_empty() { continue }
      columns = ["Email", "1", "2"].flat_map(heading => sheet.columns_headed(heading))
      expect sheet.rows.map(row => columns.map(at => row.cell(at))) == given
      expect sheet.problems.is_empty()
    }
  }
}

test "any text gives rows or problems" (text: Text) {
  sheet = Spreadsheet.read("Email,Name\n{text}")
  expect sheet.rows.all(
    row => row.address is not none or sheet.problems.any(it => it.row == row.number)
  )
}

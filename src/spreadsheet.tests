fn problems_in(text: Str) -> List<Text> {
  Spreadsheet.read(text).review(_ => true).problems.map(it => "{it.row}: {it.message}")
}

fn rows_in(text: Str) -> List<Text> {
  expect problems_in(text).is_empty()
  Spreadsheet.read(text).rows.map(row => "{row.number}: {row.cells.join("|")}")
}

test "pasted cells and Excel's files are read alike" {
  text = each(
    "Name\tEmail\nDiaz, Cy\t cy@example.com \n",
    "\u{feff}\"Name\",Email\r\n\"Diaz, Cy\",cy@example.com\r\n",
    "Name; EMAIL \r\nDiaz, Cy;cy@example.com",
    "Name,Email\r\"Diaz, Cy\",cy@example.com\r",
  )

  expect rows_in(text) == ["2: Diaz, Cy|cy@example.com"]
}

expect rows_in("Email\tA, b, c\na@b.cd\t1, 2, 3") == ["2: a@b.cd|1, 2, 3"]

expect rows_in("Email\tName\na@b.cd\tRobert \"Bo\" Li\ne@b.cd\t\"Bo\" Li")
  == ["2: a@b.cd|Robert \"Bo\" Li", "3: e@b.cd|\"Bo\" Li"]

test "rows are numbered as a spreadsheet shows them, and empty ones are skipped" {
  expect rows_in(",\n\nEmail,Note\na@b.cd,\"two\nlines\"\n , \n\ne@b.cd\n")
    == ["4: a@b.cd|two\nlines", "7: e@b.cd"]
  expect problems_in("\nName\n") == ["2: No column is headed Email."]
}

test "every missing, malformed or repeated address is a problem" {
  expect problems_in("Email,Name\na@b.cd,A\n,B\ndi,C\n A@B.CD ,D\na@b.cd,E") == [
    "3: It has no email address.",
    "4: “di” isn't an email address.",
    "5: A@B.CD is in row 2 too.",
    "6: a@b.cd is in row 2 too.",
  ]
}

expect problems_in(each("", " \n", "Name,1\nAnn,2")) == ["1: No column is headed Email."]
expect problems_in("Email,email \na@b.cd,e@b.cd") == ["1: More than one column is headed Email."]

expect problems_in("Email,1,2\na@b.cd,9,5,8\ne@b.cd,1,2,,")
  == ["2: It has more cells than there are headings."]

test "a quote that isn't closed is a problem in its own row" {
  expect problems_in("Email,Name\na@b.cd,\"A\nA\"\n\ne@b.cd,\"E\nf@b.cd,F")
    == ["4: It can't be read, since a quote isn't closed."]
}

test "there can be 200 rows, not counting empty ones" {
  text = "Email\n" + List.filled_by(200, at => "s{at}@b.cd\n\n").join("")
  expect rows_in(text).size == 200
  expect problems_in(text + "last@b.cd")
    == ["402: An import can have up to 200 rows under its headings."]
}

test "a column that's left out is named, unless it's empty" {
  sheet = Spreadsheet.read("Year,,EMAIL,,Name\n9,x,a@b.cd,,A")
  expect sheet.columns_left_out(heading => heading == "Name")
    == ["Year", "Column 2, which has no heading"]
}

test "whatever Excel writes is read back" (names: List<Text>) {
  separators: [csv.Separator] = ['\t', ',', ';']
  var writer = csv.Writer.for_programs(each(separators))
  writer.write_row(["Name", "Email"])
  for at, name in names { writer.write_row([name, "s{at}@b.cd"]) }
  sheet = Spreadsheet.read("\u{feff}{writer.take_text()}")
  expect sheet.problems.is_empty() == (names.size <= most_rows)
  for at, row in sheet.rows {
    expect row.number == at + 2 and row.address == "s{at}@b.cd"
    expect row.cell(0) == unicode.trim(names[at])
  }
}

test "any text gives rows or problems" (text: Text) {
  sheet = Spreadsheet.read("Email,Name\n{text}")
  expect sheet.rows.all(
    row => row.address is not none or sheet.problems.any(it => it.row == row.number)
  )
}

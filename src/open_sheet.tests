// Drives the points sheet, for any scene that uses it.
import test_tabs { BrowserTab, css }
import ../share/points { plain }
import ./classroom { Classroom }
import ./marks { Sheet }

// A test's sheet, in its teacher's browser.
pub data OpenSheet { class: Classroom, exam_id: Text, tab: BrowserTab }

pub fn OpenSheet.new(class: Classroom, exam_id: Str) -> OpenSheet {
  OpenSheet { class, exam_id, tab: class.tess.open_tab("/tests/{exam_id}?part=points") }
}

pub fn grid() -> Text { css("[role=grid]") }

// Both count from 0, and the first column has the names.
pub fn cell(row: Int, column: Int) -> Text { css("td[id$='-{row}-{column}']") }

// ## Steps

pub fn OpenSheet.click(self, row: Int, column: Int) { @tab.click(cell(row, column)) }

// `keys` have spaces between them.
pub fn OpenSheet.press(self, keys: Str) {
  for key in keys.words() { @tab.press(key) }
}

// `rows` have a bar for each tab.
pub fn OpenSheet.paste(self, rows: [Text]) {
  @tab.paste(grid(), rows.join("\n").replace("|", "\t") + "\n")
}

// ## What it shows

pub fn OpenSheet.row(self, row: Int) -> List<Text> {
  @tab.texts(css("[role=grid] td[id*='-{row}-']"))
}

// Only a row that's all entered has one.
pub fn OpenSheet.totals(self) -> List<Text> { @tab.texts(css("td b")) }

// What the sheet says under the grid.
pub fn OpenSheet.news(self) -> List<Text> { @tab.texts(css(".card > p")).filter(it => it != "") }

// What the teacher is being asked, if anything.
pub fn OpenSheet.question(self) -> List<Text> { @tab.texts(css("dialog h2")) }

// ## What the server has

pub fn OpenSheet.saved(self) -> List<Text> { @class.saved_points(@exam_id) }

// Each cell that has points, by address and question number.
pub fn OpenSheet.filled_cells(self) -> List<Text> {
  Sheet { questions, rows } = @class.tess.send(Server.marks.sheet(@exam_id))
  var found = List<Text>()
  for row in rows {
    for at, mark in row.marks {
      if mark is some(it) {
        found.push("{row.student.email} {questions[at].label}: {plain(it)}")
      }
    }
  }

  found
}

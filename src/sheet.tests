// What's typed, pasted or cleared on the sheet is saved where it was meant, or not at all. These
// tests go through the page. Those that call the server directly are in marks.tests.
import calls { Edit }
import test_tabs { css }
import server/scenarios { wait }
import ./account { joined }
import ./classroom { Classroom, sending }
import ./main { play }
import ./open_sheet { OpenSheet, cell, grid }
import ./setup { Question }
import ./roster

with scenarios, test_tabs

fn quiz_sheet(class: Classroom) -> OpenSheet { OpenSheet(class, class.add_quiz()) }

// It has rows for Ann, Bo and Cy.
fn empty_sheet() -> OpenSheet { quiz_sheet(Classroom.of_three()) }

const nothing: List<Text> = ["|||", "|||", "|||"]

// ## Typing

test "a teacher types across a row without waiting for a slow network" {
  play(() => {
    sheet = quiz_sheet(Classroom())
    sheet.tab.visit("/tests/{sheet.exam_id}")  // A test that isn't handed back opens at its sheet.
    sheet.tab.click(css("small", text: "ann@example.com"))
    sheet.press("right")
    sheet.tab.set_network(:late_request(2s))
    sheet.press("4 tab 7 . 5 tab 0 tab 1 2 enter")
    expect sheet.totals() == ["23.5"] and sheet.tab.is_visible("1 of 2 entered · Saving…")
    wait(20s)
    expect sheet.tab.is_visible("1 of 2 entered · Saved")
    expect sheet.saved() == ["4|7.5|0|12", "|||"]
  })
}

test "a slip in a cell is explained, and isn't saved" {
  play(() => {
    sheet = quiz_sheet(Classroom())
    sheet.click(0, 1)
    sheet.press("6 tab")
    expect sheet.tab.has_text(css("body"), "ann can't have 6 on question 1, which is worth 5.")
    sheet.press("x enter")
    expect sheet.tab.has_text(css("body"), "Enter points such as 4 or 3.5.")
    expect sheet.saved() == ["|||", "|||"]
  })
}

test "quick presses of Enter down a column aren't taken for a double press" {
  play(() => {
    sheet = quiz_sheet(Classroom())
    sheet.click(0, 1)
    sheet.press("4 enter 3 enter")
    expect sheet.saved() == ["4|||", "3|||"]
  })
}

// Ann and Bo are still the first two.
fn class_of_sixteen() -> Classroom {
  class = Classroom()
  for number in 0..14 {
    joined("student{number}").send(Server.roster.join(class.code()))
  }

  class
}

test "on a sheet that's taller than the window, points go to the student who was clicked" {
  play(() => {
    sheet = quiz_sheet(class_of_sixteen())
    sheet.click(0, 1)
    sheet.press("4 enter")
    expect sheet.filled_cells() == ["ann@example.com 1: 4"]
  })
}

test "in any window, a cell stays under the pointer that presses it" {
  set_time_limit(2m)
  play(() => {
    tab = quiz_sheet(class_of_sixteen()).tab
    for (width, height) in [(1920, 1000), (1366, 650), (500, 800)] {
      tab.resize(width, height)
      for row in [0, 3] {
        tab.click(css("h1"))  // This takes the focus from the grid, and scrolls to the top.
        pressed = cell(row, 1)
        place = tab.bounding_box(pressed)
        tab.point_at(pressed, 10, 10)
        tab.pointer_down()
        tab.pointer_up()
        expect tab.bounding_box(pressed) == place
        expect tab.attribute(grid(), "aria-activedescendant") == tab.attribute(pressed, "id")
      }
    }

    // The keys still bring a cell into view.
    for _ in 0..12 { tab.press("down") }
    expect tab.bounding_box(cell(15, 1)).y < 780
  })
}

// ## Points that aren't saved

test "points that are lost in an outage aren't called saved once the next ones are" {
  play(() => {
    class = Classroom()
    id = class.add_quiz()
    class.enter(id, class.ann_id, [1, 1, 1, 1])
    sheet = OpenSheet(class, id)
    sheet.click(0, 1)
    sheet.tab.set_network(:offline)
    sheet.press("4 tab 5 tab")
    wait(35s)
    sheet.tab.set_network(:ok)
    sheet.press("7 tab")
    expect sheet.saved()[0] == "1|1|7|1"
    expect sheet.tab.is_visible("1 of 2 entered · 2 not saved")

    sheet.tab.click("Try again")
    expect sheet.saved()[0] == "4|5|7|1"
    expect sheet.tab.is_visible("1 of 2 entered · Saved") and not sheet.tab.is_visible("Try again")
  })
}

type Trouble = no_trouble | too_many_points | outage | lost_replies | changed_elsewhere

test "whatever goes wrong, each entry is either saved or listed as not saved" {
  set_time_limit(3m)
  trouble = each(Trouble.all)
  play(() => {
    sheet = quiz_sheet(Classroom())
    sheet.click(0, 1)
    typed = if trouble is :too_many_points { "6" } else { "4" }
    sheet.tab.set_network(match trouble {
      :outage => :offline
      :lost_replies => :lost_reply(3)
      :changed_elsewhere => :lost_request(1)
      else => :ok
    })

    sheet.press("{typed} tab")
    if trouble is :changed_elsewhere { sheet.class.mend_anns(sheet.exam_id, 1, none, 2) }
    wait(35s)
    sheet.tab.set_network(:ok)

    // Neither a later entry nor a look at another part of the screen may hide what happened.
    sheet.press("7 tab")
    sheet.tab.click("Results")
    sheet.tab.click("Enter points")
    is_saved = sheet.saved()[0].starts_with("{typed}|")
    expect is_saved == (trouble is :no_trouble | :lost_replies)
    expect sheet.tab.is_visible("0 of 2 entered · Saved") == is_saved
    expect sheet.tab.is_visible("ann, question 1: {typed}") != is_saved
  })
}

test "a paste with one slip can be mended and tried again, or discarded" {
  play(() => {
    sheet = quiz_sheet(Classroom())
    sheet.click(0, 1)
    sheet.paste(["55|2|3|4"])
    expect sheet.tab.is_visible("0 of 2 entered · 4 not saved")
    sheet.press("enter backspace 5 enter")
    expect sheet.tab.is_visible("0 of 2 entered · 3 not saved")
    is_wanted = each(true, false)
    sheet.tab.click(if is_wanted { "Try again" } else { "Discard them" })
    expect sheet.saved()[0] == (if is_wanted { "5|2|3|4" } else { "5|||" })
    expect not sheet.tab.has_text(css("main"), "not saved")
  })
}

// ## Where a paste lands

test "a teacher pastes the whole class from a spreadsheet" {
  play(() => {
    sheet = quiz_sheet(Classroom())
    sheet.click(0, 1)
    sheet.paste(["1|2|3|4", "5|10|10|14.25"])
    sheet.tab.reload()
    expect sheet.tab.texts(css("thead th"))
      == ["Student", "Q1 /5", "Q2 /10", "Q3 /10", "Q4 /15", "Total"]
    expect sheet.totals() == ["10", "39.25"]
  })
}

test "a student who renames their account doesn't get a classmate's pasted points" {
  play(() => {
    class = Classroom()
    _ = class.bo.send(Server.account.rename(Edit.of("bo", "Aa")))
    sheet = quiz_sheet(class)
    sheet.click(0, 1)
    sheet.paste(["5|10|6|15", "5|7|5|6"])
    sheet.tab.click("Results")
    sheet.tab.click("Download CSV")
    expect sheet.tab.downloads()[0].text().replace("\"", "").lines()[1..]
      == ["ann,ann@example.com,36,0,36,40", "bo,bo@example.com,23,0,23,40"]
  })
}

test "cells that are pasted over Total are ignored" {
  play(() => {
    sheet = empty_sheet()
    sheet.click(0, 0)
    sheet.paste(["Ann|5|7|5|6|99", "Bo|5|10|6|15|0"])
    expect sheet.class.originals(sheet.exam_id) == ["ann 23", "bo 36", "cy -"]
    expect sheet.totals() == ["23", "36"]
  })
}

test "a paste that runs past the last row is refused whole" {
  play(() => {
    sheet = empty_sheet()
    sheet.click(1, 0)
    sheet.paste(["Bo|5|10|6|15", "Cy|1|2|3|4", "Di|1|1|1|1"])
    expect sheet.saved() == nothing
    expect sheet.news() == ["Nothing was pasted, since it doesn't fit here."]
  })
}

test "a paste goes by the columns that are shown, after questions are removed and added" {
  play(() => {
    sheet = empty_sheet()
    sheet.class.change_setup(sheet.exam_id, setup => {
      _ = setup.questions.remove(1)
      setup.questions.push(Question { id: 5, label: "5", worth: 10 })
    })

    wait(3s)
    sheet.click(0, 1)
    sheet.paste(["1|2|3|4"])
    expect sheet.filled_cells()
      == ["1: 1", "3: 2", "4: 3", "5: 4"].map(it => "ann@example.com {it}")
  })
}

// ## Stray quotes

const rows_run_together: List<Text> = [
  "Nothing was pasted. A cell has a line break and a tab, so it may be several rows run together. Look for quotation marks, such as ditto marks.",
]

test "a paste with ditto marks is refused whole, and says why" {
  play(() => {
    sheet = empty_sheet()
    sheet.click(0, 1)
    sheet.paste(["1|2", `"|3`, `"|4`])
    expect sheet.saved() == nothing and sheet.news() == rows_run_together
  })
}

test "ditto marks down one column, or side by side, don't move the points after them" {
  rows: List<Text> = each([`"`, `"`, "3"], [`"|"|3`])
  play(() => {
    sheet = empty_sheet()
    sheet.click(0, 1)
    sheet.paste(rows)
    expect sheet.saved() == nothing
    expect sheet.news() == [
      "Nothing was pasted. A cell of points has a line break or a tab, so it may be several run together. Look for quotation marks, such as ditto marks.",
    ]
  })
}

test "quoted points are pasted, and so is a row whose total is a comment of two lines" {
  play(() => {
    sheet = empty_sheet()
    sheet.click(0, 1)
    sheet.paste(["\"5\"|7|5|6|\"late\nagain\"", "5|10|6|15|"])
    expect sheet.saved() == ["5|7|5|6", "5|10|6|15", "|||"]
  })
}

test "a paste is judged by the questions that the test has by then" {
  play(() => {
    sheet = empty_sheet()
    sheet.class.change_setup(sheet.exam_id, setup => {
      setup.questions.push(Question { id: 5, label: "5", worth: 10 })
    })

    wait(3s)
    sheet.click(0, 5)
    sheet.paste([`"`, `"`, "3"])
    expect sheet.saved() == ["||||", "||||", "||||"]
  })
}

test "wherever a paste has ditto marks, none of it is saved" {
  set_time_limit(3m)
  (height, width) = each((3, 1), (1, 4), (3, 2))
  play(() => {
    sheet = empty_sheet()
    sheet.click(0, 1)

    // Each bit says whether a cell is a ditto mark.
    for dittos in 1..1 << (height * width) {
      cells = List.filled_by(height * width, at => if (dittos >> at) & 1 == 1 { `"` } else { "4" })
      sheet.paste(cells.chunks(width).map(row => row.join("|")))
      expect sheet.saved() == nothing and sheet.news()[0].starts_with("Nothing was")
    }

    sheet.paste(["1|2", "3|4"])
    expect sheet.saved() == ["1|2||", "3|4||", "|||"] and sheet.news() == ["Changed 4 cells"]
  })
}

// ## Names

fn wrong_name(pasted: Str, student: Str) -> List<Text> {
  [
    "Nothing was pasted. It has {pasted} in the row of {student} ({student}@example.com). To match rows by their addresses, use “Import points”.",
  ]
}

test "a paste with someone else's name in a row is refused whole" {
  play(() => {
    sheet = empty_sheet()
    sheet.click(0, 0)
    sheet.paste(["Cy|1|2|3|4", "Ann|5|7|5|6"])
    expect sheet.saved() == nothing and sheet.news() == wrong_name("“Cy”", "ann")
    sheet.paste(["Ann|5|7|5|6", "Cy|1|2|3|4"])
    expect sheet.saved() == nothing and sheet.news() == wrong_name("“Cy”", "bo")
    sheet.paste(["Ann|5|7|5|6", " |5|10|6|15"])
    expect sheet.saved() == nothing and sheet.news() == wrong_name("no name", "bo")
  })
}

test "ditto marks are reported before a wrong name, and that stays until an edit begins" {
  play(() => {
    sheet = empty_sheet()
    sheet.click(0, 0)
    sheet.paste(["Cy|1|2", `Bo|"|3`, `Cy|"|4`])
    expect sheet.news() == rows_run_together
    sheet.click(0, 1)
    expect sheet.news() == rows_run_together
    sheet.press("4")
    expect sheet.news() == []
    sheet.press("enter")
    expect sheet.saved() == ["4|||", "|||", "|||"]
  })
}

test "a paste is taken with each row's name or address, or with points alone" {
  (column, rows): (Int, List<Text>) = each(
    (0, ["ANN|5|7|5|6", "bo@example.com|5|10|6|15"]),
    (0, [" Ann@Example.com |5|7|5|6", "Bo\u{a0}|5|10|6|15"]),
    (1, ["5|7|5|6", "5|10|6|15"]),
  )

  play(() => {
    sheet = empty_sheet()
    sheet.click(0, column)
    sheet.paste(rows)
    expect sheet.class.originals(sheet.exam_id) == ["ann 23", "bo 36", "cy -"]
  })
}

test "a single value that would fill some names too has to be each of them" {
  play(() => {
    sheet = empty_sheet()
    sheet.click(1, 2)
    sheet.tab.press("ctrl+a")
    sheet.paste(["4"])
    expect sheet.saved() == nothing and sheet.news() == wrong_name("“4”", "ann")
  })
}

test "in either order of the sheet, a paste is taken just if its names are those of its rows" {
  set_time_limit(3m)
  is_reversed = each(false, true)
  play(() => {
    sheet = empty_sheet()
    names: List<Text> = ["ann", "bo", "cy"]
    if is_reversed {
      for _ in 0..2 { sheet.tab.click("Student") }
    }

    shown = if is_reversed { names.reversed() } else { names }
    var expected = copy nothing
    for top in 0..2 {
      sheet.click(top, 0)
      for first in 0..3 {
        for second in 0..3 {
          (a, b) = ("{top}.{first}{second + 1}", "{top + 2}.{first}{second + 1}")  // new each time
          sheet.paste(["{names[first]}|{a}", "{names[second]}@example.com|{b}"])
          if [names[first], names[second]] == shown[top..top + 2] {
            (expected[first], expected[second]) = ("{a}|||", "{b}|||")
          }

          expect sheet.saved() == expected
        }
      }
    }
  })
}

// ## Blanking

// The test is handed back, with no corrections.
fn filled_sheet() -> OpenSheet {
  class = Classroom.of_three()
  OpenSheet(class, class.hand_back_quiz())
}

const filled: List<Text> = ["5|7|5|6", "5|10|6|15", "|||"]

test "clearing the whole sheet is asked about, and can be cancelled" {
  key = each("delete", "backspace")
  play(() => {
    sheet = filled_sheet()
    sheet.click(0, 1)
    sheet.press("ctrl+a {key}")
    expect sheet.saved() == filled and sheet.question() == ["Erase the points in 8 cells?"]
    expect not sheet.tab.has_text(css("main"), "Changed")
    sheet.tab.click("Cancel")
    expect sheet.class.originals(sheet.exam_id) == ["ann 23", "bo 36", "cy -"]
    expect sheet.news() == ["Nothing was changed."] and sheet.totals() == ["23", "36"]

    sheet.press("ctrl+a {key}")
    sheet.tab.click("Erase them")
    expect sheet.saved() == nothing and sheet.tab.is_visible("0 of 3 entered · Saved")
    expect sheet.tab.has_text(css("main"), "Changed 8 cells")
  })
}

test "a paste that blanks two cells is cancelled whole, and one cell is cleared with no question" {
  play(() => {
    sheet = filled_sheet()
    sheet.click(0, 1)
    sheet.paste(["4|||7"])
    expect sheet.saved() == filled and sheet.question() == ["Erase the points in 2 cells?"]
    sheet.tab.click("Cancel")
    expect sheet.saved() == filled and sheet.tab.is_visible("2 of 3 entered · Saved")

    sheet.click(1, 4)
    sheet.press("delete")
    expect sheet.saved() == ["5|7|5|6", "5|10|6|", "|||"] and sheet.question().is_empty()

    // Cells that are blank already don't count.
    sheet.click(1, 3)
    sheet.paste(["|", "|1"])
    expect sheet.saved() == ["5|7|5|6", "5|10||", "|||1"] and sheet.question().is_empty()

    sheet.click(0, 1)
    sheet.paste(["4|||7"])
    sheet.tab.click("Erase them")
    expect sheet.saved()[0] == "4|||7"
  })
}

test "a yes erases nothing if one of the papers has a correction" {
  play(() => {
    sheet = filled_sheet()
    sheet.class.ann.send(sending(sheet.exam_id, 4))
    sheet.click(0, 1)
    sheet.press("ctrl+a delete")
    expect sheet.question() == ["Erase the points in 8 cells?"]
    sheet.tab.click("Erase them")
    expect sheet.class.originals(sheet.exam_id) == ["ann 23", "bo 36", "cy -"]
    expect sheet.tab.is_visible("2 of 3 entered · 8 not saved")
  })
}

test "a yes erases only what was asked about, whatever has changed meanwhile" {
  is_mended = each(false, true)
  play(() => {
    sheet = filled_sheet()
    sheet.click(0, 2)
    sheet.press("shift+right delete")
    _ = sheet.class.list("Al", "al")
    sheet.class.change_setup(sheet.exam_id, setup => { _ = setup.questions.remove(0) })
    if is_mended { sheet.class.mend_anns(sheet.exam_id, 2, 7, 8) }
    wait(3s)
    sheet.tab.click("Erase them")
    expect sheet.saved() == ["||", if is_mended { "8|5|6" } else { "||6" }, "10|6|15", "||"]
  })
}

test "trying again is asked about too, if it would blank several cells at once" {
  play(() => {
    sheet = filled_sheet()
    sheet.click(0, 1)
    sheet.tab.set_network(:offline)
    sheet.press("delete right delete")
    wait(35s)
    sheet.tab.set_network(:ok)
    news = sheet.news()
    sheet.tab.click("Try again")
    expect sheet.saved() == filled and sheet.question() == ["Erase the points in 2 cells?"]
    expect not news.is_empty() and not sheet.tab.has_text(css("main"), news[0])
    sheet.tab.click("Cancel")
    expect sheet.news() == news and sheet.tab.has_text(css("main"), news[0])
    expect sheet.saved() == filled and sheet.tab.is_visible("2 of 3 entered · 2 not saved")
    sheet.tab.click("Try again")
    sheet.tab.click("Erase them")
    expect sheet.saved()[0] == "||5|6"
  })
}

// ## Typing while the sheet changes

fn OpenSheet.remove_question(self, id: Int) {
  @class.change_setup(@exam_id, setup => { setup.questions.retain(it => it.id != id) })
  wait(3s)
}

test "points that are being typed stay with their question when an earlier one is removed" {
  (column, expected) = each((2, "4||"), (4, "||4"))
  play(() => {
    sheet = empty_sheet()
    sheet.click(0, column)
    sheet.press("4")
    sheet.remove_question(1)
    sheet.press("enter 4 enter")
    expect sheet.saved() == [expected, expected, "||"]
  })
}

test "if they're refused, it's that question which is offered to try again" {
  play(() => {
    sheet = filled_sheet()
    sheet.click(0, 2)
    sheet.press("9")
    sheet.remove_question(1)
    sheet.class.mend_anns(sheet.exam_id, 2, 7, 8)
    sheet.press("enter")
    expect sheet.tab.texts(css(".alert li")) == ["ann, question 2: 9"]
    sheet.tab.click("Try again")
    expect sheet.saved() == ["9|5|6", "10|6|15", "||"]
  })
}

test "if their own question is removed they're saved nowhere, and the teacher is told" {
  play(() => {
    sheet = empty_sheet()
    sheet.click(0, 2)
    sheet.press("4")
    sheet.remove_question(2)
    sheet.press("enter 3 enter")
    expect sheet.saved() == ["||", "||", "||"]
    expect sheet.news() == [
      "The “4” that you were typing wasn't saved. Question 2 is no longer on this test. Choose a cell to go on.",
    ]

    sheet.click(1, 2)
    sheet.press("3 enter")
    expect sheet.saved() == ["||", "|3|", "||"] and sheet.news() == []
  })
}

test "the teacher is told even if the sheet was explaining a slip in that cell" {
  play(() => {
    sheet = empty_sheet()
    sheet.click(0, 2)
    sheet.press("x enter")
    sheet.remove_question(2)
    sheet.press("backspace 3 enter")
    expect sheet.saved() == ["||", "||", "||"]
      and sheet.news()[0].contains("“x” that you were typing wasn't saved")
  })
}

test "if their student is removed, the rest of them don't go to the next" {
  play(() => {
    sheet = empty_sheet()
    sheet.click(0, 4)
    sheet.press("1")
    sheet.class.tess.send(Server.roster.remove(sheet.class.id, sheet.class.ann_id))
    wait(3s)
    sheet.press("2 enter")
    expect sheet.saved() == ["|||", "|||"]
    expect sheet.news() == [
      "The “1” that you were typing wasn't saved. The row of ann is no longer on the sheet. Choose a cell to go on.",
    ]
  })
}

type Change =
  | earlier_question_removed
  | last_question_removed
  | question_added_first
  | questions_reversed
  | own_question_removed
  | own_question_replaced
  | earlier_student_listed
  | earlier_student_removed
  | own_student_renamed
  | own_student_joins
  | own_student_removed

// The teacher's own cell is question 3 of Bea, who is listed.
fn OpenSheet.change_elsewhere(self, change: Change, bea_id: Str) {
  (class, added) = (@class, Question { id: 9, label: "9", worth: 10 })
  class.change_setup(@exam_id, setup => {
    match change {
      :earlier_question_removed => _ = setup.questions.remove(0)
      :last_question_removed => _ = setup.questions.remove(3)
      :question_added_first => setup.questions.insert(0, added)
      :questions_reversed => setup.questions.reverse()
      :own_question_removed => _ = setup.questions.remove(2)
      :own_question_replaced => setup.questions[2] = added
      else => {}
    }
  })

  match change {
    :earlier_student_listed => _ = class.list("Al", "al")
    :earlier_student_removed => class.tess.send(Server.roster.remove(class.id, class.ann_id))
    :own_student_renamed =>
      _ = class.tess.send(Server.roster.rename(class.id, bea_id, Edit.of("Bea", "Zoe")))
    :own_student_joins => joined("bea").send(Server.roster.join(class.code()))
    :own_student_removed => class.tess.send(Server.roster.remove(class.id, bea_id))
    else => {}
  }

  wait(3s)
}

test "whatever changes elsewhere, points go to the cell that was chosen, or it's gone and none do" {
  set_time_limit(5m)
  change = each(Change.all)
  (keys_before, keys_after) = each(("", "2 . 5 enter"), ("2", ". 5 enter"))
  play(() => {
    class = Classroom()
    bea_id = class.list("Bea", "bea")
    sheet = quiz_sheet(class)
    sheet.click(1, 3)
    sheet.press(keys_before)
    sheet.change_elsewhere(change, bea_id)
    sheet.press(keys_after)

    // A student's id changes as they join, so the server refuses an entry that was begun before.
    if change is :own_student_joins and keys_before != "" { sheet.tab.click("Try again") }
    if change is :own_question_removed | :own_question_replaced | :own_student_removed {
      expect sheet.filled_cells().is_empty() and sheet.news()[0].contains("is no longer on")
    } else {
      expect sheet.filled_cells() == ["bea@example.com 3: 2.5"]
    }
  })
}

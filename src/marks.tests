import calls { Edit }
import test_tabs { BrowserTab, css }
import server/scenarios { wait }
import ./account { joined }
import ./classroom { Classroom }
import ./main { play }
import ./people { invited }

with scenarios

fn anns_marks(class: Classroom, exam_id: Str) -> List<Text> {
  class.tess.send(Server.marks.sheet(exam_id)).rows[0].marks
    .map(mark => mark.map(it => plain(it)) else "")
}

test "too many points are refused, along with the rest of what was sent" {
  play(() => {
    class = Classroom()
    id = class.add_quiz()
    expect class.enter(id, class.ann_id, [5, 10.5]) fails e
      and e.message == "ann can't have 10.5 on question 2, which is worth 10."
    expect anns_marks(class, id) == ["", "", "", ""]
  })
}

test "points need a student in the class, and a question on the test" {
  play(() => {
    class = Classroom()
    id = class.add_quiz()
    expect class.enter(id, invited("cy").1, [5]) fails e
      and e.message == "That student isn't in this class."
    expect class.mend_anns(id, 9, none, 1) fails e
      and e.message == "That question is no longer on this test."
  })
}

test "a sheet that's out of date doesn't overwrite newer points" {
  play(() => {
    class = Classroom()
    id = class.add_quiz()
    class.enter(id, class.ann_id, [3])
    expect class.mend_anns(id, 1, none, 4) fails e and e.message.contains("changed since you saw")
    class.mend_anns(id, 1, 3, 4)
    expect anns_marks(class, id) == ["4", "", "", ""]
  })
}

test "points follow their question when the test is edited, and have to fit it" {
  play(() => {
    class = Classroom()
    id = class.add_quiz()
    class.enter(id, class.ann_id, [1, 2, 3, 4])
    class.enter(id, class.bo_id, [5, 9])
    class.change_setup(id, setup => { _ = setup.questions.remove(0) })
    expect anns_marks(class, id) == ["2", "3", "4"]

    expect class.change_setup(id, setup => { setup.questions[0].worth = 8 }) fails e
      and e.message == "bo has more than 8 on question 2. Lower that first."
    class.tess.send(Server.roster.remove(class.id, class.bo_id))
    class.change_setup(id, setup => { setup.questions[0].worth = 8 })
  })
}

// ## Through the page

fn open_sheet(class: Classroom, exam_id: Str) -> BrowserTab {
  tab = class.tess.open_tab("/tests/{exam_id}")
  tab.click(css("small", text: "ann@example.com"))
  tab.press("right")
  tab
}

fn press_each(tab: BrowserTab, keys: Str) {
  for key in keys.words() { tab.press(key) }
}

test "a teacher types across a row without waiting for a slow network" with test_tabs {
  play(() => {
    class = Classroom()
    id = class.add_quiz()
    tab = open_sheet(class, id)
    tab.set_network(:late_request(2s))
    press_each(tab, "4 tab 7 . 5 tab 0 tab 1 2 enter")
    expect tab.texts(css("td b")) == ["23.5"] and tab.is_visible("1 of 2 entered · Saving…")
    wait(20s)
    expect tab.is_visible("1 of 2 entered · Saved")
    expect anns_marks(class, id) == ["4", "7.5", "0", "12"]
  })
}

test "a teacher pastes the whole class from a spreadsheet" with test_tabs {
  play(() => {
    class = Classroom()
    tab = open_sheet(class, class.add_quiz())
    tab.paste(css("[role=grid]"), "1\t2\t3\t4\n5\t10\t10\t14.25\n")
    tab.reload()
    expect tab.texts(css("thead th")) == ["Student", "Q1 /5", "Q2 /10", "Q3 /10", "Q4 /15", "Total"]
    expect tab.texts(css("td b")) == ["10", "39.25"]
  })
}

test "a student who renames their account doesn't get a classmate's pasted points" with test_tabs {
  play(() => {
    class = Classroom()
    id = class.add_quiz()
    _ = class.bo.send(Server.account.rename(Edit.of("bo", "Aa")))
    tab = class.tess.open_tab("/tests/{id}")
    tab.click(css("td[id$='-0-1']"))
    tab.paste(css("[role=grid]"), "5\t10\t6\t15\n5\t7\t5\t6\n")
    tab.click("Results")
    tab.click("Download CSV")
    expect tab.downloads()[0].text().replace("\"", "").lines()[1..]
      == ["ann,ann@example.com,36,0,36,40", "bo,bo@example.com,23,0,23,40"]
  })
}

test "a slip in a cell is explained, and isn't saved" with test_tabs {
  play(() => {
    class = Classroom()
    id = class.add_quiz()
    tab = open_sheet(class, id)
    press_each(tab, "6 tab")
    expect tab.has_text(css("body"), "ann can't have 6 on question 1, which is worth 5.")
    press_each(tab, "x enter")
    expect tab.has_text(css("body"), "Enter points such as 4 or 3.5.")
    expect anns_marks(class, id) == ["", "", "", ""]
  })
}

test "points that are lost in an outage aren't called saved once the next ones are" with test_tabs {
  play(() => {
    class = Classroom()
    id = class.add_quiz()
    class.enter(id, class.ann_id, [1, 1, 1, 1])
    tab = open_sheet(class, id)
    tab.set_network(:offline)
    press_each(tab, "4 tab 5 tab")
    wait(35s)
    tab.set_network(:ok)
    press_each(tab, "7 tab")
    expect anns_marks(class, id) == ["1", "1", "7", "1"]
    expect tab.is_visible("1 of 2 entered · 2 not saved")

    tab.click("Try again")
    expect anns_marks(class, id) == ["4", "5", "7", "1"]
    expect tab.is_visible("1 of 2 entered · Saved") and not tab.is_visible("Try again")
  })
}

type Trouble = no_trouble | too_many_points | outage | lost_replies | changed_elsewhere

test "whatever goes wrong, each entry is either saved or listed as not saved" with test_tabs {
  set_time_limit(3m)
  trouble = each(Trouble.all)
  play(() => {
    class = Classroom()
    id = class.add_quiz()
    tab = open_sheet(class, id)
    typed = if trouble is :too_many_points { "6" } else { "4" }
    tab.set_network(match trouble {
      :outage => :offline
      :lost_replies => :lost_reply(3)
      :changed_elsewhere => :lost_request(1)
      else => :ok
    })

    press_each(tab, "{typed} tab")
    if trouble is :changed_elsewhere { class.mend_anns(id, 1, none, 2) }
    wait(35s)
    tab.set_network(:ok)

    // Neither a later entry nor a look at another part of the screen may hide what happened.
    press_each(tab, "7 tab")
    tab.click("Results")
    tab.click("Enter points")
    is_saved = anns_marks(class, id)[0] == typed
    expect is_saved == (trouble is :no_trouble | :lost_replies)
    expect tab.is_visible("0 of 2 entered · Saved") == is_saved
    expect tab.is_visible("ann, question 1: {typed}") != is_saved
  })
}

test "a paste with one slip can be mended and tried again, or discarded" with test_tabs {
  play(() => {
    class = Classroom()
    id = class.add_quiz()
    tab = open_sheet(class, id)
    tab.paste(css("[role=grid]"), "55\t2\t3\t4\n")
    expect tab.is_visible("0 of 2 entered · 4 not saved")
    press_each(tab, "enter backspace 5 enter")
    expect tab.is_visible("0 of 2 entered · 3 not saved")
    is_wanted = each(true, false)
    tab.click(if is_wanted { "Try again" } else { "Discard them" })
    expect anns_marks(class, id).join(",") == (if is_wanted { "5,2,3,4" } else { "5,,," })
    expect not tab.has_text(css("main"), "not saved")
  })
}

test "quick presses of Enter down a column aren't taken for a double press" with test_tabs {
  play(() => {
    class = Classroom()
    id = class.add_quiz()
    tab = open_sheet(class, id)
    press_each(tab, "4 enter 3 enter")
    expect class.tess.send(Server.marks.sheet(id)).rows.map(row => row.marks[0])
      == [Mark.of(4), Mark.of(3)]
  })
}

// Ann and Bo are still the first two.
fn class_of_sixteen() -> Classroom {
  class = Classroom()
  for number in 0..14 {
    joined("student{number}").send(Server.roster.join(class.code()))
  }

  class
}

// Returns the rows that have points for the first question.
fn rows_begun(class: Classroom, exam_id: Str) -> List<Text> {
  rows = class.tess.send(Server.marks.sheet(exam_id)).rows
  rows.filter(row => row.marks[0] is not none).map(row => row.student.name)
}

test "on a sheet that's taller than the window, points go to the student who was clicked"
    with test_tabs {
  play(() => {
    class = class_of_sixteen()
    id = class.add_quiz()
    tab = class.tess.open_tab("/tests/{id}")
    tab.click(css("td[id$='-0-1']"))
    press_each(tab, "4 enter")
    expect rows_begun(class, id) == ["ann"]
  })
}

test "in any window, a cell stays under the pointer that presses it" with test_tabs {
  set_time_limit(2m)
  play(() => {
    class = class_of_sixteen()
    tab = class.tess.open_tab("/tests/{class.add_quiz()}")
    for (width, height) in [(1920, 1000), (1366, 650), (500, 800)] {
      tab.resize(width, height)
      for row in [0, 3] {
        tab.click(css("h1"))  // This takes the focus from the grid, and scrolls to the top.
        cell = css("td[id$='-{row}-1']")
        place = tab.bounding_box(cell)
        tab.point_at(cell, 10, 10)
        tab.pointer_down()
        tab.pointer_up()
        expect tab.bounding_box(cell) == place
        expect tab.attribute(css("[role=grid]"), "aria-activedescendant")
          == tab.attribute(cell, "id")
      }
    }

    // The keys still bring a cell into view.
    for _ in 0..12 { tab.press("down") }
    expect tab.bounding_box(css("td[id$='-15-1']")).y < 780
  })
}

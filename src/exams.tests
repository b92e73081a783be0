import test_tabs { BrowserTab, css }
import server/scenarios { wait }
import ./classroom { Classroom, sending }
import ./main { play }
import ./classes

with scenarios

test "two questions can't have the same number or the same id" {
  play(() => {
    class = Classroom()
    id = class.add_quiz()
    expect class.change_setup(id, setup => { setup.questions[1].label = "1 " }) fails e
      and e.message == "Question 1 is on this test twice."
    expect class.change_setup(id, setup => { setup.questions[1].id = 1 }) fails e
      and e.kind is :invalid
  })
}

test "a deadline can't be set in the past, but one that has passed doesn't stop other edits" {
  play(() => {
    class = Classroom()
    id = class.add_quiz()
    expect class.change_setup(id, setup => { setup.deadline = Clock.now() - 1h }) fails e
      and e.message == "That time has already passed."
    class.change_setup(id, setup => { setup.deadline = Clock.now() + 1h })
    wait(2h)
    class.change_setup(id, setup => { setup.title = "Parabolas" })
    expect class.tess.send(Server.exams.show(id)).setup.title == "Parabolas"
  })
}

test "a screen that's out of date can't reopen a closed test" {
  play(() => {
    class = Classroom()
    id = class.add_quiz()
    class.set_stage(id, :closed)
    expect class.tess.send(Server.exams.set_stage(id, Seen.of(Stage.draft), :open)) fails e
      and e.code == "changed_elsewhere"
  })
}

test "a class isn't deleted while it has tests" {
  play(() => {
    class = Classroom()
    id = class.add_quiz()
    expect class.tess.send(Server.classes.delete(class.id)) fails e
      and e.message == "This class has tests, so it can't be deleted."
    class.tess.send(Server.exams.delete(id))
    class.tess.send(Server.classes.delete(class.id))
  })
}

// ## Through the page

test "a teacher sets up a test, and sees what its terms would give" with test_tabs {
  play(() => {
    class = Classroom()
    tab = class.tess.open_tab("/classes/{class.id}/new-test")
    expect tab.texts(css(".terms-preview li")) == ["50% → 75%", "70% → 85%", "90% → 90%"]
    tab.type("Test name", "Circles")
    tab.type("Points in row 5", "7")
    tab.click("Add a question")
    tab.click("Remove row 1")
    expect tab.is_visible("44 points in all") and tab.value("Number in row 5") == "6"

    tab.type("Share of lost points restored (%)", "25")
    tab.type("Ceiling (% of the test)", "175")
    tab.click("Create test")
    expect tab.is_visible("Enter a whole number from 1 to 100.")
    tab.type("Ceiling (% of the test)", "75")
    expect tab.texts(css(".terms-preview li")) == ["50% → 62%", "70% → 75%", "90% → 90%"]
    tab.click("Create test")
    expect tab.texts(css("h1")) == ["Circles"]
    expect tab.is_visible("25% of lost points back, up to a score of 75%")
  })
}

// This fails if anything else is at that point, where `click` would look for another.
fn click_middle(tab: BrowserTab, target: Str) {
  box = tab.bounding_box(target)
  tab.point_at(target, box.width / 2, box.height / 2)
  tab.pointer_down()
  tab.pointer_up()
}

test "in any window, a teacher can make a test of four questions with the mouse" with test_tabs {
  set_time_limit(2m)
  width = each(320, 390, 896, 1_366, 1_920)
  play(() => {
    class = Classroom()
    tab = class.tess.open_tab("/classes/{class.id}")
    tab.resize(width, 800)
    tab.click("New test")
    tab.type("Test name", "Circles")
    click_middle(tab, "Remove row 5")
    click_middle(tab, "Topic in row 1")
    for key in "Factoring".chars { tab.press("{key}") }
    tab.click("Create test")
    id = tab.address().strip_prefix("/tests/") else panic("the test wasn't created")
    questions = class.tess.send(Server.exams.show(id)).setup.questions
    expect questions.map(it => "{it.worth} {it.topic}") == ["10 Factoring", "10 ", "10 ", "10 "]
  })
}

test "a new test is laid out as its settings are" with test_tabs {
  set_time_limit(2m)
  play(() => {
    class = Classroom()
    new = class.tess.open_tab("/classes/{class.id}/new-test")
    settings = class.tess.open_tab("/tests/{class.add_quiz()}?part=settings")
    for width in [320, 390, 600, 895, 896, 1_366, 1_920] {
      expect sides_of_cards(new, width) == sides_of_cards(settings, width)
    }
  })
}

fn sides_of_cards(tab: BrowserTab, width: Int) -> List<(F64, F64)> {
  tab.resize(width, 800)
  tab.bounding_boxes(css("form .card")).map(box => (box.x, box.x + box.width))
}

test "a teacher hands a test back, closes it, hides it and deletes it" with test_tabs {
  play(() => {
    class = Classroom()
    id = class.add_quiz()
    tab = class.tess.open_tab("/tests/{id}")
    tab.click("Hand back to students")
    tab.click("Hand it back")
    expect tab.is_visible("Handed back")
    tab.click("Close corrections")
    expect tab.is_visible("Closed")
    tab.click("More")
    tab.click("Hide from students")
    expect tab.is_visible("Not handed back")
    tab.click("More")
    tab.click("Delete test")
    tab.click("Delete")
    expect tab.address() == "/"
    expect class.tess.send(Server.exams.show(id)) fails e and e.kind is :not_found
  })
}

test "a test's back link is named for where it leads" with test_tabs {
  play(() => {
    class = Classroom()
    tab = class.tess.open_tab("/tests/{class.add_quiz()}")
    expect tab.texts(css(".back")) == ["Your classes"]
    tab.click("Your classes")
    expect tab.address() == "/" and tab.texts(css("h1")) == ["Your classes"]
  })
}

test "a correction that arrives during an edit fixes the points, but the ceiling can still go up"
    with test_tabs {
  play(() => {
    class = Classroom()
    id = class.hand_back_quiz()
    tab = class.tess.open_tab("/tests/{id}?part=settings")
    tab.type("Points in row 2", "20")
    class.ann.send(sending(id, 2))
    wait(3s)
    expect tab.is_disabled("Points in row 2") and not tab.is_visible("More")
    tab.click("Save changes")
    expect tab.has_text(css("body"), "the questions and their points are fixed.")

    tab.click("Undo changes")
    tab.type("Ceiling (% of the test)", "90")
    tab.type("Deadline (optional)", "2027-02-01T15:00")
    tab.click("Save changes")
    expect tab.has_text(css("body"), "That time has already passed.")
    tab.type("Deadline (optional)", "2027-03-05T15:00")
    tab.click("Save changes")
    expect tab.has_text(css("hgroup"), "up to a score of 90% · Due Mar 5, 2027, 3:00")
  })
}

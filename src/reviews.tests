import tasks
import test_tabs { css }
import server/scenarios { becomes_true, kill, start, wait }
import ./classroom { Classroom, sending }
import ./main { play }
import ./papers { write_correction }
import ./setup { Label }

with scenarios

fn anns_score(class: Classroom, exam_id: Str) -> Score {
  class.ann.send(Server.papers.mine(exam_id)).score else panic("her points are all entered")
}

test "a question earns points back once" {
  play(() => {
    class = Classroom()
    id = class.hand_back_quiz()
    class.ann.send(sending(id, 4))
    accepting = class.deciding(:accepted)
    class.tess.send(accepting)
    kill()
    start([])
    expect class.tess.send(accepting) fails e
      and e.message == "That correction has already been accepted."
    expect class.ann.send(sending(id, 4, seen_attempts: 1)) fails e
      and e.message.contains("earns points back only once")
    expect anns_score(class, id).recovered == 27
  })
}

test "an acceptance is saved once, even if the server crashes or its disk fails" {
  play(() => {
    class = Classroom()
    id = class.hand_back_quiz()
    class.ann.send(sending(id, 4))
    (same_call, accepting) =
      (class.tess.with_header("idempotency-key", "k1"), class.deciding(:accepted))
    _ = simulate(() => same_call.post_call(accepting))
    same_call.send(accepting)
    expect anns_score(class, id).recovered == 27
  })
}

test "of two decisions at once, one stands, and the score follows that one" {
  play(() => {
    class = Classroom()
    id = class.hand_back_quiz()
    class.ann.send(sending(id, 4))
    decisions = [class.deciding(:accepted), class.deciding(:sent_back)]
    simulate(only: [], () => {
      saved = tasks.map_index(2, index => class.tess.post_call(decisions[index]).status() == 200)
      expect saved[0] != saved[1]
      expect anns_score(class, id).recovered == (if saved[0] { 27 } else { 23 })
    })
  })
}

test "a screen that's out of date can't accept a revision unread, or answer a note unread" {
  play(() => {
    class = Classroom()
    id = class.hand_back_quiz()
    class.ann.send(sending(id, 4))
    stale = class.deciding(:accepted)
    class.decide(:sent_back)
    expect class.ann.send(sending(id, 4, seen_attempts: 0)) fails e
      and e.code == "changed_elsewhere"
    class.ann.send(sending(id, 4, seen_attempts: 1))
    expect class.tess.send(stale) fails e and e.code == "changed_elsewhere"
  })
}

test "one that's sent back can be revised after the deadline, until the test is closed" {
  play(() => {
    class = Classroom()
    id = class.hand_back_quiz()
    class.change_setup(id, setup => { setup.deadline = Clock.now() + 1h })
    class.ann.send(sending(id, 4))
    wait(2h)
    class.decide(:sent_back)
    class.ann.send(sending(id, 4, seen_attempts: 1))
    class.set_stage(id, :closed)
    class.decide(:sent_back)
    expect class.ann.send(sending(id, 4, seen_attempts: 2)) fails e
      and e.message.contains("has closed corrections")
  })
}

test "mending a mark after an acceptance doesn't count its points twice" {
  play(() => {
    class = Classroom()
    id = class.hand_back_quiz()
    class.ann.send(sending(id, 4))
    class.decide(:accepted)
    class.mend_anns(id, 4, 6, 15)
    expect anns_score(class, id).original == 32 and anns_score(class, id).recovered == 32
  })
}

test "a removed student's work leaves the desk, and comes back with them" {
  play(() => {
    class = Classroom()
    id = class.hand_back_quiz()
    class.ann.send(sending(id, 4))
    accepting = class.deciding(:accepted)
    class.tess.send(Server.roster.remove(class.id, class.ann_id))
    expect class.tess.send(Server.reviews.count()) == 0
    expect class.tess.send(Server.reviews.show(id, class.ann_id, 4)) fails e
      and e.kind is :not_found
    expect class.tess.send(accepting) fails e and e.kind is :not_found
    expect class.ann.send(Server.papers.mine(id)) fails e and e.kind is :not_found
    expect class.ann.send(sending(id, 3)) fails e and e.kind is :not_found
    class.ann.send(Server.roster.join(class.code()))
    class.tess.send(accepting)
  })
}

// ## Through the page

test "a correction is sent back, revised and accepted, while both people watch" with test_tabs {
  play(() => {
    class = Classroom()
    (ann, tess) =
      (class.ann.open_tab("/papers/{class.hand_back_quiz()}"), class.tess.open_tab("/desk"))
    write_correction(ann, "2")
    ann.click("Send to your teacher")
    wait(3s)
    expect tess.is_visible("I found the roots.") and tess.texts(css(".count")) == ["1"]
    tess.click("Send back")
    expect tess.is_visible("Add a note, so that they know what to fix.")
    tess.type("Note to the student", "Close.")
    tess.click("Show each step.")
    tess.click("Check your arithmetic.")
    tess.click("Send back")

    wait(3s)
    expect ann.is_visible("Close. Show each step. Check your arithmetic.")
    ann.click("Revise question 2")
    expect ann.value("What went wrong?") == "I found the roots."
    ann.type("Your new solution", "x = -b/2a = 2, so y = -1.")
    ann.click("Send to your teacher")

    wait(3s)
    expect tess.is_visible("1 earlier attempt") and tess.value("Note to the student") == ""
    expect tess.is_visible("Accepting raises their score from 23 to 24.")
    tess.click("Accept")
    expect tess.is_visible("0 corrections are waiting")
    expect becomes_true(5s, () => ann.texts(css(".figures b")) == ["23", "+1", "24"])
    expect not ann.is_visible("Revise question 2")
  })
}

test "a paper shows its working, and rounds only the total" with test_tabs {
  play(() => {
    class = Classroom()
    id = class.hand_back_quiz()
    for question_id in [2, 3, 4] { class.ann.send(sending(id, question_id)) }
    for _ in 0..2 { class.decide(:accepted) }
    tab = class.ann.open_tab("/papers/{id}")
    expect tab.texts(css(".figures dd")) == ["23 / 40 57.5%", "+4", "27 / 40 67.5%"]
    expect tab.is_visible("Ceiling: 34")
    expect tab.texts(css(".working dd")) == ["23", "+1.5", "+2.5", "27", "34", "27"]
    for (part, width) in [
      ("original", "57.5%"), ("earned", "67.5%"), ("waiting", "77.5%"), ("ceiling", "85%"),
    ] {
      expect tab.attribute(css(".score-bar .{part}"), "style")?.contains(width) == true
    }

    class.decide(:accepted)
    wait(3s)
    expect tab.texts(css(".working dd")) == ["23", "+1.5", "+2.5", "+4.5", "31.5", "34", "31"]
    expect tab.has_text(css(".advice"), "You've earned back every whole point that you can")
  })
}

test "the desk keeps its place as corrections come and go" with test_tabs {
  play(() => {
    class = Classroom()
    id = class.hand_back_quiz()
    class.ann.send(sending(id, 4))
    wait(1s)
    class.bo.send(sending(id, 3))
    tab = class.tess.open_tab("/desk?by_question=true")
    expect tab.is_visible("This adds nothing. Their score stays at 36.")

    tab.type("Note to the student", "Only for Bo")
    class.ann.send(sending(id, 2))
    wait(3s)
    expect tab.texts(css(".pile .badge")) == ["Q2", "Q3", "Q4"] and tab.is_visible("bo, question 3")
    expect tab.value("Note to the student") == "Only for Bo"
    tab.click("Accept")
    expect tab.is_visible("ann, question 4") and tab.value("Note to the student") == ""
    tab.click("Oldest first")
    expect tab.texts(css(".pile .badge")) == ["Q4", "Q2"]
  })
}

test "the desk moves on if the student who is being read is removed" with test_tabs {
  play(() => {
    class = Classroom()
    id = class.hand_back_quiz()
    class.ann.send(sending(id, 4))
    wait(1s)
    class.bo.send(sending(id, 3))
    tab = class.tess.open_tab("/desk")
    class.tess.send(Server.roster.remove(class.id, class.ann_id))
    wait(3s)
    expect tab.is_visible("bo, question 3") and not tab.screen().contains("isn't in this class")
  })
}

test "a double click doesn't accept the next correction too" with test_tabs {
  play(() => {
    class = Classroom()
    id = class.hand_back_quiz()
    for question_id in [2, 3] { class.ann.send(sending(id, question_id)) }
    class.tess.open_tab("/desk").double_click("Accept")
    expect class.tess.send(Server.reviews.count()) == 1
  })
}

test "after a reload, a note isn't put on another student's correction" with test_tabs {
  play(() => {
    class = Classroom()
    id = class.hand_back_quiz()
    class.ann.send(sending(id, 4))
    wait(1s)
    class.bo.send(sending(id, 3))
    tab = class.tess.open_tab("/desk")
    tab.click(css(".pile b", text: "bo"))
    tab.type("Note to the student", "Only for Bo")
    tab.reload()
    expect tab.is_visible("ann, question 4") and tab.value("Note to the student") == ""
  })
}

test "half a point is kept for later, and recovery then stops at the ceiling" with test_tabs {
  play(() => {
    // Ann has 32 of 40, and lost 1 and 7.
    class = Classroom()
    id = class.add_quiz()
    class.enter(id, class.ann_id, [4, 3, 10, 15])
    class.set_stage(id, :open)
    for question_id in [1, 2] { class.ann.send(sending(id, question_id)) }
    tess = class.tess.open_tab("/desk")
    expect tess.is_visible("Algebra · Quadratics · 4 / 5")
    expect tess.is_visible("Their score stays at 32, but this counts toward the next whole point.")
    tess.click("Accept")
    wait(2s)
    expect tess.is_visible("Accepting raises their score from 32 to 34.")
    tess.click("Accept")

    ann = class.ann.open_tab("/papers/{id}")
    expect ann.texts(css(".working dd")) == ["32", "+0.5", "+3.5", "36", "34", "34"]
    expect ann.is_visible("You've reached the ceiling, so further corrections would add nothing.")
  })
}

test "the desk warns that a student can't revise on a closed test" with test_tabs {
  play(() => {
    class = Classroom()
    id = class.hand_back_quiz()
    class.ann.send(sending(id, 2))
    tab = class.tess.open_tab("/desk")
    expect not tab.has_text(css(".review"), "This test is closed")
    class.set_stage(id, :closed)
    expect becomes_true(5s, () => tab.has_text(css(".review"), "This test is closed"))
  })
}

test "once time is up, nobody is promised points from a question that can't be corrected"
    with test_tabs {
  play(() => {
    // Ann has 32 of 40, and lost 1 and 7. She only begins the first, which earns half a point.
    class = Classroom()
    id = class.add_quiz()
    class.enter(id, class.ann_id, [4, 3, 10, 15])
    class.change_setup(id, setup => { setup.deadline = Clock.now() + 1h })
    class.set_stage(id, :open)
    class.ann.send(sending(id, 1))
    class.decide(:sent_back)
    wait(2h)
    ann = class.ann.open_tab("/papers/{id}")
    expect ann.texts(css(".offer")) == ["For practice only"]
    expect ann.texts(css(".advice"))
      == ["The deadline has passed. Further corrections would add nothing."]
    ann.visit("/")
    expect ann.texts(css(".tile .badge")) == ["1 to revise", "Deadline passed"]

    class.ann.send(sending(id, 1, seen_attempts: 1))
    if each(false, true) { class.set_stage(id, :closed) }
    tess = class.tess.open_tab("/desk")
    expect tess.is_visible("This adds nothing. Their score stays at 32.")
    tess.visit("/tests/{id}")
    expect tess.texts(css(".stats dd")).last() == "0 of 1"
  })
}

// Bo sends all four questions, the last one first. Returns them as the desk lists them by question.
fn desk_order(labels: [Label]) -> List<Text> {
  class = Classroom()
  id = class.add_quiz()
  class.enter(id, class.bo_id, [0, 0, 0, 0])
  class.change_setup(id, setup => {
    setup.questions.reverse()  // so that their ids are out of order too
    for at, label in labels { setup.questions[at].label = label }
  })

  class.set_stage(id, :open)
  for question_id in 1..=4 { class.bo.send(sending(id, question_id)) }
  class.tess.open_tab("/desk?by_question=true").texts(css(".pile .badge"))
}

test "by question, the desk has 1a and 1b before 2" with test_tabs {
  play(() => {
    expect desk_order(["1a", "1b", "2", "10"]) == ["Q1a", "Q1b", "Q2", "Q10"]
  })
}

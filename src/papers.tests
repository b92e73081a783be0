import test_tabs { BrowserTab, css }
import server/scenarios { becomes_true, wait }
import ../share/points { Mark, Worth }
import ./classroom { Classroom, sending }
import ./exams
import ./main { play }

with scenarios

pub fn write_correction(tab: BrowserTab, label: Str) {
  tab.click("Correct question {label}")
  tab.click("Misread the question")
  tab.type("What went wrong?", "I found the roots.")
  tab.type("Your new solution", "The vertex is (2, -1).")
}

test "a student sees nothing until the test is handed back, and no score until it's all entered"
    with test_tabs {
  play(() => {
    class = Classroom()
    id = class.add_quiz()
    class.enter(id, class.ann_id, [5, 7, 5])
    tab = class.ann.open_tab("/papers/{id}")
    expect tab.is_visible("That test hasn't been handed back to you.")

    class.set_stage(id, :open)
    tab.reload()
    expect tab.is_visible("The points for this paper haven't all been entered yet.")
    expect class.ann.send(Server.papers.mine(id)).questions.is_empty()
    expect not class.ann.post_call(Server.papers.mine(id)).contains("The vertex")

    class.mend_anns(id, 4, none, 6)
    expect becomes_true(
      5s,
      () => tab.is_visible("You can still earn back 8 points, for a score of 31."),
    )
    expect tab.texts(css(".figures b")) == ["23", "+0", "23"]
    expect tab.texts(css(".question .number")) == ["5 / 5", "7 / 10", "5 / 10", "6 / 15"]
    expect tab.texts(css(".offer")) == [
      "1.5 points toward your total",
      "2.5 points toward your total",
      "4.5 points toward your total",
    ]
  })
}

test "a correction is sent once, whatever the network does" with test_tabs {
  play(() => {
    class = Classroom()
    id = class.hand_back_quiz()
    tab = class.ann.open_tab("/papers/{id}")
    write_correction(tab, "2")
    tab.set_network(each(:ok, :lost_request(1), :lost_reply(1), :repeat(5s)))
    tab.click("Send to your teacher")
    wait(45s)
    expect tab.texts(css("h2 + .badge")) == ["Full marks", "Waiting for review", "Lost 5", "Lost 9"]
    expect tab.is_visible("The vertex is (2, -1).")
      and not tab.has_text(css("body"), "already sent")
    expect tab.texts(css(".figures b")) == ["23", "+0", "23"]
  })
}

test "a blank explanation is refused, and unfinished work lasts through a reload" with test_tabs {
  play(() => {
    class = Classroom()
    tab = class.ann.open_tab("/papers/{class.hand_back_quiz()}")
    write_correction(tab, "2")
    tab.type("What went wrong?", " ")
    tab.click("Send to your teacher")
    expect tab.is_visible("Explain what went wrong, in up to 2,000 characters.")
    tab.click("Finish later")
    tab.reload()
    tab.click("Correct question 2")
    expect tab.value("Your new solution") == "The vertex is (2, -1)."
  })
}

test "a student above the ceiling is told that corrections would add nothing" with test_tabs {
  play(() => {
    class = Classroom()
    tab = class.bo.open_tab("/papers/{class.hand_back_quiz()}")
    expect tab.has_text(
      css(".advice"),
      "You began at or above the ceiling, so further corrections would add nothing.",
    )
    expect tab.texts(css(".figures b")) == ["36", "+0", "36"]
    expect tab.texts(css(".offer")) == ["For practice only"]
  })
}

// Hands back a test of one question.
fn hand_back_one(class: Classroom, worth: Worth, terms: Terms, anns: Mark, bos: Mark) -> Text {
  setup = Setup { title: "Quiz", terms, questions: [Question { id: 1, label: "1", worth }] }
  id = class.tess.send(Server.exams.add(class.id, setup))
  class.enter(id, class.ann_id, [anns])
  class.enter(id, class.bo_id, [bos])
  class.set_stage(id, :open)
  id
}

test "a student with 42 of 50 reaches a ceiling of 42.5, on every screen" with test_tabs {
  play(() => {
    class = Classroom()
    id = hand_back_one(class, 50, Terms { share: 50, ceiling: 85 }, 42, 43)
    tab = class.ann.open_tab("/papers/{id}")
    expect tab.texts(css(".advice")) == ["You can still earn back 0.5 points, for a score of 42.5."]
    expect tab.is_visible("Ceiling: 42.5")
    expect tab.texts(css(".working dd")) == ["42", "42", "42.5", "42"]
    expect tab.attribute(css(".score-bar"), "aria-label")
      == "Original 42, recovered 42, ceiling 42.5"
    expect tab.attribute(css(".score-bar .ceiling"), "style")?.contains("85%") == true

    for student in [class.ann, class.bo] {
      student.send(sending(id, 1))
      class.decide(:accepted)
    }

    if each(false, true) { class.set_stage(id, :closed) }
    wait(3s)
    expect tab.texts(css(".figures b")) == ["42", "+0.5", "42.5"]
    expect tab.texts(css(".working dd")) == ["42", "+4", "46", "42.5", "42.5"]
    expect tab.is_visible("You've reached the ceiling, so further corrections would add nothing.")

    tess = class.tess.open_tab("/tests/{id}")
    expect tess.texts(css("td b")) == ["42.5", "43"]
    tess.click("Download CSV")
    expect tess.downloads()[0].text().replace("\"", "").lines()[1..]
      == ["ann,ann@example.com,42,0.5,42.5,50", "bo,bo@example.com,43,0,43,50"]
  })
}

test "a ceiling that's just above a score is only reached by earning the next whole point"
    with test_tabs {
  play(() => {
    class = Classroom()
    id = hand_back_one(class, 15, Terms { share: 10, ceiling: 70 }, 10.25, 15)
    tab = class.ann.open_tab("/papers/{id}")
    expect tab.has_text(css(".advice"), "so further corrections would add nothing.")
    class.ann.send(sending(id, 1))
    class.decide(:accepted)
    wait(3s)
    expect tab.texts(css(".working dd")) == ["10.25", "+0.475", "10.725", "10.5", "10.25"]

    class.change_setup(id, setup => { setup.terms.share = 50 })
    wait(3s)
    expect tab.texts(css(".working dd")) == ["10.25", "+2.375", "12.625", "10.5", "10.5"]
  })
}

test "a student is told when what they've sent would reach the ceiling" with test_tabs {
  play(() => {
    class = Classroom()
    id = class.hand_back_quiz()
    class.change_setup(id, setup => { setup.terms.ceiling = 66 })
    class.ann.send(sending(id, 4))
    tab = class.ann.open_tab("/papers/{id}")
    expect tab.has_text(
      css(".advice"),
      "you'll have 26.4, and further corrections would add nothing.",
    )
    expect tab.texts(css(".offer")) == List.filled(2, "Not needed, if what you've sent is accepted")
  })
}

test "once time is up, a student is told what their waiting corrections would give" with test_tabs {
  play(() => {
    class = Classroom()
    id = class.hand_back_quiz()
    class.change_setup(id, setup => { setup.deadline = Clock.now() + 1m })
    class.ann.send(sending(id, 4))
    wait(2m)
    tab = class.ann.open_tab("/papers/{id}")
    expect tab.texts(css(".advice")) == [
      "The deadline has passed. If what you've sent is accepted, you'll have 27, and further corrections would add nothing.",
    ]

    class.set_stage(id, :closed)
    wait(3s)
    expect tab.texts(css(".advice")) == [
      "Your teacher has closed corrections for this test. If what you've sent is accepted, you'll have 27.",
    ]
  })
}

test "an open screen stops offering corrections at the deadline" with test_tabs {
  play(() => {
    class = Classroom()
    id = class.hand_back_quiz()
    class.change_setup(id, setup => { setup.deadline = Clock.now() + 1m })
    tab = class.ann.open_tab("/papers/{id}")
    expect tab.is_visible("Correct question 2")
    wait(70s)
    expect not tab.is_visible("Correct question 2")
    expect tab.has_text(css(".advice"), "The deadline has passed.")
  })
}

test "a student who is writing when the test closes is told, and can still read their draft"
    with test_tabs {
  play(() => {
    class = Classroom()
    id = class.hand_back_quiz()
    tab = class.ann.open_tab("/papers/{id}")
    write_correction(tab, "2")
    class.set_stage(id, :closed)
    wait(5s)
    expect tab.is_visible("Your teacher has closed corrections for this test.")
    expect not tab.is_visible("Send to your teacher")
    expect tab.screen().contains("The vertex is (2, -1).")
  })
}

import test_tabs { css }
import server/scenarios { wait }
import ../share/correction { Attempt, Work }
import ./account { joined }
import ./classroom { Classroom, quiz, sending }
import ./main { play }

with scenarios

// Ann's question 4 and Bo's question 3 have been accepted, and Ann's question 3 is waiting. Cy has
// no points yet.
fn quiz_under_way(class: Classroom) -> Text {
  id = class.hand_back_quiz()
  joined("cy").send(Server.roster.join(class.code()))
  class.ann.send(sending(id, 4, mistake: :time))
  class.bo.send(sending(id, 3, mistake: :slip))
  wait(1s)
  class.ann.send(sending(id, 3, mistake: :idea))
  for _ in 0..2 { class.decide(:accepted) }
  id
}

test "the results have both scores, and leave unfinished papers out of the averages"
    with test_tabs {
  play(() => {
    class = Classroom()
    tab = class.tess.open_tab("/tests/{quiz_under_way(class)}")
    expect tab.texts(css(".stats dd")) == ["73.8%", "78.8%", "4", "1 of 2"]
    expect tab.texts(css("tbody td")).chunks(6).map(row => row.join("|")) == [
      "ann ann@example.com|23|+4|27 (67.5%)||1 waiting, 1 of 3 accepted",
      "bo bo@example.com|36|+0|36 (90%)||1 of 1 accepted",
      "cy cy@example.com||||Points not all entered|",
    ]

    tab.click("Download CSV")
    expect tab.downloads()[0].text().replace("\"", "").lines()[1..] == [
      "ann,ann@example.com,23,4,27,40",
      "bo,bo@example.com,36,0,36,40",
      "cy,cy@example.com,,,,",
    ]

    tab.click("ann")
    expect tab.texts(css(".figures b")) == ["23", "+4", "27"]
    expect not tab.is_visible("Correct question 2")
  })
}

test "someone who began at or above the ceiling has nothing to gain, until they send something"
    with test_tabs {
  set_time_limit(2m)
  play(() => {
    class = Classroom()
    id = class.add_quiz()
    class.enter(id, class.ann_id, [5, 10, 10, 8.99])
    class.enter(id, class.bo_id, [5, 10, 6, 15])
    class.set_stage(id, :open)
    (tab, lines) = (class.tess.open_tab("/tests/{id}"), css("tbody td:nth-child(6)"))
    expect tab.texts(lines) == ["0 of 1 accepted", "Nothing to gain"]

    class.mend_anns(id, 4, 8.99, 9)
    class.bo.send(sending(id, 3))
    class.decide(:sent_back)
    tab.reload()
    expect tab.texts(lines) == ["Nothing to gain", "0 of 1 accepted"]

    class.mend_anns(id, 4, 9, 15)
    tab.reload()
    expect tab.texts(lines)[0] == "None needed"
  })
}

test "the teacher sees where points were lost, and what students say went wrong" with test_tabs {
  play(() => {
    class = Classroom()
    tab = class.tess.open_tab("/tests/{quiz_under_way(class)}")
    tab.click("Questions")
    expect tab.texts(css(".average")) == ["100%", "85%", "55%", "70%"]
    expect tab.texts(css("tbody td:nth-child(3)")) == ["0 of 2", "1 of 2", "2 of 2", "1 of 2"]
    expect tab.texts(css("tbody td:nth-child(4)")) == ["0", "0", "1", "1"]
    expect tab.texts(css(".mistakes .badge"))
      == ["A careless slip × 1", "Didn't understand the idea × 1", "Ran out of time × 1"]
  })
}

test "a test with no points yet has no averages" with test_tabs {
  play(() => {
    class = Classroom()
    tab = class.tess.open_tab("/tests/{class.add_quiz()}?part=results")
    expect tab.count(css(".stats")) == 0 and tab.is_visible("ann")
    tab.click("Questions")
    expect tab.is_visible("Once you've entered a paper, this shows where the points were lost.")
  })
}

test "the most common kind of mistake comes first" {
  sent = [Mistake.slip, Mistake.time, Mistake.time].map(mistake => {
    work = Work { mistake, explanation: "Why", solution: "How" }
    Correction { latest: Attempt { work, sent_at: Moment.epoch() } }
  })

  counts = QuestionResult(quiz().questions[0], [], sent).mistakes
  expect counts.map(it => "{it.mistake.name} {it.count}") == ["time 2", "slip 1"]
}

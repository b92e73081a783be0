// What someone has written, and not yet saved.
import test_tabs { css }
import server/scenarios { wait }
import ./classroom { Classroom, sending }
import ./main { play }

with scenarios

// Ann's question 4 is first on the desk, and then Bo's question 3.
fn quiz_with_two_waiting(class: Classroom) -> Text {
  id = class.hand_back_quiz()
  class.ann.send(sending(id, 4))
  wait(1s)
  class.bo.send(sending(id, 3))
  id
}

test "a note is still there after a look at another correction" with test_tabs {
  play(() => {
    class = Classroom()
    _ = quiz_with_two_waiting(class)
    tab = class.tess.open_tab("/desk")
    tab.type("Note to the student", "Only for Ann")
    tab.click(css(".pile b", text: "bo"))
    expect tab.value("Note to the student") == ""
    tab.click(css(".pile b", text: "ann"))
    expect tab.value("Note to the student") == "Only for Ann"
  })
}

// What someone has written, and not yet saved.
import test_tabs { BrowserTab, css }
import server/scenarios { wait }
import ./account { sign_in_by_form }
import ./classroom { Classroom, sending }
import ./main { play }

with scenarios

// Ann's question 4 is first on the desk, and then Bo's question 3.
fn quiz_with_two_waiting(class: Classroom) -> Text {
  id = class.hand_back_quiz()
  class.ann.send(sending(id, 4))
  wait(1s)
  class.bo.send(sending(id, 3))
  id
}

test "a note is still there after a look at another correction" with test_tabs {
  play(() => {
    class = Classroom()
    _ = quiz_with_two_waiting(class)
    tab = class.tess.open_tab("/desk")
    tab.type("Note to the student", "Only for Ann")
    tab.click(css(".pile b", text: "bo"))
    expect tab.value("Note to the student") == ""
    tab.click(css(".pile b", text: "ann"))
    expect tab.value("Note to the student") == "Only for Ann"
  })
}

// Each form in which someone may write at length.
table Form   | field: Str {
  correction | "Your new solution"
  note       | "Note to the student"
  new_test   | "Topic in row 6"
  settings   | "Topic in row 5"
}

// The last two are typed in a row that has been added.
fn Form.begin(self, class: Classroom) -> BrowserTab {
  id = quiz_with_two_waiting(class)
  tab = match self {
    :correction => class.ann.open_tab("/papers/{id}")
    :note => class.tess.open_tab("/desk")
    :new_test => class.tess.open_tab("/classes/{class.id}/new-test")
    :settings => class.tess.open_tab("/tests/{class.add_quiz()}")
  }

  @show(tab)
  if self is :new_test | :settings { tab.click("Add a question") }
  tab
}

fn Form.show(self, tab: BrowserTab) {
  match self {
    :correction => tab.click("Correct question 2")
    :note => tab.click(css(".pile b", text: "bo"))
    :new_test => {}
    :settings => tab.click("Settings")
  }
}

fn Form.hide(self, tab: BrowserTab) {
  match self {
    :correction => tab.click("Finish later")
    :note => tab.click(css(".pile b", text: "ann"))
    :new_test => {}
    :settings => tab.click("Questions")
  }
}

type Detour = same_screen | other_screen | reload

test "every long form keeps what's written in it through every detour" with test_tabs {
  set_time_limit(3m)
  (written_in, detour) = (each(Form.all), each(Detour.all))
  play(() => {
    tab = written_in.begin(Classroom())
    tab.type(written_in.field, "Half a thought")
    match detour {
      :same_screen => written_in.hide(tab)
      :other_screen => {
        tab.click("Earn It Back")
        tab.back()
      }
      :reload => tab.reload()
    }

    written_in.show(tab)
    expect tab.value(written_in.field) == "Half a thought"
  })
}

test "a note or a new test that's been saved doesn't come back as a draft" with test_tabs {
  written_in = each(Form.note, Form.new_test)
  play(() => {
    tab = written_in.begin(Classroom())
    address = tab.address()
    tab.type(written_in.field, "A whole thought")
    if written_in is :new_test { tab.type("Test name", "Circles") }
    tab.set_network(each(:ok, :lost_reply(1)))
    tab.click(if written_in is :note { "Send back" } else { "Create test" })
    wait(5s)
    tab.visit(address)
    expect not tab.screen().contains("A whole thought")
  })
}

test "signing out erases what's written in every long form, as the page says" with test_tabs {
  set_time_limit(3m)
  written_in = each(Form.all)
  play(() => {
    tab = written_in.begin(Classroom())
    address = tab.address()
    tab.type(written_in.field, "Half a thought")
    tab.reload()
    written_in.show(tab)
    expect tab.value(written_in.field) == "Half a thought"

    tab.click("Account")
    expect tab.is_visible("Signing out erases your drafts from this device.")
    tab.click("Sign out")
    sign_in_by_form(tab, if written_in is :correction { "ann" } else { "tess" }, "a-password")
    tab.visit(address)
    written_in.show(tab)
    if written_in is :new_test | :settings { tab.click("Add a question") }
    expect tab.value(written_in.field) == "" and not tab.screen().contains("Half a thought")
  })
}

// On every screen and at every width, each control can be reached by a pointer.
import test_tabs { BrowserTab, css }
import server/scenarios { anonymous }
import ./account { signed_in }
import ./classroom { Classroom, sending }
import ./main { play }
import ./people { id_of }

with scenarios, test_tabs

// A screen's second column appears at 896.
const widths = [320, 390, 700, 896, 1_366, 1_920]

const control =
  ":is(a[href], button, input, select, textarea, summary, [role=grid] td):not(:disabled, .sr-only)"

// Returns a selector for each control in the element that `path` selects.
fn controls_in(tab: BrowserTab, path: Str) -> List<Text> {
  var found = List<Text>(), child = 0
  wanted = tab.count(css("{path} {control}"))
  while found.size < wanted {
    child += 1
    next = "{path} > :nth-child({child})"
    if tab.count(css("{next}{control}")) == 1 { found.push(next) }
    found.append(controls_in(tab, next))
  }

  found
}

// Pointing fails if something else is at that point.
fn check_controls(tab: BrowserTab, within: Str = "body") {
  controls = controls_in(tab, within).map(path => css(path))
  for width in widths {
    tab.resize(width, 800)
    shown = controls.filter(it => tab.is_visible(it))
    expect not shown.is_empty()
    for it in shown {
      box = tab.bounding_box(it)
      tab.point_at(it, box.width / 2, box.height / 2)
    }
  }
}

// Ann has sent a correction of `corrected`, and Cy is only listed.
data Term { class: Classroom, quiz: Text, corrected: Text }

fn Term.new() -> Term {
  class = Classroom()
  (quiz, corrected) = (class.hand_back_quiz(), class.hand_back_quiz())
  class.ann.send(sending(corrected, 4))
  _ = class.list("Cyrus Featherstonehaugh-Diaz", "cyrus.featherstonehaugh.diaz")
  Term { class, quiz, corrected }
}

test "no control is hidden on a class's screens, or a test's" {
  set_time_limit(5m)
  play(() => {
    Term { class, quiz, .. } = Term()
    for address in ["/", "/classes/{class.id}", "/classes/{class.id}/new-test"] {
      check_controls(class.tess.open_tab(address))
    }

    for part in ["points", "results", "questions", "settings"] {
      check_controls(class.tess.open_tab("/tests/{quiz}?part={part}"), "main")
    }
  })
}

test "no control is hidden in a preview or a dialog" {
  set_time_limit(5m)
  play(() => {
    Term { class, quiz, .. } = Term()
    for address in ["/classes/{class.id}/import", "/tests/{quiz}/import"] {
      tab = class.tess.open_tab(address)
      tab.type(
        "Cells from a spreadsheet",
        "Name,Email,1\nAnn,ann@example.com,1\nDi,di@example.com,1",
      )
      tab.click("Preview")
      check_controls(tab, "main")
    }

    for (address, button) in [
      ("/classes/{class.id}", "Rename ann"),
      ("/classes/{class.id}", "Remove ann"),
      ("/classes/{class.id}", "Change the address of Cyrus Featherstonehaugh-Diaz"),
      ("/tests/{quiz}", "Remind students"),
    ] {
      tab = class.tess.open_tab(address)
      tab.click(button)
      check_controls(tab, "dialog[open]")
    }
  })
}

test "no control is hidden where corrections are written and reviewed" {
  set_time_limit(5m)
  play(() => {
    Term { class, corrected, .. } = Term()
    check_controls(class.ann.open_tab("/"))
    paper = class.ann.open_tab("/papers/{corrected}")
    paper.click("Correct question 2")
    check_controls(paper, "main")
    for address in ["/desk", "/tests/{corrected}/students/{class.ann_id}"] {
      check_controls(class.tess.open_tab(address), "main")
    }
  })
}

test "no control is hidden on the screens for accounts" {
  set_time_limit(5m)
  play(() => {
    (_, admin) = (Classroom(), signed_in("admin"))
    admin.send(Server.people.set_disabled(id_of(admin, "tess"), true))
    for address in ["/people", "/account"] { check_controls(admin.open_tab(address), "main") }
    for address in ["/", "/forgot-password", "/reset#code"] {
      check_controls(anonymous().open_tab(address))
    }
  })
}

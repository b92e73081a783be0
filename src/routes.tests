// The ration on each account's calls.
import tasks
import test_tabs
import server/scenarios { TestClient, now, wait }
import ./account { joined }
import ./classroom { Classroom }
import ./main { play }
import ./open_sheet { OpenSheet }
import ./setup { Question, Setup }

with scenarios

fn guess_until_stopped(guesser: TestClient) {
  for _ in 0..1_000 {
    reply = guesser.post_call(Server.roster.join("WXYZ-1234"))
    if reply.contains("No class has that code.") { continue }
    expect reply.status() == 429 and reply.contains("making calls too quickly")
    return
  }

  panic("they were never stopped")
}

test "someone who guesses codes is told to slow down, while others join and paste" with test_tabs {
  set_time_limit(5m)
  play(() => {
    (class, guesser, cy) = (Classroom(), joined("guesser"), joined("cy"))
    joining = Server.roster.join(class.code())
    for number in 0..37 { joined("student{number}").send(joining) }
    questions = List.filled_by(100, at => Question { id: at + 1, label: "{at + 1}", worth: 10 })
    id = class.tess.send(Server.exams.add(class.id, Setup { title: "Final", questions }))

    guess_until_stopped(guesser)
    _ = tasks.map_index(2, at => {
      if at == 0 { guess_until_stopped(guesser) } else { cy.send(joining) }
    })

    sheet = OpenSheet(class, id)
    sheet.click(0, 1)
    guess_until_stopped(guesser)
    sheet.paste(List.filled(40, "7|".repeat(99) + "7"))
    expect sheet.tab.is_visible("40 of 40 entered · Saved")
    saved = class.tess.send(Server.results.by_student(id))
    expect saved.count(it => it.score?.original == 700) == 40

    wait(1s)
    guesser.send(joining)
  })
}

test "typing six cells a second doesn't eat into the ration" with test_tabs {
  set_time_limit(5m)
  play(() => {
    class = Classroom()
    sheet = OpenSheet(class, class.add_quiz())
    sheet.click(0, 1)
    began = now()
    for cell in 0..6 * 6 {
      sheet.press("{cell % 5}")
      sheet.press(if cell % 2 == 0 { "tab" } else { "shift+tab" })
    }

    expect now() - began <= 6_000 and sheet.tab.is_visible("0 of 2 entered · Saved")

    // A full ration is 300 calls at once, and all that's missing is the last second's typing.
    replies =
      tasks.map_index(300 - 6 * 8, _ => class.tess.post_call(Server.account.my_name()).status())
    expect replies.all(status => status == 200)
  })
}

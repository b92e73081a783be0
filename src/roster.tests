import calls { Edit }
import test_tabs { css }
import server/scenarios { becomes_true }
import ./account { UserName, joined }
import ./classroom { Classroom, quiz, sending }
import ./exams
import ./main { play }
import ./marks { Entry }
import ./papers
import ./results
import ./reviews

with scenarios

test "a student joins with the code, however they type it, and the teacher sees them"
    with test_tabs {
  play(() => {
    class = Classroom()
    (teacher, tab) = (class.tess.open_tab("/classes/{class.id}"), joined("al").open_tab("/"))
    tab.type("Class code", "WXYZ-1234")
    tab.click("Join a class")
    expect tab.is_visible("No class has that code. Check it with your teacher.")

    tab.type("Class code", class.code().lower_ascii().replace("-", " "))
    tab.click("Join a class")
    expect tab.is_visible("Algebra")
    expect becomes_true(5s, () => teacher.is_visible("3 students"))
    expect teacher.texts(css("tbody td:nth-child(2)"))
      == ["al@example.com", "ann@example.com", "bo@example.com"]
  })
}

test "nobody joins twice, or joins their own class" {
  play(() => {
    class = Classroom()
    joining = Server.roster.join(class.code())
    expect class.ann.send(joining) fails e and e.message == "You're already in that class."
    expect class.tess.send(joining) fails e
      and e.message == "You can't join a class that you started."
  })
}

test "a student who is removed loses sight of the class" with test_tabs {
  play(() => {
    class = Classroom()
    tab = class.tess.open_tab("/classes/{class.id}")
    tab.click("Remove ann")
    tab.click(css("dialog button", text: "Remove"))
    expect tab.is_visible("1 student")
    expect not class.ann.open_tab("/").is_visible("Algebra")
    expect class.bo.open_tab("/").is_visible("Algebra")
  })
}

// ## Names

// Each reply to the teacher that names Bo, who has a correction waiting on `sent_id`. The last two
// are refusals, over his points on `draft_id`.
fn replies_about_bo(class: Classroom, sent_id: Str, draft_id: Str) -> List<Text> {
  too_many = Entry { student_id: class.bo_id, question_id: 1, was: 5, now: 6 }
  var worth_less = quiz()
  worth_less.questions[0].worth = 4
  replies = [
    class.tess.post_call(Server.roster.show(class.id)),
    class.tess.post_call(Server.marks.sheet(sent_id)),
    class.tess.post_call(Server.reviews.list()),
    class.tess.post_call(Server.reviews.show(sent_id, class.bo_id, 3)),
    class.tess.post_call(Server.papers.of_student(sent_id, class.bo_id)),
    class.tess.post_call(Server.results.by_student(sent_id)),
    class.tess.post_call(Server.marks.enter(draft_id, [too_many])),
    class.tess.post_call(Server.exams.update(draft_id, Edit.of(quiz(), worth_less))),
  ]
  replies.map(reply => reply.body)
}

test "whatever students call their accounts, their teacher is sent the same names and order" (
  anns: UserName,
  bos: UserName,
) {
  set_time_limit(3m)
  play(() => {
    class = Classroom()
    (sent_id, draft_id) = (class.hand_back_quiz(), class.add_quiz())
    class.bo.send(sending(sent_id, 3))
    class.enter(draft_id, class.bo_id, [5])
    before = replies_about_bo(class, sent_id, draft_id)
    expect before.all(reply => reply.contains("\"bo"))

    _ = class.ann.send(Server.account.rename(Edit.of("ann", anns)))
    _ = class.bo.send(Server.account.rename(Edit.of("bo", bos)))
    expect replies_about_bo(class, sent_id, draft_id) == before
  })
}

import tasks
import test_tabs { css }
import server/scenarios { becomes_true }
import ./account { joined, signed_in }
import ./classes
import ./classroom { Classroom, quiz, sending }
import ./exams
import ./main { play }
import ./marks { Entry }
import ./papers
import ./people { invited }
import ./results
import ./reviews

with scenarios

test "a student joins with the code, however they type it, and the teacher sees them"
    with test_tabs {
  play(() => {
    class = Classroom()
    (teacher, tab) = (class.tess.open_tab("/classes/{class.id}"), joined("al").open_tab("/"))
    tab.type("Class code", "WXYZ-1234")
    tab.click("Join a class")
    expect tab.is_visible("No class has that code. Check it with your teacher.")

    tab.type("Class code", class.code().lower_ascii().replace("-", " "))
    tab.click("Join a class")
    expect tab.is_visible("Algebra")
    expect becomes_true(5s, () => teacher.is_visible("3 students"))
    expect teacher.texts(css("tbody td:nth-child(2)"))
      == ["al@example.com", "ann@example.com", "bo@example.com"]
  })
}

test "nobody joins twice, or joins their own class" {
  play(() => {
    class = Classroom()
    joining = Server.roster.join(class.code())
    expect class.ann.send(joining) fails e and e.message == "You're already in that class."
    expect class.tess.send(joining) fails e and e.message == "You can't join your own class."
  })
}

test "a student who is removed loses sight of the class" with test_tabs {
  play(() => {
    class = Classroom()
    tab = class.tess.open_tab("/classes/{class.id}")
    tab.click("Remove ann")
    tab.click(css("dialog button", text: "Remove"))
    expect tab.is_visible("1 student")
    expect not class.ann.open_tab("/").is_visible("Algebra")
    expect class.bo.open_tab("/").is_visible("Algebra")
  })
}

// ## Names

// Each reply to the teacher that names Bo, who has a correction waiting on `sent_id`. The last two
// are refusals, over his points on `draft_id`.
fn replies_about_bo(class: Classroom, sent_id: Str, draft_id: Str) -> List<Text> {
  too_many = Entry { student_id: class.bo_id, question_id: 1, was: 5, now: 6 }
  var worth_less = quiz()
  worth_less.questions[0].worth = 4
  replies = [
    class.tess.post_call(Server.roster.show(class.id)),
    class.tess.post_call(Server.marks.sheet(sent_id)),
    class.tess.post_call(Server.reviews.list()),
    class.tess.post_call(Server.reviews.show(sent_id, class.bo_id, 3)),
    class.tess.post_call(Server.papers.of_student(sent_id, class.bo_id)),
    class.tess.post_call(Server.results.by_student(sent_id)),
    class.tess.post_call(Server.marks.enter(draft_id, [too_many])),
    class.tess.post_call(Server.exams.update(draft_id, Edit.of(quiz(), worth_less))),
  ]
  replies.map(reply => reply.body)
}

test "whatever students call their accounts, their teacher is sent the same names and order" (
  anns: UserName,
  bos: UserName,
) {
  set_time_limit(3m)
  play(() => {
    class = Classroom()
    (sent_id, draft_id) = (class.hand_back_quiz(), class.add_quiz())
    class.bo.send(sending(sent_id, 3))
    class.enter(draft_id, class.bo_id, [5])
    before = replies_about_bo(class, sent_id, draft_id)
    expect before.all(reply => reply.contains("\"bo"))

    _ = class.ann.send(Server.account.rename(Edit.of("ann", anns)))
    _ = class.bo.send(Server.account.rename(Edit.of("bo", bos)))
    expect replies_about_bo(class, sent_id, draft_id) == before
  })
}

fn names_in(class: Classroom, class_id: Str) -> List<Text> {
  class.tess.send(Server.roster.show(class_id)).students.map(student => Text(student.name))
}

fn renaming_bo(class: Classroom, name: UserName) -> calls.ExportCall<UserName> {
  Server.roster.rename(class.id, class.bo_id, Edit.of("bo", name))
}

test "a student takes their account's name into each class that they join or rejoin" {
  play(() => {
    class = Classroom()
    _ = class.bo.send(Server.account.rename(Edit.of("bo", "Aa")))
    biology = class.tess.send(Server.classes.start("Biology"))
    class.bo.send(Server.roster.join(class.tess.send(Server.roster.show(biology)).code))
    expect class.bo.send(Server.roster.join(class.code())) fails _
    expect names_in(class, class.id) == ["ann", "bo"] and names_in(class, biology) == ["Aa"]

    _ = class.tess.send(renaming_bo(class, "Robert"))
    expect names_in(class, class.id) == ["ann", "Robert"] and names_in(class, biology) == ["Aa"]
    expect class.bo.send(Server.account.my_name()) == "Aa"

    class.tess.send(Server.roster.remove(class.id, class.bo_id))
    class.bo.send(Server.roster.join(class.code()))
    expect names_in(class, class.id) == ["Aa", "ann"]
  })
}

test "only the class's teacher renames a student, within the limits on a name" {
  play(() => {
    class = Classroom()
    for other in [class.bo, invited("theo", :teacher).0, signed_in("admin")] {
      expect other.send(renaming_bo(class, "Ann")) fails e and e.kind is :not_found
    }

    for name in ["", " ", "x".repeat(101)] {
      var call = class.tess.new_call(renaming_bo(class, "NAME"))
      call.body = call.body.replace("NAME", name)
      expect call.send().contains("Enter a name of up to 100 characters.")
    }

    expect names_in(class, class.id) == ["ann", "bo"]
    class.tess.send(Server.roster.remove(class.id, class.bo_id))
    expect class.tess.send(renaming_bo(class, "Ann")) fails e
      and e.message == "That student isn't in this class."
  })
}

test "of two renames at once, one stands" {
  play(() => {
    class = Classroom()
    names: List<UserName> = ["Bob", "Robert"]
    simulate(only: [], () => {
      saved = tasks.map_index(
        2,
        at => class.tess.post_call(renaming_bo(class, names[at])).status() == 200,
      )
      expect saved[0] != saved[1]
      expect names_in(class, class.id)[1] == names[if saved[0] { 0 } else { 1 }]
    })
  })
}

// Bo joined first, and has the older account.
test "two students with one name go in order of address, which tells them apart" with test_tabs {
  set_time_limit(2m)
  name = each("ann", "Ann")
  play(() => {
    class = Classroom()
    id = class.hand_back_quiz()
    class.bo.send(sending(id, 3))
    tab = class.tess.open_tab("/classes/{class.id}")
    tab.click("Rename bo")
    tab.type("Name in this class", " ")
    tab.click("Save name")
    expect tab.is_visible("Enter a name of up to 100 characters.")
    tab.type("Name in this class", name)
    tab.click("Save name")
    addresses: List<Text> = ["ann@example.com", "bo@example.com"]
    expect tab.texts(css("tbody td:nth-child(1)")) == ["ann", name]
      and not tab.is_visible("Save name")
    expect tab.texts(css("tbody td:nth-child(2)")) == addresses

    for part in ["points", "results"] {
      tab.visit("/tests/{id}?part={part}")
      expect tab.texts(css("tbody small")) == addresses and tab.texts(css("td b")) == ["23", "36"]
    }

    class.ann.send(sending(id, 3))
    tab.visit("/desk")
    expect tab.is_visible("{name}, question 3") and tab.texts(css(".address")) == ["bo@example.com"]
    tab.click("Accept")
    expect tab.texts(css(".address")) == ["ann@example.com"]
    tab.visit("/tests/{id}/students/{class.bo_id}")
    expect tab.texts(css("h1")) == [name]
  })
}

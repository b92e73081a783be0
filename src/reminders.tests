import time
import server/scenarios { TestClient, wait }
import ./account { joined, signed_in }
import ./classroom { Classroom, sending }
import ./main { play }
import ./people

with scenarios

// The ticket's class. Ann has 23 and Bo 36. Cy has 30, and only Di's first question is entered.
data Quiz { class: Classroom, id: Text, cy: TestClient, di_id: Text }

fn Quiz.draft() -> Quiz {
  (class, cy, di) = (Classroom(), joined("cy"), joined("di"))
  for student in [cy, di] { student.send(Server.roster.join(class.code())) }
  (id, di_id) = (class.add_quiz(), class.student("di@example.com").id)
  class.change_setup(id, setup => { setup.deadline = moment("2027-03-08T22:00:00Z") })
  class.enter(id, class.ann_id, [5, 7, 5, 6])
  class.enter(id, class.bo_id, [5, 10, 6, 15])
  class.enter(id, class.student("cy@example.com").id, [5, 10, 10, 5])
  class.enter(id, di_id, [5])
  Quiz { class, id, cy, di_id }
}

fn moment(text: Str) -> Moment { time.parse(text) else panic("that isn't a time") }

fn Quiz.new() -> Quiz {
  quiz = Quiz.draft()
  quiz.class.set_stage(quiz.id, :open)
  quiz
}

// Ann's correction of question 4 has been accepted, and Cy's is waiting.
fn Quiz.under_way() -> Quiz {
  quiz = Quiz()
  quiz.class.ann.send(sending(quiz.id, 4))
  quiz.class.decide(:accepted)
  quiz.cy.send(sending(quiz.id, 4))
  quiz
}

fn Quiz.preview(self) -> List<Student> { @class.tess.send(Server.reminders.preview(@id)) }
fn Quiz.names(self) -> List<Text> { @preview().map(it => it.name) }

fn Quiz.pass_deadline(self) {
  @class.change_setup(@id, setup => { setup.deadline = Clock.now() + 1m })
  wait(2m)
}

fn Quiz.set_ann_disabled(self, is_disabled: Bool) {
  signed_in("admin").send(Server.people.set_disabled(@class.ann_id, is_disabled))
}

const not_open = "Students can only be reminded while a test is handed back and not closed."

// ## Who is named

test "those who could gain are named, but only while the test is open" {
  play(() => {
    quiz = Quiz.draft()
    expect quiz.names() fails e and e.message == not_open
    quiz.class.set_stage(quiz.id, :open)
    expect quiz.names() == ["ann", "cy"]
    quiz.class.set_stage(quiz.id, :closed)
    expect quiz.names() fails e and e.message == not_open
  })
}

test "nobody is named who has sent enough, is disabled or has been removed" {
  play(() => {
    quiz = Quiz.under_way()
    expect quiz.names() == ["ann"]
    quiz.set_ann_disabled(true)
    expect quiz.names().is_empty()
    quiz.set_ann_disabled(false)
    expect quiz.names() == ["ann"]
    quiz.class.tess.send(Server.roster.remove(quiz.class.id, quiz.class.ann_id))
    expect quiz.names().is_empty()
  })
}

test "after the deadline, only someone with a correction to revise is named" {
  play(() => {
    quiz = Quiz.under_way()
    quiz.class.decide(:sent_back)
    expect quiz.names() == ["ann", "cy"]
    quiz.pass_deadline()
    expect quiz.names() == ["cy"]
    quiz.cy.send(sending(quiz.id, 4, seen_attempts: 1))
    expect quiz.names().is_empty()
  })
}

test "a listed student isn't named until they've joined, even if they have an account" {
  play(() => {
    (quiz, eve) = (Quiz(), joined("eve"))
    quiz.class.enter(quiz.id, quiz.class.list("Eve Ray", "eve"), [1, 2, 3, 4])
    expect quiz.names() == ["ann", "cy"]
    eve.send(Server.roster.join(quiz.class.code()))
    expect quiz.names() == ["ann", "cy", "Eve Ray"]
  })
}

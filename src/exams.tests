import server/scenarios { wait }
import ./classroom { Classroom }
import ./main { play }
import ./classes

with scenarios

test "two questions can't have the same number or the same id" {
  play(() => {
    class = Classroom()
    id = class.add_quiz()
    expect class.change_setup(id, setup => { setup.questions[1].label = "1 " }) fails e
      and e.message == "Question 1 is on this test twice."
    expect class.change_setup(id, setup => { setup.questions[1].id = 1 }) fails e
      and e.kind is :invalid
  })
}

test "a deadline can't be set in the past, but one that has passed doesn't stop other edits" {
  play(() => {
    class = Classroom()
    id = class.add_quiz()
    expect class.change_setup(id, setup => { setup.deadline = Clock.now() - 1h }) fails e
      and e.message == "That time has already passed."
    class.change_setup(id, setup => { setup.deadline = Clock.now() + 1h })
    wait(2h)
    class.change_setup(id, setup => { setup.title = "Parabolas" })
    expect class.tess.send(Server.exams.show(id)).setup.title == "Parabolas"
  })
}

test "a screen that's out of date can't reopen a closed test" {
  play(() => {
    class = Classroom()
    id = class.add_quiz()
    class.set_stage(id, :closed)
    expect class.tess.send(Server.exams.set_stage(id, Seen.of(Stage.draft), :open)) fails e
      and e.code == "changed_elsewhere"
  })
}

test "a class isn't deleted while it has tests" {
  play(() => {
    class = Classroom()
    id = class.add_quiz()
    expect class.tess.send(Server.classes.delete(class.id)) fails e
      and e.message == "This class has tests, so it can't be deleted."
    class.tess.send(Server.exams.delete(id))
    class.tess.send(Server.classes.delete(class.id))
  })
}

import tasks
import server/scenarios { wait }
import ./classroom { Classroom, sending }
import ./exams
import ./main { play }

with scenarios

test "a correction needs a finished paper that's been handed back, and lost points" {
  play(() => {
    class = Classroom()
    id = class.add_quiz()
    class.enter(id, class.ann_id, [5, 7, 5])
    expect class.ann.send(sending(id, 2)) fails e and e.kind is :not_found
    class.set_stage(id, :open)
    expect class.ann.send(sending(id, 2)) fails e
      and e.message == "Your teacher hasn't finished entering your points."
    class.mend_anns(id, 4, none, 6)
    expect class.ann.send(sending(id, 1)) fails e
      and e.message == "You didn't lose any points on that question."
    expect class.ann.send(sending(id, 9)) fails e and e.message.contains("no longer on this test")
    class.ann.send(sending(id, 2))
  })
}

test "of three copies that are sent at once, one is saved" {
  play(() => {
    simulate(only: [], () => {
      class = Classroom()
      id = class.hand_back_quiz()
      replies = tasks.map_index(3, _ => class.ann.post_call(sending(id, 2)))
      expect replies.count(reply => reply.status() == 200) == 1
      expect replies.count(reply => reply.contains("already sent")) == 2
    })
  })
}

test "no correction is begun after the deadline, or while the test is closed" {
  play(() => {
    class = Classroom()
    id = class.hand_back_quiz()
    class.change_setup(id, setup => { setup.deadline = Clock.now() + 1h })
    class.set_stage(id, :closed)
    expect class.ann.send(sending(id, 2)) fails e and e.message.contains("has closed corrections")
    class.set_stage(id, :open)
    wait(59m)
    class.ann.send(sending(id, 2))
    wait(2m)
    expect class.ann.send(sending(id, 3)) fails e
      and e.message == "The deadline for new corrections has passed."
  })
}

test "once a student has sent a correction, the teacher can't take the offer back" {
  play(() => {
    class = Classroom()
    id = class.hand_back_quiz()
    class.ann.send(sending(id, 2))
    expect class.change_setup(id, it => { it.terms.share = 49 }) fails e
      and e.message.contains("can only go up")
    expect class.change_setup(id, it => { it.terms.ceiling = 84 }) fails e
      and e.message.contains("can only go up")
    expect class.change_setup(id, it => { it.questions.truncate(3) }) fails e
      and e.message.contains("are fixed")
    expect class.set_stage(id, :draft) fails e and e.message.contains("can't be hidden")
    expect class.tess.send(Server.exams.delete(id)) fails e
      and e.message.contains("can't be deleted")
    expect class.mend_anns(id, 1, 5, none) fails e and e.message.contains("can't be left blank")
    class.change_setup(id, it => { it.terms.ceiling = 90 })
  })
}

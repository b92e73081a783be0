// What the server takes and refuses. Tests that go through the page are in sheet.tests.
import server/scenarios
import ./classroom { Classroom }
import ./main { play }
import ./people { invited }

with scenarios

test "too many points are refused, along with the rest of what was sent" {
  play(() => {
    class = Classroom()
    id = class.add_quiz()
    expect class.enter(id, class.ann_id, [5, 10.5]) fails e
      and e.message == "ann can't have 10.5 on question 2, which is worth 10."
    expect class.saved_points(id)[0] == "|||"
  })
}

test "points need a student in the class, and a question on the test" {
  play(() => {
    class = Classroom()
    id = class.add_quiz()
    expect class.enter(id, invited("cy").1, [5]) fails e
      and e.message == "That student isn't in this class."
    expect class.mend_anns(id, 9, none, 1) fails e
      and e.message == "That question is no longer on this test."
  })
}

test "a sheet that's out of date doesn't overwrite newer points" {
  play(() => {
    class = Classroom()
    id = class.add_quiz()
    class.enter(id, class.ann_id, [3])
    expect class.mend_anns(id, 1, none, 4) fails e and e.message.contains("changed since you saw")
    class.mend_anns(id, 1, 3, 4)
    expect class.saved_points(id)[0] == "4|||"
  })
}

test "points follow their question when the test is edited, and have to fit it" {
  play(() => {
    class = Classroom()
    id = class.add_quiz()
    class.enter(id, class.ann_id, [1, 2, 3, 4])
    class.enter(id, class.bo_id, [5, 9])
    class.change_setup(id, setup => { _ = setup.questions.remove(0) })
    expect class.saved_points(id)[0] == "2|3|4"

    expect class.change_setup(id, setup => { setup.questions[0].worth = 8 }) fails e
      and e.message == "bo has more than 8 on question 2. Lower that first."
    class.tess.send(Server.roster.remove(class.id, class.bo_id))
    class.change_setup(id, setup => { setup.questions[0].worth = 8 })
  })
}

import server/scenarios
import ./classroom { Classroom, sending }
import ./main { play }

with scenarios

fn preview(class: Classroom, exam_id: Str, text: Str) -> PointsPreview {
  class.tess.send(Server.points_preview.show(exam_id, text))
}

fn problems_in(class: Classroom, exam_id: Str, text: Str) -> List<Text> {
  found = preview(class, exam_id, text)
  expect (found.plan is none) != found.review.problems.is_empty()
  found.review.problems.map(it => "{it.row}: {it.message}")
}

test "a heading that's missing, repeated or unclear is a problem" {
  play(() => {
    class = Classroom()
    id = class.add_quiz()
    class.change_setup(id, it => {
      (it.questions[2].label, it.questions[3].label) = ("3ab", "3AB")
    })

    for (headings, problem) in [
      ("Email,1,Q1", "1: More than one column is for question 1."),
      ("Name,1,2", "1: No column is headed Email."),
      ("Email,Total,5", "1: No column is headed by a question's number, such as 1."),
      ("Email,1,3Ab", "1: “3Ab” could be more than one question."),
    ] {
      expect problems_in(class, id, "{headings}\nann@example.com,1,1") == [problem]
    }
  })
}

test "points are a problem just when the sheet would refuse them, unless their row is left out" {
  play(() => {
    class = Classroom()
    id = class.add_quiz()
    for cell in ["0", " 5 ", "4.99", ""] {
      expect problems_in(class, id, "Email\t1\nann@example.com\t{cell}").is_empty()
    }

    for cell in ["5.01", "-1", "1.125", "abs", "1,5", "50%", "99999999999999999999"] {
      expect problems_in(class, id, "Email\t1\nann@example.com\t{cell}\nzed@example.com\t{cell}")
        == ["2: Question 1 takes 0 to 5 points, with up to two decimal places, and not “{cell}”."]
    }

    expect problems_in(class, id, "Email,1,2\n,6,11").size == 3
  })
}

test "a blank leaves what's saved, and a zero doesn't" {
  play(() => {
    class = Classroom()
    id = class.hand_back_quiz()
    class.ann.send(sending(id, 4))
    text = "4,Email,2\n ,ann@example.com,0\n,bo@example.com"
    found = preview(class, id, text)
    expect (found.new, found.changed, found.unchanged) == (0, 1, 0) and found.without_row.is_empty()
    expect class.originals(id) == ["ann 23", "bo 36"]
    class.import_points(id, text)
    expect class.originals(id) == ["ann 16", "bo 36"]
  })
}

test "a score that wouldn't move, or wouldn't exist yet, isn't said to" {
  play(() => {
    class = Classroom()
    id = class.hand_back_quiz()
    _ = class.list("Cy", "cy")
    found =
      preview(class, id, "Email,2,3\nann@example.com,5,7\nbo@example.com,10,6\ncy@example.com,1,1")
    expect (found.new, found.changed, found.unchanged) == (2, 2, 2)
    expect found.effects.map(it => it.student.id) == [class.ann_id]
    expect found.effects[0].before == 23 and found.effects[0].after == 23
  })
}

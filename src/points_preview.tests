import test_tabs { BrowserTab, css }
import server/scenarios { wait }
import ./account { joined }
import ./classroom { Classroom, sending }
import ./main { play }
import ./marks { Entry }
import ./open_sheet { OpenSheet }
import ./setup { Setup }
import ./spreadsheet { numbered }
import ./classes
import ./exams

with scenarios

fn preview(class: Classroom, exam_id: Str, text: Str) -> PointsPreview {
  class.tess.send(Server.points_preview.show(exam_id, text))
}

fn points_problems(class: Classroom, exam_id: Str, text: Str) -> List<Text> {
  found = preview(class, exam_id, text)
  expect (found.plan is none) != found.review.problems.is_empty()
  numbered(found.review.problems)
}

test "a heading that's missing, repeated or unclear is a problem" {
  play(() => {
    class = Classroom()
    id = class.add_quiz()
    class.change_setup(id, it => {
      (it.questions[2].label, it.questions[3].label) = ("3ab", "3AB")
    })

    for (headings, problem) in [
      ("Email,1,Q1", "1: More than one column is for question 1."),
      ("Name,1,2", "1: No column is headed Email."),
      ("Email,Total,5", "1: No column is headed by a question's number, such as 1."),
      ("Email,1,3Ab", "1: “3Ab” could be more than one question."),
    ] {
      expect points_problems(class, id, "{headings}\nann@example.com,1,1") == [problem]
    }
  })
}

test "points are a problem just when the sheet would refuse them, unless their row is left out" {
  play(() => {
    class = Classroom()
    id = class.add_quiz()
    for cell in ["0", " 5 ", "4.99", ""] {
      expect points_problems(class, id, "Email\t1\nann@example.com\t{cell}").is_empty()
    }

    for cell in ["5.01", "-1", "1.125", "abs", "1,5", "50%", "99999999999999999999"] {
      expect points_problems(
        class,
        id,
        "Email\t1\nann@example.com\t{cell}\nzed@example.com\t{cell}",
      ) == ["2: Question 1 takes 0 to 5 points, with up to two decimal places, and not “{cell}”."]
    }

    expect points_problems(class, id, "Email,1,2\n,6,11").size == 3
  })
}

test "a blank leaves what's saved, and a zero doesn't" {
  play(() => {
    class = Classroom()
    id = class.hand_back_quiz()
    class.ann.send(sending(id, 4))
    text = "4,Email,2\n ,ann@example.com,0\n,bo@example.com"
    found = preview(class, id, text)
    expect (found.new, found.changed, found.unchanged) == (0, 1, 0) and found.without_row.is_empty()
    expect class.originals(id) == ["ann 23", "bo 36"]
    class.import_points(id, text)
    expect class.originals(id) == ["ann 16", "bo 36"]
  })
}

test "a score that wouldn't move, or wouldn't exist yet, isn't said to" {
  play(() => {
    class = Classroom()
    id = class.hand_back_quiz()
    _ = class.list("Cy", "cy")
    found =
      preview(class, id, "Email,2,3\nann@example.com,5,7\nbo@example.com,10,6\ncy@example.com,1,1")
    expect (found.new, found.changed, found.unchanged) == (2, 2, 2)
    expect found.effects.map(it => it.student.id) == [class.ann_id]
    expect found.effects[0].before == 23 and found.effects[0].after == 23
  })
}

fn with_comments(anns: Str, bos: Str, cys: Str, separator: Str = "\t") -> Text {
  """
    Email|Comment|1|2|3|4
    ann@example.com|{anns}|5|7|5|6
    bo@example.com|{bos}|5|10|6|15
    cy@example.com|{cys}|1|2|3|4
    """.replace("|", separator)
}

test "a cell with a line break and the separator is a problem, in the row where it begins" {
  play(() => {
    class = Classroom.of_three()
    id = class.add_quiz()
    for (text, row) in [
      (with_comments("late", `"`, `"`), 3),
      (with_comments("late", `"`, `"`, ","), 3),
      (with_comments("late", `"good`, `drew 5"`), 3),
      (with_comments("\"late,\nagain\"", "", "", ","), 2),
    ] {
      found = preview(class, id, text)
      expect found.review.problems.map(it => it.row) == [row] and found.plan is none

      // Nor does the preview show a guess at whose points are whose.
      expect found.effects.all(it => it.student.id != class.bo_id or it.after == 36)
    }
  })
}

test "ditto marks as Excel saves them are read, and so is a comment of two lines" {
  text = each(with_comments("late", `""""`, `""""`, ","), with_comments("\"late\nagain\"", "", ""))
  play(() => {
    class = Classroom.of_three()
    id = class.add_quiz()
    class.import_points(id, text)
    expect class.originals(id) == ["ann 23", "bo 36", "cy 10"]
  })
}

test "two ditto marks in one row don't move its points to other questions" {
  play(() => {
    class = Classroom()
    text = "Email\tSection\tComment\t1\t2\nann@example.com\t\"\t\"\t4\t5"
    found = preview(class, class.add_quiz(), text)
    expect found.review.problems.map(it => it.row) == [2] and found.plan is none
  })
}

// ## Through the page

const gradebook = """
  Email\tQ4\tq3\t2\t1\tTotal
  cy@example.com\t6\t5\t7\t5\t23
  bo@example.com\t15\t6\t10\t5\t36
  zed@example.com\t1\t1\t1\t1\t4
  ann@example.com\t9.5\t8\t8\t4\t29.5
  """

fn quiz_with_two_listed(class: Classroom) -> Text {
  _ = (class.list("Diaz, Cy", "cy"), class.list("Di", "di"))
  class.add_quiz()
}

fn open_preview(class: Classroom, exam_id: Str, text: Str) -> BrowserTab {
  tab = class.tess.open_tab("/tests/{exam_id}")
  tab.click("Import points")
  tab.type("Cells from a spreadsheet", text)
  tab.click("Preview")
  tab
}

test "a teacher imports her gradebook, whose rows and columns are in another order" with test_tabs {
  set_time_limit(2m)
  play(() => {
    class = Classroom()
    id = quiz_with_two_listed(class)
    tab = open_preview(class, id, gradebook)
    expect tab.texts(css(".stats dd")) == ["12", "0", "0"]
    expect tab.texts(css(".left-out li"))
      == ["Columns: Total", "Row 4, zed@example.com: That address isn't on the roster."]
    expect tab.texts(css(".without-row")) == ["No row for: Di (di@example.com)"]
    expect tab.texts(css("tbody td:nth-child(3)"))
      == ["No score → 29.5", "No score → 36", "No score → 23"]

    tab.click("Confirm import")
    expect OpenSheet { class, exam_id: id, tab }.row(0)[1..] == ["4", "8", "8", "9.5", "29.5"]
    tab.click("Results")
    expect tab.texts(css(".stats dd"))[0] == "73.8%"
    expect tab.texts(css("tbody td:nth-child(6)"))[1] == "Nothing to gain"
    tab.click("Download CSV")
    expect tab.downloads()[0].text().replace("\"", "").lines()[1..] == [
      "ann,ann@example.com,29.5,0,29.5,40",
      "bo,bo@example.com,36,0,36,40",
      "Di,di@example.com,,,,",
      "Diaz, Cy,cy@example.com,23,0,23,40",
    ]

    expect open_preview(class, id, gradebook).texts(css(".stats dd")) == ["0", "0", "12"]
    expect class.change_setup(id, setup => { setup.questions[1].worth = 6 }) fails e
      and e.message.contains("has more than 6 on question 2")
  })
}

test "an import moves a recovered score as it said it would, unless the cell has changed since"
    with test_tabs {
  set_time_limit(2m)
  is_changed = each(false, true)
  play(() => {
    (class, cy) = (Classroom(), joined("cy"))
    id = quiz_with_two_listed(class)
    class.import_points(id, gradebook)
    class.set_stage(id, :open)
    cy.send(Server.roster.join(class.code()))
    cy.send(sending(id, 4))
    class.decide(:accepted)

    tab = open_preview(class, id, "Email,1,4\ncy@example.com,,10")
    expect tab.texts(css(".stats dd")) == ["0", "1", "0"]
    expect tab.texts(css("tbody td"))
      == ["Diaz, Cy cy@example.com", "Question 4: 6 → 10", "27 → 29"]
    if is_changed {
      entry = Entry {
        student_id: class.student("cy@example.com").id,
        question_id: 4,
        was: 6,
        now: 7,
      }

      class.tess.send(Server.marks.enter(id, [entry]))
      wait(10s)
    }

    tab.click("Confirm import")
    paper = cy.send(Server.papers.mine(id))
    expect paper.questions[0].answer.mark == 5 and paper.questions[3].answer.progress is :accepted
    if is_changed {
      expect tab.has_text(
        css("body"),
        "Diaz, Cy's points for question 4 have changed since the preview",
      )
      expect paper.questions[3].answer.mark == 7
      tab.click("Preview")
      expect tab.is_visible("Question 4: 7 → 10")
    } else {
      expect paper.score?.original == 27 and paper.score?.recovered == 29
    }
  })
}

test "a preview can only be confirmed while the text is as it was previewed" with test_tabs {
  play(() => {
    class = Classroom.of_three()
    id = class.add_quiz()
    tab = open_preview(class, id, "Email,1\nann@example.com,4")
    for (points, is_offered) in [(3, false), (4, true), (3, false)] {
      tab.type("Cells from a spreadsheet", "Email,1\nann@example.com,{points}")
      expect tab.is_visible("Confirm import") == is_offered
    }

    tab.click("Preview")
    tab.click("Confirm import")
    expect class.saved_points(id) == ["3|||", "|||", "|||"]
  })
}

test "every problem is shown at once, and nothing is saved or kept on the device" with test_tabs {
  play(() => {
    class = Classroom()
    id = quiz_with_two_listed(class)
    class.import_points(id, gradebook)
    tab = open_preview(
      class,
      id,
      "Email,1,2\nann@example.com,6,8\nbo@example.com,abs,9\ncy@example.com,4,7.125\nANN@example.com,4,8",
    )

    expect tab.texts(css(".problems li")) == [
      "Row 2: Question 1 takes 0 to 5 points, with up to two decimal places, and not “6”.",
      "Row 3: Question 1 takes 0 to 5 points, with up to two decimal places, and not “abs”.",
      "Row 4: Question 2 takes 0 to 10 points, with up to two decimal places, and not “7.125”.",
      "Row 5: ANN@example.com is in row 2 too.",
    ]

    expect tab.is_disabled("Confirm import") and class.originals(id)[1] == "bo 36"
    tab.reload()
    expect tab.value("Cells from a spreadsheet") == "" and not tab.screen().contains("7.125")
  })
}

test "an import with ditto marks can't be confirmed" with test_tabs {
  play(() => {
    class = Classroom.of_three()
    id = class.add_quiz()
    tab = open_preview(class, id, with_comments("late", `"`, `"`))
    expect tab.texts(css(".problems li")) == [
      "Row 3: The cell “5 10 6 15 cy@example.com” has a line break and a tab, so it may be several rows run together. Look for quotation marks, such as ditto marks.",
    ]

    expect tab.is_disabled("Confirm import") and class.originals(id) == ["ann -", "bo -", "cy -"]
  })
}

test "a list of 200 and all their points on 100 questions go through the page" with test_tabs {
  set_time_limit(3m)
  play(() => {
    class = Classroom()
    big = Classroom { ..class, id: class.tess.send(Server.classes.start("Biology")) }
    list = List.filled_by(201, at => "S{at.zero_pad(3)}\ts{at}@example.com\n")
    tab = class.tess.open_tab("/classes/{big.id}/import")
    for size in [201, 200] {
      tab.type("Cells from a spreadsheet", "")
      tab.paste("Cells from a spreadsheet", "Name\tEmail\n{list[..size].join("")}")
      tab.click("Preview")
      expect tab.is_disabled("Confirm import") == (size == 201)
    }

    tab.click("Confirm import")
    expect tab.is_visible("200 students")

    questions = List.filled_by(100, at => Question { id: at + 1, label: "{at + 1}", worth: 200 })
    id = class.tess.send(Server.exams.add(big.id, Setup { title: "Final", questions }))
    headings = questions.map(it => "Q{it.label}").join(",")
    rows = List.filled_by(200, at => "s{at}@example.com{",{at}".repeat(100)}\n")

    // Dropping each first 1 leaves one row blank, and changes the rows from 10 to 19 and from 100
    // on.
    big.import_points(id, "Email,{headings}\n{rows.join("").replace(",1", ",")}")
    tab.visit("/tests/{id}/import")
    tab.paste("Cells from a spreadsheet", "Email,{headings}\n{rows.join("")}")
    tab.click("Preview")
    expect tab.texts(css(".stats dd")) == ["100", "11,000", "8,900"]
    tab.click("Confirm import")
    expect tab.is_visible("200 of 200 entered · Saved")
    expect big.originals(id) == List.filled_by(200, at => "S{at.zero_pad(3)}* {at * 100}")
  })
}

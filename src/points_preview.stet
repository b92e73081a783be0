// What importing a test's points would do.
import server/backend { User }
import ../share/pasted_cells { quoted }
import ../share/points { Mark, Points, read_mark, whole }
import ./access
import ./headings { questions_headed }
import ./papers
import ./points_import { Plan, PlannedCell, PlannedColumn, PlannedRow }
import ./roles { Actor }
import ./roster { Student }
import ./setup { Label, Question }
import ./spreadsheet { Findings, Row, Spreadsheet }
import ./state { Exam, State }

pub data ChangedCell { number: Label, was: Mark, now: Mark }

// `before` and `after` are recovered scores, which a paper only has once it's all entered.
pub data Effect { student: Student, changed: List<ChangedCell>, before: Points?, after: Points? }

// `effects` has the students with a changed cell or a score that would move. `plan` is none while
// there's a problem.
pub data PointsPreview {
  new: Int,
  changed: Int,
  unchanged: Int,
  effects: List<Effect>,
  without_row: List<Student>,
  review: Findings,
  plan: Plan?,
}

export query show(user: User, db: State, exam_id: Text, text: Text) -> PointsPreview {
  claim succeeds == db.teaches_exam(Actor(user), exam_id)

  exam = access.taught_exam(db, user, exam_id)
  var sheet = Spreadsheet.read(text)
  columns = question_columns(edit sheet, exam.setup.questions)
  var rows = Map<Text, PlannedRow>()  // by student id
  for row in copy sheet.rows {
    address = row.address else {
      _ = points_in(edit sheet, row, columns)  // so that all its problems show at once
      continue
    }

    student_id = db.student_with_address(exam.class_id, address) else {
      sheet.leave_out(row.number, address, "That address isn't on the roster.")
      continue
    }

    given = points_in(edit sheet, row, columns)
    cells = List.filled_by(columns.size, at => given[at].map(now => PlannedCell {
      was: db.mark(user, (exam_id, student_id, columns[at].question.id)),
      now,
    }))

    rows[student_id] = PlannedRow { address, cells }
  }

  plan = Plan {
    columns: columns.map(it => PlannedColumn {
      question_id: it.question.id,
      number: it.question.label,
    }),
    rows: rows.values().filter(row => row.cells.any(cell => cell is not none)),
  }

  filled = plan.rows.flat_map(row => row.cells.filter_map(cell => cell))
  students = roster.students(db, user, exam.class_id)
  effects = students.filter_map(student => {
    some(effect(db, user, exam_id, exam, student, plan.columns, try rows.get(student.id)))
  })

  PointsPreview {
    new: filled.count(cell => cell.was is none),
    changed: effects.sum(it => it.changed.size),
    unchanged: filled.count(cell => cell.was == cell.now),
    effects: effects.filter(it => not it.changed.is_empty() or it.before != it.after),
    without_row: students.filter(student => not rows.has(student.id)),
    review: sheet.findings(
      heading => not questions_headed(exam.setup.questions, heading).is_empty()
    ),
    plan: if sheet.problems.is_empty() { plan } else { none },
  }
}

data Column { at: Int, question: Question }

fn question_columns(edit sheet: Spreadsheet, questions: [Question]) -> List<Column> {
  var columns = List<Column>()
  Row { number: heading_row, cells, .. } = copy sheet.headings
  for at, heading in cells {
    if at == sheet.email_column { continue }
    found = questions_headed(questions, heading)
    question = found.first() else continue
    if found.size > 1 {
      sheet.add_problem(heading_row, "{quoted(heading)} could be more than one question.")
    } else if columns.any(it => it.question.id == question.id) {
      sheet.add_problem(heading_row, "More than one column is for question {question.label}.")
    }

    columns.push(Column { at, question })
  }

  if columns.is_empty() {
    sheet.add_problem(
      heading_row,
      "No column is headed by a question's number, such as {questions[0].label}.",
    )
  }

  columns
}

// Returns none for a blank cell, and for one that it adds a problem for.
fn points_in(edit sheet: Spreadsheet, row: Row, columns: [Column]) -> List<Mark?> {
  var given = List<Mark?>()
  for column in columns {
    (cell, question) = (row.cell(column.at), column.question)
    mark = read_mark(cell)
    fits = mark is some(it) and it <= whole(question.worth)
    if not fits and not cell.is_empty() {
      sheet.add_problem(
        row.number,
        "Question {question.label} takes 0 to {question.worth} points, with up to two decimal places, and not {quoted(cell)}.",
      )
    }

    given.push(if fits { mark } else { none })
  }

  given
}

// The score afterwards comes from a copy of the store, so it's worked out just as a paper's is.
fn effect(
  db: State,
  user: User,
  exam_id: Str,
  exam: Exam,
  student: Student,
  columns: [PlannedColumn],
  row: PlannedRow,
) -> Effect {
  proved require db.exams.get(exam_id) == exam
  claim if db.teaches_exam(Actor(user), exam_id) {
    result.before == papers.saved_score(db, exam_id, student.id)?.recovered
  }

  var imported = copy db, changed = List<ChangedCell>()
  for at, column in columns {
    cell = row.cells[at] else continue

    // allow(lost-edit): a preview saves nothing
    imported.set_mark((exam_id, student.id, column.question_id), cell.now)
    if cell.was is some(was) and was != cell.now {
      changed.push(ChangedCell { number: column.number, was, now: cell.now })
    }
  }

  Effect {
    student,
    changed,
    before: papers.score(db, user, exam_id, exam, student.id)?.recovered,
    after: papers.score(imported, user, exam_id, exam, student.id)?.recovered,
  }
}

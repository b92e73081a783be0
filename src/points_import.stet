// Saving a test's points by address. points_preview.stet makes the plan that the teacher confirms.
import calls
import server/backend { User }
import ../share/points { Mark }
import ./access
import ./marks { Entry }
import ./setup { Label }
import ./state { Exam, State }

// `was` is what was saved at the preview.
pub data PlannedCell { was: Mark?, now: Mark }

// `cells` is in the order of the plan's columns, and has none for a blank.
pub data PlannedRow { address: Text, cells: List<PlannedCell?> }
pub data PlannedColumn { question_id: Int, number: Label }

// It goes by address, so it still holds if a listed student joins after the preview.
pub data Plan { columns: List<PlannedColumn>, rows: List<PlannedRow> }
  where rows.all(row => row.cells.size == columns.size)

export mutation save(user: User, edit db: State, exam_id: Text, plan: Plan) {
  exam = access.taught_exam(db, user, exam_id)
  var entries = List<Entry>()
  for row in plan.rows {
    student_id = db.student_with_address(exam.class_id, row.address)
      else fail out_of_date("{row.address} has left the roster")
    for at, column in plan.columns {
      cell = row.cells[at] else continue
      PlannedColumn { question_id, number } = column
      if exam.setup.question(question_id)?.label != number {
        fail out_of_date("Question {number} has been removed or renumbered")
      }

      if db.mark(user, (exam_id, student_id, question_id)) != cell.was {
        name = db.name_in_class(exam.class_id, student_id)
        fail out_of_date("{name}'s points for question {number} have changed")
      }

      entries.push(Entry { student_id, question_id, was: cell.was, now: cell.now })
    }
  }

  marks.enter(user, edit db, exam_id, entries)
}

fn out_of_date(what: Str) -> calls.CallError {
  calls.invalid("{what} since the preview, so nothing was saved. Preview it again.")
}

// Saving a test's points by address. points_preview.stet makes the plan that the teacher confirms.
import calls
import server/backend { User }
import ../share/points { Mark }
import ./access
import ./marks { Entry }
import ./roles { Actor }
import ./setup { Label }
import ./state { AnswerKey, Exam, State }

// `was` is what was saved at the preview.
pub data PlannedCell { was: Mark?, now: Mark }

// `cells` is in the order of the plan's columns, and has none for a blank.
pub data PlannedRow { address: Text, cells: List<PlannedCell?> }
pub data PlannedColumn { question_id: Int, number: Label }

// It goes by address, so it still holds if a listed student joins after the preview.
pub data Plan { columns: List<PlannedColumn>, rows: List<PlannedRow> }
  where rows.all(row => row.cells.size == columns.size)

// Whether this cell of the sheet is in the row with that address, under that question's number.
spec fn is_cell_for(db: State, key: AnswerKey, row: PlannedRow, column: PlannedColumn) -> Bool {
  db.seat_for(key.0, key.1) is some(seat)
    and seat.has_address(row.address)
    and key.2 == column.question_id
    and db.exams.row(key.0)?.setup.question(key.2)?.label == column.number
}

// Whether the plan has these points for this cell, over those that are saved there.
spec fn Plan.puts(self, db: State, key: AnswerKey, now: Mark?) -> Bool {
  any row in @rows {
    any at, column in @columns {
      is_cell_for(db, key, row, column)
        and row.cells[at] is some(cell)
        and cell.was == db.saved_mark(key)
        and cell.now == now
    }
  }
}

spec fn PlannedRow.fills(self, db: State, key: AnswerKey, columns: [PlannedColumn]) -> Bool {
  any at, column in columns {
    is_cell_for(db, key, self, column) and @cells.get(at) is some(some(_))
  }
}

spec fn Plan.fills(self, db: State, key: AnswerKey) -> Bool {
  any row in @rows { row.fills(db, key, @columns) }
}

spec fn has_entry(entries: [Entry], key: AnswerKey) -> Bool {
  any it in entries { it.student_id == key.1 and it.question_id == key.2 }
}

export mutation save(user: User, edit db: State, exam_id: Text, plan: Plan) {
  // Points go only to the row with their address and the question with their number, and only over
  // what the preview showed there.
  claim if succeeds {
    every key: AnswerKey {
      db.saved_mark(key) == (old db).saved_mark(key)
        or (key.0 == exam_id and plan.puts(old db, key, db.saved_mark(key)))
    }
  }

  // It's all saved, and none of its cells had changed since the preview.
  claim if succeeds {
    every key: AnswerKey {
      if key.0 == exam_id and plan.fills(old db, key) { plan.puts(old db, key, db.saved_mark(key)) }
    }
  }

  claim every key: AnswerKey { db.saved_correction(key) == (old db).saved_correction(key) }

  exam = access.taught_exam(db, user, exam_id)
  entries = entries_in(plan, db, user, exam_id, exam)
  marks.enter(user, edit db, exam_id, entries)
}

fn entries_in(plan: Plan, db: State, user: User, exam_id: Str, exam: Exam) -> List<Entry> {
  proved require db.teaches_exam(Actor(user), exam_id) and db.exams.get(exam_id) == exam
  claim if succeeds {
    every it in result {
      plan.puts(db, (exam_id, it.student_id, it.question_id), it.now)
    }
  }

  claim if succeeds {
    every key: AnswerKey {
      if key.0 == exam_id and plan.fills(db, key) { has_entry(result, key) }
    }
  }

  var entries = List<Entry>()
  for done, row in plan.rows {
    invariant every key: AnswerKey {
      if key.0 == exam_id and plan.rows[..done].any(it => it.fills(db, key, plan.columns)) {
        has_entry(entries, key)
      }
    }

    invariant every it in entries {
      plan.puts(db, (exam_id, it.student_id, it.question_id), it.now)
    }

    student_id = db.student_with_address(exam.class_id, row.address)
      else fail out_of_date("{row.address} has left the roster")
    spec so_far = entries
    for at, column in plan.columns {
      invariant every key: AnswerKey {
        if has_entry(so_far, key) { has_entry(entries, key) }
      }

      invariant every earlier in 0..at {
        row.cells[earlier] is none
          or has_entry(entries, (exam_id, student_id, plan.columns[earlier].question_id))
      }

      invariant every it in entries {
        plan.puts(db, (exam_id, it.student_id, it.question_id), it.now)
      }

      cell = row.cells[at] else continue
      PlannedColumn { question_id, number } = column
      if exam.setup.question(question_id)?.label != number {
        fail out_of_date("Question {number} has been removed or renumbered")
      }

      if db.mark(user, (exam_id, student_id, question_id)) != cell.was {
        name = db.name_in_class(exam.class_id, student_id)
        fail out_of_date("{name}'s points for question {number} have changed")
      }

      entries.push(Entry { student_id, question_id, was: cell.was, now: cell.now })
    }
  }

  entries
}

fn out_of_date(what: Str) -> calls.CallError {
  calls.invalid("{what} since the preview, so nothing was saved. Preview it again.")
}

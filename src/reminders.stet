// Reminding the students who still have points to earn back.
import calls
import server/backend { Now, User }
import server/members { Members }
import ../share/scoring { Score }
import ./access
import ./results
import ./roster { Student }
import ./state { State, database }

data Recipient { student: Student, score: Score }

// Those in the test's results who would be reminded now, in the same order.
fn recipients(
  db: State,
  accounts: Members,
  user: User,
  now: Moment,
  exam_id: Str,
) -> List<Recipient> {
  exam = access.taught_exam(db, user, exam_id)
  if exam.stage is not :open {
    fail calls.invalid("Students can only be reminded while a test is handed back and not closed.")
  }

  results.by_student(user, db, exam_id).filter_map(row => {
    score = try row.score
    if score.outlook(exam.timing(now)) is not :can_gain { return none }
    if not access.may_be_mailed(db, accounts, exam_id, row.student.id) { return none }
    Recipient { student: row.student, score }
  })
}

export query preview(user: User, now: Now, exam_id: Text) -> List<Student> {
  preview_in(database.state(), database.members(), user, now, exam_id)
}

pub fn preview_in(
  db: State,
  accounts: Members,
  user: User,
  now: Moment,
  exam_id: Str,
) -> List<Student> {
  recipients(db, accounts, user, now, exam_id).map(it => it.student)
}

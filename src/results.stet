// How a whole class did on a test, for its teacher.
import server/backend { User }
import ../share/scoring { Score }
import ./access
import ./papers
import ./roster { Student }
import ./state { State }

// `missed` is how many questions they lost points on.
pub data StudentResult {
  student: Student,
  score: Score? = none,
  missed: Int = 0,
  accepted: Int = 0,
  waiting: Int = 0,
}

export query by_student(user: User, db: State, exam_id: Text) -> List<StudentResult> {
  exam = access.taught_exam(db, user, exam_id)
  roster.students(db, user, exam.class_id).map(student => {
    answers = papers.answers(db, user, exam_id, exam, student.id)
      else return StudentResult { student }
    missed = answers.filter(answer => answer.lost() > 0)
    StudentResult {
      student,
      score: Score(exam.setup.terms, answers),
      missed: missed.size,
      accepted: missed.count(answer => answer.progress is :accepted),
      waiting: answers.count(answer => answer.progress is :waiting),
    }
  })
}

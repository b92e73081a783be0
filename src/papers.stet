// One student's test, with its marks, its corrections and its score.
import server/backend { User }
import ../share/scoring { Answer, Score }
import ./access
import ./state { Exam, State }

// Returns one for each question, or none unless they all have marks.
pub fn answers(db: State, user: User, exam_id: Str, exam: Exam, student_id: Str) -> List<Answer>? {
  var found = List<Answer>()
  for question in exam.setup.questions {
    key: state.AnswerKey = (exam_id, student_id, question.id)
    mark = try access.mark(db, user, key)
    progress = access.correction(db, user, key)?.progress() else :not_started
    found.push(Answer { worth: question.worth, mark, progress })
  }

  found
}

pub fn score(db: State, user: User, exam_id: Str, exam: Exam, student_id: Str) -> Score? {
  Score(exam.setup.terms, try answers(db, user, exam_id, exam, student_id))
}

// One student's test, with its marks, its corrections and its score.
import server/backend { Now, User }
import ../share/points { ExactPoints, percent_of }
import ../share/scoring { Answer, Score, Terms }
import ./access
import ./account
import ../share/correction { Correction }
import ./corrections
import ./roster
import ./setup { Question, Setup }
import ./state { Exam, State }

pub type Timing = state.Timing

pub data PaperQuestion {
  question: Question,
  answer: Answer,
  credit: ExactPoints,  // what its correction earns, before the ceiling and rounding
  correction: Correction?,
  may_send: Bool,
}

// It has no score and no questions until all of its marks have been entered, since a student
// who was away may still have to sit the test.
pub data Paper {
  exam_id: Text,
  class_name: Text,
  student_id: Text,
  student_name: Text,
  title: Text,
  terms: Terms,
  deadline: Moment?,
  timing: Timing,
  score: Score?,
  questions: List<PaperQuestion>,
}

export query mine(user: User, db: State, now: Now, exam_id: Text) -> Paper {
  paper(db, user, now, exam_id, access.taken_exam(db, user, exam_id), user.id)
}

export query of_student(user: User, db: State, now: Now, exam_id: Text, student_id: Text) -> Paper {
  exam = access.taught_exam(db, user, exam_id)
  roster.check_in_class(db, exam.class_id, student_id)
  paper(db, user, now, exam_id, exam, student_id)
}

pub fn paper(
  db: State,
  user: User,
  now: Moment,
  exam_id: Str,
  exam: Exam,
  student_id: Str,
) -> Paper {
  proved require db.exams.get(exam_id) == exam

  (setup, timing) = (exam.setup, exam.timing(now))
  marked = answers(db, user, exam_id, exam, student_id)
  var questions = List<PaperQuestion>()
  for index, answer in marked else [] {
    question = setup.questions[index]
    questions.push(PaperQuestion {
      question,
      answer,
      credit: percent_of(answer.lost(), setup.terms.share),
      correction: db.correction(user, (exam_id, student_id, question.id)),
      may_send: student_id == user.id
        and corrections.refusal(answer.progress, answer.lost() > 0, timing) is none,
    })
  }

  Paper {
    exam_id,
    class_name: db.class_name(exam),
    student_id,
    student_name: account.name_of(db, student_id),
    title: setup.title,
    terms: setup.terms,
    deadline: setup.deadline,
    timing,
    score: marked.map(all => Score(setup.terms, all)),
    questions,
  }
}

// Returns one for each question, or none unless they all have marks.
pub fn answers(db: State, user: User, exam_id: Str, exam: Exam, student_id: Str) -> List<Answer>? {
  proved require db.exams.get(exam_id) == exam
  claim (result is not none)
    == (db.may_see_work(user, exam_id, student_id) and db.has_every_mark(exam_id, student_id))

  var found = List<Answer>()
  for at, question in exam.setup.questions {
    invariant at == 0 or db.may_see_work(user, exam_id, student_id)

    key: state.AnswerKey = (exam_id, student_id, question.id)
    mark = try db.mark(user, key)
    progress = db.correction(user, key)?.progress() else :not_started
    found.push(Answer { worth: question.worth, mark, progress })
  }

  found
}

pub fn score(db: State, user: User, exam_id: Str, exam: Exam, student_id: Str) -> Score? {
  proved require db.exams.get(exam_id) == exam

  Score(exam.setup.terms, try answers(db, user, exam_id, exam, student_id))
}

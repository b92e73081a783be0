// One student's test, with its marks, its corrections and its score.
import server/backend { Now, User }
import ../share/points { ExactPoints, percent_of }
import ../share/scoring { Answer, Score, Terms, Timing }
import ./access
import ../share/correction { Correction }
import ./corrections
import ./roles { Actor }
import ./roster
import ./setup { Question, Setup }
import ./state { AnswerKey, Exam, State }

pub data PaperQuestion {
  question: Question,
  answer: Answer,
  credit: ExactPoints,  // what its correction earns, before the ceiling and rounding
  correction: Correction?,
  may_send: Bool,
}

// It has no score and no questions until all of its marks have been entered, since a student
// who was away may still have to sit the test.
pub data Paper {
  exam_id: Text,
  class_name: Text,
  student_id: Text,
  student_name: Text,
  title: Text,
  terms: Terms,
  deadline: Moment?,
  timing: Timing,
  score: Score?,
  questions: List<PaperQuestion>,
}

// ## What a paper should say
// These go straight to the saved rows, and don't depend on who is asking. Every screen's score is
// claimed to be this one, so a student and their teacher can't be shown different ones.

// The 0 only gives this a value for any rows at all. `answers` claims never to use it.
pub spec fn saved_answer(db: State, exam_id: Str, student_id: Str, question: Question) -> Answer {
  key: AnswerKey = (exam_id, student_id, question.id)
  Answer {
    worth: question.worth,
    mark: if db.saved_mark(key) is some(mark) and mark.units <= question.worth * 100 {
      mark
    } else {
      0
    },
    progress: db.saved_correction(key)?.progress() else :not_started,
  }
}

pub spec fn saved_answers(db: State, exam_id: Str, student_id: Str) -> [Answer] {
  exam = db.exams.get(exam_id) else return []
  exam.setup.questions.map(question => saved_answer(db, exam_id, student_id, question))
}

pub spec fn saved_score(db: State, exam_id: Str, student_id: Str) -> Score? {
  exam = try db.exams.get(exam_id)
  if not db.has_every_mark(exam_id, student_id) { return none }
  Score(exam.setup.terms, saved_answers(db, exam_id, student_id))
}

pub spec fn Paper.is_as_saved(self, db: State, exam_id: Str, student_id: Str) -> Bool {
  setup = db.exams.get(exam_id)?.setup else return false
  (@exam_id == exam_id and @student_id == student_id and @terms == setup.terms)
    and db.seat_for(exam_id, student_id)?.name == @student_name
    and @score == saved_score(db, exam_id, student_id)
    and @questions.size
      == (if db.has_every_mark(exam_id, student_id) { setup.questions.size } else { 0 })
    and every at, item in @questions {
      item.question == setup.questions[at] and item.is_as_saved(db, exam_id, student_id, @terms)
    }
}

spec fn PaperQuestion.is_as_saved(
  self,
  db: State,
  exam_id: Str,
  student_id: Str,
  terms: Terms,
) -> Bool {
  @answer == saved_answer(db, exam_id, student_id, @question)
    and @credit.units == (@answer.worth * 100 - @answer.mark.units) * terms.share
    and @correction == db.saved_correction((exam_id, student_id, @question.id))
}

// Accepting a correction earns the share of what was lost on its question, and no more. An
// invariant sees that the ids differ, and a rule that nothing follows an acceptance.
pub proof fn a_question_earns_once(
  before: State,
  after: State,
  key: AnswerKey,
  setup: Setup,
  at: Int,
) {
  require before.exams.get(key.0)?.setup == setup
    and setup.questions.all_distinct(question => question.id)
  require 0 <= at < setup.questions.size and setup.questions[at].id == key.2
  require after.only_changed_correction(before, key)
  require before.saved_correction(key)?.progress() == :waiting
  require after.saved_correction(key)?.progress() == :accepted

  spec answer = saved_answer(before, key.0, key.1, setup.questions[at])
  spec once_accepted =
    saved_answers(before, key.0, key.1).with_item_at(at, Answer { ..answer, progress: :accepted })
  claim saved_answers(after, key.0, key.1) == once_accepted
  claim if saved_score(before, key.0, key.1) is some(was)
      and saved_score(after, key.0, key.1) is some(now) {
    now.credit.units
      == was.credit.units + (answer.worth * 100 - answer.mark.units) * setup.terms.share
  }

  scoring.an_acceptance_earns_its_share(
    setup.terms,
    saved_answers(before, key.0, key.1),
    at,
    saved_answers(after, key.0, key.1),
  )
}

// ## Reading one

export query mine(user: User, db: State, now: Now, exam_id: Text) -> Paper {
  claim succeeds == db.has_been_handed_back(exam_id, user.id)
  claim if succeeds { result.is_as_saved(db, exam_id, user.id) }
  claim if succeeds { db.exams.get(exam_id)?.timing(now) == result.timing }

  paper(db, user, now, exam_id, access.taken_exam(db, user, exam_id), user.id)
}

export query of_student(user: User, db: State, now: Now, exam_id: Text, student_id: Text) -> Paper {
  claim succeeds == (db.teaches_exam(Actor(user), exam_id) and db.takes_exam(exam_id, student_id))
  claim if succeeds { result.is_as_saved(db, exam_id, student_id) }

  exam = access.taught_exam(db, user, exam_id)
  roster.check_in_class(db, exam.class_id, student_id)
  paper(db, user, now, exam_id, exam, student_id)
}

pub fn paper(
  db: State,
  user: User,
  now: Moment,
  exam_id: Str,
  exam: Exam,
  student_id: Str,
) -> Paper {
  proved require db.exams.get(exam_id) == exam
  proved require db.may_see_work(user, exam_id, student_id) and db.takes_exam(exam_id, student_id)
  claim result.is_as_saved(db, exam_id, student_id)
  claim result.title == exam.setup.title and result.deadline == exam.setup.deadline
  claim result.timing == exam.timing(now)
  claim db.classes.get(exam.class_id)?.name == result.class_name
  claim every item in result.questions {
    item.may_send == (student_id == user.id and may_correct(item.answer, exam.timing(now)))
  }

  (setup, timing) = (exam.setup, exam.timing(now))
  marked = answers(db, user, exam_id, exam, student_id)
  var questions = List<PaperQuestion>()
  for index, answer in marked else [] {
    invariant questions.size == index
    invariant every at, item in questions {
      item.question == setup.questions[at]
        and item.is_as_saved(db, exam_id, student_id, setup.terms)
    }

    question = setup.questions[index]
    questions.push(PaperQuestion {
      question,
      answer,
      credit: percent_of(answer.lost(), setup.terms.share),
      correction: db.correction(user, (exam_id, student_id, question.id)),
      may_send: student_id == user.id and may_correct(answer, timing),
    })
  }

  Paper {
    exam_id,
    class_name: db.class_name(exam),
    student_id,
    student_name: db.name_in_class(exam.class_id, student_id),
    title: setup.title,
    terms: setup.terms,
    deadline: setup.deadline,
    timing,
    score: marked.map(all => Score(setup.terms, all)),
    questions,
  }
}

fn may_correct(answer: Answer, timing: Timing) -> Bool {
  corrections.refusal(answer.progress, answer.lost() > 0, timing) is none
}

// Returns one for each question, or none unless they all have marks.
pub fn answers(db: State, user: User, exam_id: Str, exam: Exam, student_id: Str) -> List<Answer>? {
  proved require db.exams.get(exam_id) == exam
  claim (result is not none)
    == (db.may_see_work(user, exam_id, student_id) and db.has_every_mark(exam_id, student_id))
  claim if result is some(all) { all == saved_answers(db, exam_id, student_id) }
  claim if result is some(all) {
    every at, question in exam.setup.questions {
      db.saved_mark((exam_id, student_id, question.id)) == all[at].mark
    }
  }

  var found = List<Answer>()
  for at, question in exam.setup.questions {
    invariant at == 0 or db.may_see_work(user, exam_id, student_id)

    key: AnswerKey = (exam_id, student_id, question.id)
    mark = try db.mark(user, key)
    progress = db.correction(user, key)?.progress() else :not_started
    found.push(Answer { worth: question.worth, mark, progress })
  }

  found
}

pub fn score(db: State, user: User, exam_id: Str, exam: Exam, student_id: Str) -> Score? {
  proved require db.exams.get(exam_id) == exam

  Score(exam.setup.terms, try answers(db, user, exam_id, exam, student_id))
}

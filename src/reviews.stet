// The teacher's desk, where each correction is accepted or sent back.
import calls { Seen }
import server/backend { Now, Tx, User }
import ../share/correction { Correction, Note, Review, Verdict }
import ../share/points { Points }
import ../share/scoring { Answer, Score, Timing }
import ./access
import ./papers
import ./roles { Actor }
import ./roster
import ./setup { Question }
import ./state { AnswerKey, Exam, State }

// Names one attempt, so that a decision can't land on a later one that the teacher hasn't read.
pub data Submission { exam_id: Text, student_id: Text, question_id: Int, attempt: Int }

pub data Waiting {
  submission: Submission,
  student_name: Text,
  exam_title: Text,
  question: Question,
  sent_at: Moment,
}

pub data Detail {
  waiting: Waiting,
  student_email: Text,
  class_name: Text,
  answer: Answer,
  correction: Correction,
  score: Score,
  if_accepted: Points,
  timing: Timing,
}

export query count(user: User, db: State) -> Int { access.waiting_keys(db, user).size }

// Whoever has waited longest is first.
export query list(user: User, db: State) -> List<Waiting> {
  claim if succeeds {
    every it in result {
      db.takes_exam(it.submission.exam_id, it.submission.student_id)
        and db.seat_for(it.submission.exam_id, it.submission.student_id)?.name == it.student_name
    }
  }

  access.waiting_keys(db, user)
    .filter_map(key => summary(db, user, key))
    .sorted_by(it => it.sent_at)
}

fn summary(db: State, user: User, key: AnswerKey) -> Waiting? {
  proved require db.takes_exam(key.0, key.1)

  (exam_id, student_id, question_id) = key
  Exam { class_id, setup, .. } = access.taught_exam(db, user, exam_id)
  sent = try db.correction(user, key)
  Waiting {
    submission: Submission { exam_id, student_id, question_id, attempt: sent.attempt_count() },
    student_name: db.name_in_class(class_id, student_id),
    exam_title: setup.title,
    question: try setup.question(question_id),
    sent_at: sent.latest.sent_at,
  }
}

spec fn Detail.is_as_saved(self, db: State, now: Moment, key: AnswerKey) -> Bool {
  (exam_id, student_id, question_id) = key
  setup = db.exams.get(exam_id)?.setup else return false
  at = setup.questions.find_where(question => question.id == question_id) else return false
  answers = papers.saved_answers(db, exam_id, student_id)
  once_accepted = answers.with_item_at(at, Answer { ..@answer, progress: :accepted })
  shown = Submission { exam_id, student_id, question_id, attempt: @correction.attempt_count() }
  @answer == answers[at]
    and @waiting.submission == shown
    and db.seat_for(exam_id, student_id)?.name == @waiting.student_name
    and db.seat_for(exam_id, student_id)?.email == @student_email
    and setup.question(question_id) == @waiting.question
    and db.saved_correction(key) == @correction
    and papers.saved_score(db, exam_id, student_id) == @score
    and @if_accepted == Score(setup.terms, once_accepted).recovered
    and db.exams.get(exam_id)?.timing(now) == @timing
}

export query show(
  user: User,
  db: State,
  now: Now,
  exam_id: Text,
  student_id: Text,
  question_id: Int,
) -> Detail {
  claim succeeds
    == (db.teaches_exam(Actor(user), exam_id)
      and db.takes_exam(exam_id, student_id)
      and db.exams.get(exam_id)?.setup.question(question_id) is not none
      and db.has_every_mark(exam_id, student_id)
      and db.saved_correction((exam_id, student_id, question_id)) is not none)
  claim if succeeds {
    result.is_as_saved(db, now, (exam_id, student_id, question_id))
  }

  detail(db, user, now, (exam_id, student_id, question_id))
    else fail calls.not_found(no_such_correction)
}

const no_such_correction = "That correction hasn't been sent."

fn detail(db: State, user: User, now: Moment, key: AnswerKey) -> Detail? {
  claim if succeeds and result is some(found) { found.is_as_saved(db, now, key) }

  (exam_id, student_id, question_id) = key
  exam = access.taught_exam(db, user, exam_id)
  roster.check_in_class(db, exam.class_id, student_id)
  index = try exam.setup.questions.find_where(question => question.id == question_id)
  answers = try papers.answers(db, user, exam_id, exam, student_id)
  var once_accepted = copy answers
  once_accepted[index].progress = :accepted
  Detail {
    waiting: try summary(db, user, key),
    student_email: try db.seats.get((exam.class_id, student_id))?.email,
    class_name: db.class_name(exam),
    answer: answers[index],
    correction: try db.correction(user, key),
    score: Score(exam.setup.terms, answers),
    if_accepted: Score(exam.setup.terms, once_accepted).recovered,
    timing: exam.timing(now),
  }
}

export mutation decide(
  user: User,
  edit db: State,
  edit tx: Tx,
  seen: Seen<Submission>,
  verdict: Verdict,
  note: Note,
) {
  spec shown = (seen.value.exam_id, seen.value.student_id, seen.value.question_id)
  claim succeeds
    == ((old db).teaches_exam(Actor(user), shown.0)
      and (old db).takes_exam(shown.0, shown.1)
      and (old db).saved_correction(shown) is some(sent)
      and sent.review is none
      and seen.value.attempt == sent.earlier.size + 1
      and (verdict is :accepted or not note.is_blank()))
  claim if succeeds {
    db.saved_correction(shown)?.review is some(it) and it.verdict == verdict and it.note == note
  }

  claim db.only_changed_correction(old db, shown)

  Submission { exam_id, student_id, question_id, .. } = seen.value
  exam = access.taught_exam(db, user, exam_id)
  roster.check_in_class(db, exam.class_id, student_id)

  key: AnswerKey = (exam_id, student_id, question_id)
  saved = db.correction(user, key) else fail calls.not_found(no_such_correction)
  seen.check_unchanged(Submission { ..seen.value, attempt: saved.attempt_count() })
  match saved.review?.verdict {
    some(:accepted) => fail calls.invalid("That correction has already been accepted.")
    some(:sent_back) => fail calls.invalid("That correction has already been sent back.")
    none => {}
  }

  if verdict is :sent_back and note.is_blank() {
    fail calls.invalid("Add a note, so that they know what to fix.", field: "note")
  }

  decided = Correction { ..saved, review: Review { verdict, note, at: tx.now } }
  db.set_correction(key, decided)
}

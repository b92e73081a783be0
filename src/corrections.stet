// A student sends a correction, or revises one that was sent back.
import calls { Seen }
import server/backend { Tx, User }
import ../share/points { whole }
import ../share/scoring { Progress, Timing, can_count }
import ./access
import ../share/correction { Attempt, Correction, Round, Work }
import ./papers
import ./state { AnswerKey, State }

// Returns why a correction can't be sent now. The page asks this too, so it offers only what the
// server would allow. The first row that matches wins.
pub table refusal(progress: Progress, has_lost_points: Bool, timing: Timing) -> Str? {
  :accepted    | _     | _        => "That correction has been accepted. A question earns points back only once."
  :waiting     | _     | _        => "You've already sent that correction. It's waiting for your teacher."
  _            | false | _        => "You didn't lose any points on that question."
  _            | _     | :closed  => "Your teacher has closed corrections for this test."
  :not_started | _     | :overdue => "The deadline for new corrections has passed."
  _            | _     | _        => none
}

// The rules would all hold if everything were refused, so this claims that nobody is shut out.
claim every progress: Progress {
  (refusal(progress, true, :in_time) is none) == (progress is :not_started | :sent_back)
}

// A student's outlook counts on just the corrections that have been sent, or wouldn't be refused.
pub proof fn only_what_can_be_sent_counts(progress: Progress, timing: Timing) {
  claim can_count(progress, timing)
    == (progress is :waiting | :accepted or refusal(progress, true, timing) is none)
}

// All that NOTES.md asks of a correction, without going through `refusal`.
spec fn may_be_sent(db: State, key: AnswerKey, now: Moment) -> Bool {
  (exam_id, student_id, question_id) = key
  exam = db.exams.get(exam_id) else return false
  question = exam.setup.question(question_id) else return false
  mark = db.saved_mark(key) else return false
  is_their_turn = match db.saved_correction(key) {
    some(sent) => sent.review?.verdict == :sent_back
    none => not (exam.setup.deadline is some(deadline) and now > deadline)
  }

  db.has_joined(exam.class_id, student_id)
    and db.has_every_mark(exam_id, student_id)
    and exam.stage is :open
    and mark.units < question.worth * 100
    and is_their_turn
}

// `seen_attempts` keeps a screen that's out of date from answering a note that it never showed.
export mutation send(
  user: User,
  edit db: State,
  edit tx: Tx,
  exam_id: Text,
  question_id: Int,
  seen_attempts: Seen<Int>,
  work: Work,
) {
  spec own = (exam_id, user.id, question_id)
  spec is_up_to_date =
    seen_attempts.value == ((old db).saved_correction(own)?.attempt_count() else 0)
  claim succeeds == (may_be_sent(old db, own, (old tx).now) and is_up_to_date)
  claim if succeeds {
    db.saved_correction(own) is some(it) and it.latest.work == work and it.review is none
  }

  claim if succeeds {
    db.saved_correction(own) is some(it)
      and if (old db).saved_correction(own) is some(was) {
        was.review is some(review)
          and it.earlier == was.earlier + [Round { attempt: was.latest, review }]
      } else {
        it.earlier.is_empty()
      }
  }

  claim db.only_changed_correction(old db, own)

  exam = access.taken_exam(db, user, exam_id)
  if papers.score(db, user, exam_id, exam, user.id) is none {
    fail calls.invalid("Your teacher hasn't finished entering your points.")
  }

  key = (copy exam_id, copy user.id, question_id)
  question = exam.setup.question(question_id)
    else fail calls.invalid("That question is no longer on this test.")
  has_lost_points = db.mark(user, key) is some(mark) and mark < whole(question.worth)
  saved = db.correction(user, key)
  if refusal(saved?.progress() else :not_started, has_lost_points, exam.timing(tx.now))
      is some(reason) {
    fail calls.invalid(reason)
  }

  seen_attempts.check_unchanged(saved?.attempt_count() else 0)
  sent = Correction { earlier: finished_rounds(saved), latest: Attempt { work, sent_at: tx.now } }
  db.set_correction(key, sent)
}

fn finished_rounds(saved: Correction?) -> List<Round> {
  previous = saved else return []
  review = previous.review else return previous.earlier
  previous.earlier + [Round { attempt: previous.latest, review }]
}

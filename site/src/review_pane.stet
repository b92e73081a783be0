// One correction on the desk, and the teacher's decision about it.
import calls
import drafts
import editing { Draft }
import icons { Icon }
import widgets/toasts
import ../../share/correction { Note, Verdict }
import ../../share/points { plain }
import ../../src/reviews { Detail, Submission, Waiting }
import ./correction_thread { CorrectionThread }

pub view ReviewPane(submission: Submission) {
  live detail =
    Server.reviews.show(submission.exam_id, submission.student_id, submission.question_id)

  <article class="card stack review">
    if @detail is some(detail) {
      <ReviewHeading detail={detail}/>
      <CorrectionThread correction={detail.correction}/>
      <DecisionForm detail={detail}/>
    }
  </article>
}

view ReviewHeading(detail: Detail) {
  Waiting { submission, student_name, exam_title, question, .. } = detail.waiting

  <div class="row">
    <hgroup>
      <h2>"{student_name}, question {question.label}"</h2>
      <p class="address">{detail.student_email}</p>
      <p>"{detail.class_name} · {exam_title} · {plain(detail.answer.mark)} / {question.worth}"</p>
    </hgroup>
    <a class="end" href="/tests/{submission.exam_id}/students/{submission.student_id}">
      "Whole paper"
    </a>
  </div>
  if not question.topic.is_blank() { <p class="topic">{question.topic}</p> }
}

const quick_notes: List<Text> = [
  "Say why your first method didn't work.",
  "Show each step.",
  "Check your arithmetic.",
  "Well explained!",
]

view DecisionForm(detail: Detail) {
  live sent = detail.waiting.submission
  live decision = calls.deciding_on(@sent)
  var draft = Draft<Note>.blank()

  fn add_phrase(phrase: Str) {
    editing.enter(edit @draft, "{@draft.text()} {phrase}".trim())
  }

  fn decide(verdict: Verdict, note: Note) {
    about = "{detail.waiting.student_name}'s question {detail.waiting.question.label}"
    await Server.reviews.decide(@decision.seen, verdict, note)
    toasts.show(if verdict is :accepted { "Accepted {about}" } else { "Sent back {about}" })
  }

  <form
    class="decision"
    edits={edit @draft}
    key={@sent}
    on.submit={
      await decide(form)
      form.reset()
    }
  >
    <label>
      "Note to the student"
      <textarea name="note" value={edit @draft} placeholder="Needed if you send it back"></textarea>
    </label>
    <drafts.Autosave name="note {@sent.exam_id} {@sent.student_id} {@sent.question_id} {@sent.attempt}"/>
    <div class="row quick-notes">
      for phrase in quick_notes {
        <button type="button" class="small" on.click={add_phrase(phrase)}>{phrase}</button>
      }
    </div>
    if detail.timing is :closed {
      <p class="alert warning">
        "This test is closed, so they can't revise this unless you reopen it."
      </p>
    }
    <div class="row">
      <button class="primary" name="verdict" value="accepted">
        <Icon name={icons.check}/>"Accept"
      </button>
      <button name="verdict" value="sent_back"><Icon name={icons.undo_2}/>"Send back"</button>
      <p class="muted">{effect(detail)}</p>
    </div>
  </form>
}

fn effect(detail: Detail) -> Text {
  now = plain(detail.score.recovered)
  if detail.if_accepted > detail.score.recovered {
    "Accepting raises their score from {now} to {plain(detail.if_accepted)}."
  } else if detail.score.best(detail.timing) > detail.score.recovered and detail.answer.lost() > 0 {
    "Their score stays at {now}, but this counts toward the next whole point."
  } else {
    "This adds nothing. Their score stays at {now}."
  }
}

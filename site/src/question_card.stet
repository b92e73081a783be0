// One question of a paper, with its correction, and the form for writing one.
import calls
import drafts
import editing { Draft }
import icons { Icon }
import ../../share/points { plain }
import ../../share/scoring { Answer }
import ../../share/correction { Mistake, Work }
import ../../src/corrections
import ../../src/papers { Paper, PaperQuestion }
import ./correction_thread { CorrectionThread }
import ./wording { mistake_label, with_points }

pub view QuestionCard(paper: Paper, item: PaperQuestion) {
  live label = item.question.label
  var is_writing = false

  <article
    class="card stack question"
    class.quiet={item.answer.lost() == 0}
    aria-label="Question {@label}"
  >
    <div class="row">
      <h2>"Question {@label}"</h2>
      <ProgressBadge answer={item.answer}/>
      <b class="end number">"{plain(item.answer.mark)} / {item.answer.worth}"</b>
    </div>
    if item.answer.lost() > 0 and not item.question.topic.is_blank() {
      <p class="topic">{item.question.topic}</p>
    }
    if item.correction is some(correction) { <CorrectionThread correction={correction}/> }
    if not item.may_send { return }

    if @is_writing {
      <CorrectionForm exam_id={paper.exam_id} item={item} on.close={@is_writing = false}/>
    } else {
      verb = if item.correction is none { "Correct" } else { "Revise" }
      <div class="row">
        <button on.click={@is_writing = true}>
          <Icon name={icons.pencil_line}/>"{verb} question {@label}"
        </button>
        <span class="muted offer">{offer(paper, item)}</span>
      </div>
    }
  </article>
}

fn offer(paper: Paper, item: PaperQuestion) -> Text {
  match paper.score?.outlook(paper.timing) {
    some(:can_gain) => "{with_points(item.credit)} toward your total"
    some(:enough_waiting) => "Not needed, if what you've sent is accepted"
    else => "For practice only"
  }
}

view ProgressBadge(answer: Answer) {
  match answer.progress {
    :not_started if answer.lost() == 0 => <span class="badge">"Full marks"</span>
    :not_started => <span class="badge danger">"Lost {plain(answer.lost())}"</span>
    :waiting => <span class="badge primary">"Waiting for review"</span>
    :sent_back => <span class="badge warning">"Sent back"</span>
    :accepted => <span class="badge success">"Accepted"</span>
  }
}

// A revision begins from the attempt that was sent back.
view CorrectionForm(exam_id: Text, item: PaperQuestion, on.close) {
  live id = item.question.id
  live attempts = calls.deciding_on(item.correction?.attempt_count() else 0)
  var draft = Draft<Work>.blank()
    .preset((edit new) => if item.correction is some(sent) { new.set(sent.latest.work) })

  <form
    edits={edit @draft}
    key={@id}
    on.submit={
      await Server.corrections.send(exam_id, @id, @attempts.seen, form)
      form.reset()
      on.close()
    }
  >
    <fieldset class="choices">
      <legend>"What kind of mistake was it?"</legend>
      for mistake in Mistake.all {
        <label>
          <input type="radio" name="mistake" value={mistake} checked={edit @draft.mistake}/>
          {mistake_label(mistake)}
        </label>
      }
    </fieldset>
    <label>
      "What went wrong?"
      <textarea
        value={edit @draft.explanation}
        placeholder="Say what you did, and why it doesn't work."
        required
      ></textarea>
    </label>
    <label>
      "Your new solution"
      <textarea
        class="ruled"
        value={edit @draft.solution}
        placeholder="Work it through again, a step to a line."
        required
      ></textarea>
    </label>
    <drafts.Autosave name="correction {@id}"/>
    <div class="row">
      <button class="primary"><Icon name={icons.send}/>"Send to your teacher"</button>
      <button type="button" class="ghost" on.click={on.close()}>"Finish later"</button>
    </div>
  </form>
}

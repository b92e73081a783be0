// The review desk, which has the corrections that are waiting in all of a teacher's classes.
import icons { Icon }
import extra/text_order
import widgets/relative_time { RelativeTime }
import ../../src/reviews { Submission, Waiting }
import ./layout { Shell }
import ./review_pane { ReviewPane }

view DeskScreen(edit by_question: Bool = false) at "/desk" in Shell {
  live oldest_first = await Server.reviews.list()
  live pile = if @by_question { @oldest_first.sorted_by(question_order) } else { @oldest_first }
  var chosen: Submission? = none
  var place = 0

  // Once the chosen one has been decided, whichever has moved into its place is next.
  live current =
    @pile.first_where(it => it.submission == @chosen) else @pile.get(min(@place, @pile.size - 1))

  // This keeps a correction that arrives from taking the place of the one that's being read.
  task keep_current {
    restart on @pile, @chosen

    @chosen = @current?.submission
    @place = @pile.find_where(it => it.submission == @chosen) else 0
  }

  <title>"Review desk"</title>
  <header>
    <hgroup>
      <h1>"Review desk"</h1>
      <p>"{@pile.size.with_noun("correction is", "corrections are")} waiting"</p>
    </hgroup>
    <div class="segmented" role="group" aria-label="Order">
      <button aria-pressed={not @by_question} on.click={@by_question = false}>
        "Oldest first"
      </button>
      <button aria-pressed={@by_question} on.click={@by_question = true}>"By question"</button>
    </div>
  </header>
  if @current is some(current) {
    <div class="with-aside">
      <ReviewPane submission={current.submission} key={current.submission}/>
      <ul class="card pile">
        for waiting in @pile key waiting.submission {
          <PileRow
            waiting={waiting}
            aria-current={if waiting == current { "true" }}
            on.click={@chosen = waiting.submission}
          />
        }
      </ul>
    </div>
  } else {
    <div class="empty">
      <Icon name={icons.coffee}/>
      <p>"Your desk is clear. Corrections land here as students send them."</p>
    </div>
  }
}

fn question_order(waiting: Waiting) -> (Text, Text) {
  (waiting.submission.exam_id, text_order.sort_key(waiting.question.label.trim()))
}

view PileRow(waiting: Waiting, ...button) {
  <li>
    <button class="plain" ...>
      <b>{waiting.student_name}</b>
      <span class="badge">"Q{waiting.question.label}"</span>
      <small class="muted">
        "{waiting.exam_title} · "
        if waiting.submission.attempt > 1 { "revised " }
        <RelativeTime at={waiting.sent_at} is_past={true}/>
      </small>
    </button>
  </li>
}

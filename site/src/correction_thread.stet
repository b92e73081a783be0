// What a student wrote about a question, and what their teacher answered.
import widgets/relative_time { RelativeTime }
import ../../share/correction { Attempt, Correction, Review }
import ./wording { mistake_label }

pub view CorrectionThread(correction: Correction) {
  if not correction.earlier.is_empty() {
    <details class="earlier">
      <summary>{correction.earlier.size.with_noun("earlier attempt", "earlier attempts")}</summary>
      <div class="stack">
        for index, round in correction.earlier key index {
          <AttemptText attempt={round.attempt}/>
          <ReviewNote review={round.review}/>
        }
      </div>
    </details>
  }
  <AttemptText attempt={correction.latest}/>
  if correction.review is some(review) and not review.note.is_blank() {
    <ReviewNote review={review}/>
  }
}

view AttemptText(attempt: Attempt) {
  <div class="attempt">
    <div class="row">
      <h3>"What went wrong"</h3>
      <span class="badge">{mistake_label(attempt.work.mistake)}</span>
      <small class="muted end">"Sent " <RelativeTime at={attempt.sent_at} is_past={true}/></small>
    </div>
    <p>{attempt.work.explanation}</p>
    <h3>"New solution"</h3>
    <p class="ruled">{attempt.work.solution}</p>
  </div>
}

view ReviewNote(review: Review) {
  <div class="note" class.accepted={review.verdict is :accepted}>
    <h3>
      if review.verdict is :accepted { "Accepted with a note" } else { "Sent back with a note" }
    </h3>
    <p>{review.note}</p>
  </div>
}

// One student's paper, as they see it, and as their teacher does.
import icons { Icon }
import ../../share/points { percent_of, plain }
import ../../share/scoring { Score }
import ../../src/papers { Paper }
import ./layout { BackLink, Shell }
import ./question_card { QuestionCard }
import ./score_views { ScoreBar, ScoreFigures, ScoreLegend }
import ./wording { terms_line, with_points }

view MyPaperScreen(exam_id: Text) at "/papers/{exam_id}" in Shell {
  live paper = await Server.papers.mine(exam_id)

  <title>{@paper.title}</title>
  <BackLink href="/">{@paper.class_name}</BackLink>
  <hgroup><h1>{@paper.title}</h1><p>{terms_line(@paper.terms, @paper.deadline)}</p></hgroup>
  <PaperBody paper={@paper}>
    if @paper.score is some(score) { <Advice paper={@paper} score={score}/> }
  </PaperBody>
}

view StudentPaperScreen(
  exam_id: Text,
  student_id: Text,
) at "/tests/{exam_id}/students/{student_id}" in Shell {
  live paper = await Server.papers.of_student(exam_id, student_id)

  <title>{@paper.student_name}</title>
  <BackLink href="/tests/{exam_id}">{@paper.title}</BackLink>
  <hgroup><h1>{@paper.student_name}</h1><p>{terms_line(@paper.terms, @paper.deadline)}</p></hgroup>
  <PaperBody paper={@paper}/>
}

// `children` goes under the score.
view PaperBody(paper: Paper, children: view()) {
  if paper.score is some(score) {
    <div class="with-aside">
      <div class="stack">
        <div class="card stack">
          <ScoreFigures score={score}/>
          <ScoreBar score={score}/>
          <ScoreLegend ceiling={score.ceiling}/>
          children()
        </div>
        for item in paper.questions key item.question.id {
          <QuestionCard paper={paper} item={item}/>
        }
      </div>
      <Working paper={paper} score={score}/>
    </div>
  } else {
    <p class="empty">"The points for this paper haven't all been entered yet."</p>
  }
}

view Advice(paper: Paper, score: Score) {
  // Running out of time isn't shown as a success.
  live is_settled = score.outlook(:in_time) is not :can_gain

  <p class="alert advice" class.success={@is_settled} class.primary={not @is_settled} role="status">
    <Icon name={if @is_settled { icons.circle_check } else { icons.info }}/>
    {advice(paper, score)}
  </p>
}

fn advice(paper: Paper, score: Score) -> Text {
  no_more = "so further corrections would add nothing"
  best = score.best(paper.timing)
  if_accepted = "If what you've sent is accepted, you'll have {plain(best)}"
  closed = "Your teacher has closed corrections for this test."
  match (score.outlook(paper.timing), paper.timing) {
    (:nothing_to_gain(:full_marks), _) => "Full marks! There's nothing to correct."
    (:nothing_to_gain(:began_at_ceiling), _) =>
      "You began at or above the ceiling, {no_more}. You keep all of your score."
    (:nothing_to_gain(:reached_ceiling), _) => "You've reached the ceiling, {no_more}."
    (:nothing_to_gain(:no_whole_point_left), _) =>
      "You've earned back every whole point that you can, {no_more}."
    (:enough_waiting, :in_time) => "{if_accepted}, and further corrections would add nothing."
    (:enough_waiting, :overdue) =>
      "The deadline has passed. {if_accepted}, and further corrections would add nothing."
    (:enough_waiting, :closed) => "{closed} {if_accepted}."
    (_, :closed) => closed
    (:nothing_to_gain(:out_of_time), _) =>
      "The deadline has passed. Further corrections would add nothing."
    (:can_gain, :overdue) =>
      "The deadline has passed. You can only revise corrections that are sent back."
    (:can_gain, :in_time) =>
      "You can still earn back {with_points(best - score.recovered)}, for a score of {plain(best)}."
  }
}

// The sum behind the recovered score, so that anyone can check it.
view Working(paper: Paper, score: Score) {
  live terms = paper.terms

  <aside class="card stack working">
    <h2>"How it adds up"</h2>
    <dl>
      <div><dt>"Original score"</dt><dd>{plain(score.original)}</dd></div>
      for item in paper.questions if item.answer.progress is :accepted key item.question.id {
        <div>
          <dt>"Question {item.question.label}: {@terms.share}% of {plain(item.answer.lost())}"</dt>
          <dd class="success">"+{plain(item.credit)}"</dd>
        </div>
      }
      <div class="sum">
        <dt>"Exact total"</dt><dd>{plain(percent_of(score.original, 100) + score.credit)}</dd>
      </div>
      <div>
        <dt>"Ceiling: {@terms.ceiling}% of {plain(score.possible)}"</dt>
        <dd>{plain(score.ceiling)}</dd>
      </div>
      <div class="sum">
        <dt><b>"Recovered score"</b></dt><dd><b>{plain(score.recovered)}</b></dd>
      </div>
    </dl>
    <small class="muted">
      "The total is rounded down to a whole point, and then stops at the ceiling. It never drops below the original score."
    </small>
  </aside>
}

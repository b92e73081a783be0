// Ways to show an original score and a recovered one together.
import ../../share/points { ExactPoints, Points, as_percent, percent_of, plain }
import ../../share/scoring { Score }

pub view ScoreFigures(score: Score) {
  <dl class="figures">
    <div><dt>"Original"</dt><Figure points={score.original} possible={score.possible}/></div>
    <div class.gained={score.gain() > 0}>
      <dt>"Earned back"</dt><dd><b>"+{plain(score.gain())}"</b></dd>
    </div>
    <div><dt>"Recovered"</dt><Figure points={score.recovered} possible={score.possible}/></div>
  </dl>
}

view Figure(points: Points, possible: Points) {
  <dd>
    <b>{plain(points)}</b>" / {plain(possible)} "<small>{as_percent(points, possible)}</small>
  </dd>
}

// The parts all begin at zero, and the shorter ones are drawn over the longer.
pub view ScoreBar(score: Score) {
  <div
    class="score-bar"
    role="img"
    aria-label="Original {plain(score.original)}, recovered {plain(score.recovered)}, ceiling {plain(score.ceiling)}"
  >
    <i class="waiting" style.width="{width(score.hoped_for, score)}%"></i>
    <i class="earned" style.width="{width(score.recovered, score)}%"></i>
    <i class="original" style.width="{width(score.original, score)}%"></i>
    <i class="ceiling" style.width="{exact_width(score.ceiling, score)}%"></i>
  </div>
}

fn width(points: Points, score: Score) -> F64 { exact_width(percent_of(points, 100), score) }

fn exact_width(points: ExactPoints, score: Score) -> F64 {
  F64(points.units) / F64(score.possible.units)
}

pub view ScoreLegend(ceiling: ExactPoints) {
  <ul class="legend">
    <li><i class="original"></i>"Original"</li>
    <li><i class="earned"></i>"Earned back"</li>
    <li><i class="waiting"></i>"Waiting for review"</li>
    <li><i class="ceiling"></i>"Ceiling: {plain(ceiling)}"</li>
  </ul>
}

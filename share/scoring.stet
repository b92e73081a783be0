// How corrections become a recovered score. No score is saved. Each is worked out here from the
// marks, so there's no running total that a question could be added to twice.
import ./points { ExactPoints, Mark, Percent, Points, Worth, percent_of, whole }

// A correction earns back `share` percent of what was lost, up to `ceiling` percent of the test.
pub data Terms { share: Percent = 50, ceiling: Percent = 85 }

// How far a question's correction has got.
pub type Progress = not_started | waiting | sent_back | accepted

// One question of one student's paper.
pub data Answer { worth: Worth, mark: Mark, progress: Progress = :not_started }
  where mark.units <= worth * 100

pub fn Answer.lost(self) -> Points {
  claim result.units == @worth * 100 - @mark.units

  whole(@worth) - @mark
}

// Returns the score once the questions on which `corrected` points were lost have been corrected.
pub fn Terms.recover(self, possible: Points, original: Points, corrected: Points) -> Points {
  require possible >= 0 and original >= 0 and corrected >= 0

  // These two are in ten-thousandths of a point, so nothing in them has been rounded.
  spec earned = original.units * 100 + corrected.units * @share
  spec ceiling = possible.units * @ceiling
  claim result.units == max(original.units, min(earned, ceiling) / 10_000 * 100)

  // Nobody loses points, gets more than they earned, or is lifted over the ceiling.
  claim result >= original
  claim result.units * 100 <= earned
  claim result == original or result.units * 100 <= ceiling

  // Rounding costs less than one point, however many questions were corrected.
  claim result.units * 100 + 10_000 > min(earned, ceiling)

  total = percent_of(original, 100) + percent_of(corrected, @share)
  max(original, round_down(min(total, percent_of(possible, @ceiling))))
}

fn round_down(total: ExactPoints) -> Points { whole(total.units / 10_000) }

// Correcting more never lowers a score. So if correcting everything would add nothing, neither
// would any smaller choice of questions.
pub proof fn more_never_hurts(
  terms: Terms,
  possible: Points,
  original: Points,
  less: Points,
  more: Points,
) {
  require possible >= 0 and original >= 0 and 0 <= less <= more
  claim terms.recover(possible, original, less) <= terms.recover(possible, original, more)
}

// Nor does raising the share or the ceiling.
pub proof fn better_terms_never_hurt(
  was: Terms,
  now: Terms,
  possible: Points,
  original: Points,
  corrected: Points,
) {
  require possible >= 0 and original >= 0 and corrected >= 0
  require was.share <= now.share and was.ceiling <= now.ceiling
  claim was.recover(possible, original, corrected) <= now.recover(possible, original, corrected)
}

pub data Score {
  possible: Points,
  original: Points,
  recovered: Points,
  hoped_for: Points,    // if the corrections that are waiting are accepted
  best: Points,         // if every question is corrected
  ceiling: Points,      // the highest score that recovery can give
  credit: ExactPoints,  // what's been earned, before the ceiling and rounding
}

spec fn lost_if_accepted(answer: Answer) -> Int {
  if answer.progress is :accepted { answer.worth * 100 - answer.mark.units } else { 0 }
}

spec fn lost_if_waiting(answer: Answer) -> Int {
  if answer.progress is :waiting { answer.worth * 100 - answer.mark.units } else { 0 }
}

// What a paper adds up to. `accepted` and `waiting` are the points that were lost on the questions
// whose corrections have got that far.
data Totals {
  possible: Points = 0,
  original: Points = 0,
  accepted: Points = 0,
  waiting: Points = 0,
}

fn add_up(answers: [Answer]) -> Totals {
  // Each question counts exactly once.
  claim result.possible.units == answers.sum(answer => answer.worth * 100)
  claim result.original.units == answers.sum(answer => answer.mark.units)
  claim result.accepted.units == answers.sum(lost_if_accepted)
  claim result.waiting.units == answers.sum(lost_if_waiting)
  claim result.original >= 0 and result.accepted >= 0 and result.waiting >= 0
  claim result.original + result.accepted + result.waiting <= result.possible

  var totals = Totals {}
  for answer in answers {
    totals.possible += whole(answer.worth)
    totals.original += answer.mark
    if answer.progress is :accepted { totals.accepted += answer.lost() }
    if answer.progress is :waiting { totals.waiting += answer.lost() }
  }

  totals
}

pub fn Score.new(terms: Terms, answers: [Answer]) -> Score {
  spec sums = add_up(answers)
  claim result.possible == sums.possible and result.original == sums.original
  claim result.recovered == terms.recover(sums.possible, sums.original, sums.accepted)
  claim result.hoped_for
    == terms.recover(sums.possible, sums.original, sums.accepted + sums.waiting)
  claim result.best == terms.recover(sums.possible, sums.original, sums.possible - sums.original)
  claim result.original <= result.recovered <= result.hoped_for <= result.best <= result.possible

  Totals { possible, original, accepted, waiting } = add_up(answers)
  Score {
    possible,
    original,
    recovered: terms.recover(possible, original, accepted),
    hoped_for: terms.recover(possible, original, accepted + waiting),
    best: terms.recover(possible, original, possible - original),
    ceiling: round_down(percent_of(possible, terms.ceiling)),
    credit: percent_of(accepted, terms.share),
  }
}

pub fn Score.gain(self) -> Points { @recovered - @original }

// Why no correction could raise a score.
pub type Limit = full_marks | began_at_ceiling | reached_ceiling | no_whole_point_left

pub type Outlook =
  | can_gain
  | enough_waiting  // More would add nothing, as long as those that are waiting are accepted.
  | nothing_to_gain(Limit)

pub fn Score.outlook(self) -> Outlook {
  claim (result is :nothing_to_gain(_)) == (@best <= @recovered)
  claim (result is :enough_waiting) == (@recovered < @best <= @hoped_for)

  if @best > @recovered {
    return if @best > @hoped_for { :can_gain } else { :enough_waiting }
  }

  :nothing_to_gain(limit(@original == @possible, @original >= @ceiling, @recovered >= @ceiling))
}

table limit(is_perfect: Bool, began_at_ceiling: Bool, is_at_ceiling: Bool) -> Limit {
  true | _    | _    => :full_marks
  _    | true | _    => :began_at_ceiling
  _    | _    | true => :reached_ceiling
  _    | _    | _    => :no_whole_point_left
}

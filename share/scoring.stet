// How corrections become a recovered score. No score is saved. Each is worked out here from the
// marks, so there's no running total that a question could be added to twice.
import ./points { ExactPoints, Mark, Percent, Points, Worth, percent_of, whole }

// A correction earns back `share` percent of what was lost, up to `ceiling` percent of the test.
pub data Terms { share: Percent = 50, ceiling: Percent = 85 }

// How far a question's correction has got.
pub type Progress = not_started | waiting | sent_back | accepted

// Whether a test is taking corrections. An overdue one only takes revisions.
pub type Timing = in_time | overdue | closed

// Whether a question can end up accepted, unless the teacher gives more time.
pub spec fn can_count(progress: Progress, timing: Timing) -> Bool {
  match progress {
    :accepted | :waiting => true
    :sent_back => timing is not :closed
    :not_started => timing is :in_time
  }
}

// One question of one student's paper.
pub data Answer { worth: Worth, mark: Mark, progress: Progress = :not_started }
  where mark.units <= worth * 100

pub fn Answer.lost(self) -> Points {
  claim result.units == @worth * 100 - @mark.units

  whole(@worth) - @mark
}

// Returns the score once the questions on which `corrected` points were lost have been corrected.
pub fn Terms.recover(self, possible: Points, original: Points, corrected: Points) -> Points {
  require is_whole(possible) and original >= 0 and corrected >= 0

  // These two are in ten-thousandths of a point, so nothing in them has been rounded.
  spec earned = original.units * 100 + corrected.units * @share
  spec ceiling = possible.units * @ceiling
  claim result.units * 100 == max(original.units * 100, min(earned / 10_000 * 10_000, ceiling))

  // Nobody loses points, gets more than they earned, or is lifted over the ceiling.
  claim result >= original
  claim result.units * 100 <= earned
  claim result == original or result.units * 100 <= ceiling

  // Rounding costs less than one point, however many questions were corrected.
  claim result.units * 100 + 10_000 > min(earned, ceiling)

  total = percent_of(original, 100) + percent_of(corrected, @share)
  exact_ceiling = Points.units(possible.units / 100 * @ceiling)
  max(original, min(round_down(total), exact_ceiling))
}

// A test is out of whole points, so any percentage of it fits in two places.
fn is_whole(amount: Points) -> Bool { amount >= 0 and amount.units % 100 == 0 }

fn round_down(total: ExactPoints) -> Points { whole(total.units / 10_000) }

// Correcting more never lowers a score. So if correcting everything would add nothing, neither
// would any smaller choice of questions.
pub proof fn more_never_hurts(
  terms: Terms,
  possible: Points,
  original: Points,
  less: Points,
  more: Points,
) {
  require is_whole(possible) and original >= 0 and 0 <= less <= more
  claim terms.recover(possible, original, less) <= terms.recover(possible, original, more)
}

// Nor does raising the share or the ceiling.
pub proof fn better_terms_never_hurt(
  was: Terms,
  now: Terms,
  possible: Points,
  original: Points,
  corrected: Points,
) {
  require is_whole(possible) and original >= 0 and corrected >= 0
  require was.share <= now.share and was.ceiling <= now.ceiling
  claim was.recover(possible, original, corrected) <= now.recover(possible, original, corrected)
}

pub data Score {
  possible: Points,
  original: Points,
  recovered: Points,
  hoped_for: Points,   // if the corrections that are waiting are accepted
  if_revised: Points,  // and those that were sent back are too
  if_all_corrected: Points,
  ceiling: ExactPoints,  // as the teacher set it, so it may not be a whole point
  credit: ExactPoints,   // what's been earned, before the ceiling and rounding
}

pub spec fn Score.is_in_order(self) -> Bool {
  @original <= @recovered <= @hoped_for <= @if_revised <= @if_all_corrected <= @possible
}

spec fn lost_if_accepted(answer: Answer) -> Int {
  if answer.progress is :accepted { answer.worth * 100 - answer.mark.units } else { 0 }
}

spec fn lost_if_waiting(answer: Answer) -> Int {
  if answer.progress is :waiting { answer.worth * 100 - answer.mark.units } else { 0 }
}

spec fn lost_if_sent_back(answer: Answer) -> Int {
  if answer.progress is :sent_back { answer.worth * 100 - answer.mark.units } else { 0 }
}

// What a paper adds up to. The last three are the points that were lost on the questions whose
// corrections have got that far.
data Totals {
  possible: Points = 0,
  original: Points = 0,
  accepted: Points = 0,
  waiting: Points = 0,
  sent_back: Points = 0,
}

fn add_up(answers: [Answer]) -> Totals {
  // Each question counts exactly once.
  claim result.possible.units == answers.sum(answer => answer.worth * 100)
  claim result.original.units == answers.sum(answer => answer.mark.units)
  claim result.accepted.units == answers.sum(lost_if_accepted)
  claim result.waiting.units == answers.sum(lost_if_waiting)
  claim result.sent_back.units == answers.sum(lost_if_sent_back)
  claim is_whole(result.possible) and result.original >= 0 and result.accepted >= 0
  claim result.waiting >= 0 and result.sent_back >= 0
  claim result.original + result.accepted + result.waiting + result.sent_back <= result.possible
  claim if answers.all(answer => answer.progress is :accepted) {
    result.original + result.accepted == result.possible
  }

  var totals = Totals {}
  for answer in answers {
    totals.possible += whole(answer.worth)
    totals.original += answer.mark
    if answer.progress is :accepted { totals.accepted += answer.lost() }
    if answer.progress is :waiting { totals.waiting += answer.lost() }
    if answer.progress is :sent_back { totals.sent_back += answer.lost() }
  }

  totals
}

pub fn Score.new(terms: Terms, answers: [Answer]) -> Score {
  spec sums = add_up(answers)
  claim result.possible == sums.possible and result.original == sums.original
  claim result.recovered == terms.recover(sums.possible, sums.original, sums.accepted)
  claim result.hoped_for
    == terms.recover(sums.possible, sums.original, sums.accepted + sums.waiting)
  claim result.if_revised
    == terms.recover(sums.possible, sums.original, sums.accepted + sums.waiting + sums.sent_back)
  claim result.if_all_corrected
    == terms.recover(sums.possible, sums.original, sums.possible - sums.original)
  claim result.original <= result.recovered <= result.hoped_for <= result.if_revised
  claim result.if_revised <= result.if_all_corrected <= result.possible
  claim result.ceiling.units == sums.possible.units * terms.ceiling
  claim result.credit.units == sums.accepted.units * terms.share

  // The working that's shown beside a score comes to that score.
  spec exact_total = result.original.units * 100 + result.credit.units
  claim result.recovered.units * 100
    == max(result.original.units * 100, min(exact_total / 10_000 * 10_000, result.ceiling.units))

  Totals { possible, original, accepted, waiting, sent_back } = add_up(answers)
  Score {
    possible,
    original,
    recovered: terms.recover(possible, original, accepted),
    hoped_for: terms.recover(possible, original, accepted + waiting),
    if_revised: terms.recover(possible, original, accepted + waiting + sent_back),
    if_all_corrected: terms.recover(possible, original, possible - original),
    ceiling: percent_of(possible, terms.ceiling),
    credit: percent_of(accepted, terms.share),
  }
}

pub proof fn an_acceptance_earns_its_share(
  terms: Terms,
  answers: [Answer],
  at: Int,
  later: [Answer],
) {
  require 0 <= at < answers.size and answers[at].progress is :waiting
  require later == answers.with_item_at(at, Answer { ..answers[at], progress: :accepted })

  spec lost = answers[at].worth * 100 - answers[at].mark.units
  claim Score(terms, later).credit.units == Score(terms, answers).credit.units + lost * terms.share

  prove later.sum(lost_if_accepted) == answers.sum(lost_if_accepted) + lost
}

pub fn Score.gain(self) -> Points {
  claim result.units == @recovered.units - @original.units

  @recovered - @original
}

// The most that's still within reach.
pub fn Score.best(self, timing: Timing) -> Points {
  match timing {
    :in_time => @if_all_corrected
    :overdue => @if_revised
    :closed => @hoped_for
  }
}

// Why no correction could raise a score.
pub type Limit = full_marks | began_at_ceiling | reached_ceiling | no_whole_point_left | out_of_time

pub type Outlook =
  | can_gain
  | enough_waiting  // More would add nothing, as long as those that are waiting are accepted.
  | nothing_to_gain(Limit)

pub fn Score.outlook(self, timing: Timing) -> Outlook {
  claim (result is :nothing_to_gain(_)) == (@best(timing) <= @recovered)
  claim (result is :enough_waiting) == (@recovered < @best(timing) <= @hoped_for)

  if @best(timing) > @recovered {
    return if @best(timing) > @hoped_for { :can_gain } else { :enough_waiting }
  }

  :nothing_to_gain(@limit())
}

fn Score.limit(self) -> Limit {
  if @if_all_corrected > @recovered { return :out_of_time }
  if @original == @possible { return :full_marks }
  if percent_of(@original, 100) >= @ceiling { return :began_at_ceiling }
  if percent_of(@recovered, 100) >= @ceiling { :reached_ceiling } else { :no_whole_point_left }
}

// The reason that a student is given is true of their paper, and of the percentage that their
// teacher set. If several are true, it's the first.
pub proof fn the_reason_is_true(
  terms: Terms,
  answers: [Answer],
  score: Score,
  timing: Timing,
  reason: Limit,
) {
  require score == Score(terms, answers) and score.outlook(timing) == :nothing_to_gain(reason)

  // These are in ten-thousandths of a point.
  spec ceiling = score.possible.units * terms.ceiling
  spec original = score.original.units * 100
  spec recovered = score.recovered.units * 100
  spec next_point = (recovered / 10_000 + 1) * 10_000
  spec all_credit = (score.possible.units - score.original.units) * terms.share

  claim (reason is :full_marks) == (score.original == score.possible)
  claim if reason is :began_at_ceiling { original >= ceiling and recovered == original }
  claim if reason is :reached_ceiling { original < ceiling and recovered == ceiling }
  claim if reason is :no_whole_point_left {
    recovered < ceiling and original + all_credit < next_point
  }

  claim if reason is :out_of_time {
    timing is not :in_time and recovered < ceiling and next_point <= original + all_credit
  }
}

// `later` is the same paper, after any corrections that there's still time for. A student who stops
// when they're told to loses nothing, and one who is told to go on can get the score that they're
// offered.
pub proof fn the_outlook_is_true(terms: Terms, answers: [Answer], timing: Timing, later: [Answer]) {
  require later.size == answers.size
  require every at in 0..later.size {
    later[at].worth == answers[at].worth and later[at].mark == answers[at].mark
  }

  require every at in 0..later.size {
    if later[at].progress is :accepted { can_count(answers[at].progress, timing) }
  }

  spec score = Score(terms, answers)
  spec outlook = score.outlook(timing)
  spec in_the_end = Score(terms, later).recovered
  spec did_all_they_could = every at in 0..later.size {
    if can_count(answers[at].progress, timing) { later[at].progress is :accepted }
  }

  claim if outlook is :nothing_to_gain(_) { in_the_end <= score.recovered }
  claim if outlook is :enough_waiting { in_the_end <= score.hoped_for }
  claim if did_all_they_could { in_the_end == score.best(timing) }
  claim if did_all_they_could and outlook is :can_gain { in_the_end > score.hoped_for }

  spec within_reach = answers.sum(answer => lost_if_it_can_count(answer, timing))
  what_can_count(answers, timing)
  prove later.sum(answer => answer.worth * 100) == answers.sum(answer => answer.worth * 100)
  prove later.sum(answer => answer.mark.units) == answers.sum(answer => answer.mark.units)
  prove later.sum(lost_if_accepted) <= within_reach
  prove if did_all_they_could { later.sum(lost_if_accepted) == within_reach }
}

spec fn lost_if_it_can_count(answer: Answer, timing: Timing) -> Int {
  if can_count(answer.progress, timing) { answer.worth * 100 - answer.mark.units } else { 0 }
}

proof fn what_can_count(answers: [Answer], timing: Timing) {
  spec sent = answers.sum(lost_if_accepted) + answers.sum(lost_if_waiting)
  claim answers.sum(answer => lost_if_it_can_count(answer, timing)) == match timing {
    :in_time => answers.sum(answer => answer.worth * 100) - answers.sum(answer => answer.mark.units)
    :overdue => sent + answers.sum(lost_if_sent_back)
    :closed => sent
  }

  if answers.size > 0 { what_can_count(answers[..answers.size - 1], timing) }
}

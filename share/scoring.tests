// Each answer here was worked out by hand.

// Scores a paper whose questions are worth 10 points each, at half back up to 85%.
fn scored(questions: [(Mark, Progress)]) -> Score {
  Score(Terms { share: 50, ceiling: 85 }, questions.map(((mark, progress)) => Answer {
    worth: 10,
    mark,
    progress,
  }))
}

test "only the total is rounded down" {
  // Each earns 1.5, so rounding them one at a time would give 24.
  score = scored([(7, :accepted), (7, :accepted), (7, :accepted)])
  expect score.original == 21 and score.credit == 4.5 and score.recovered == 25
}

test "only an accepted correction earns anything" {
  score = scored([(8, :accepted), (6, :waiting), (2, :sent_back), (0, :not_started)])
  expect score.original == 16
    and score.recovered == 17
    and score.hoped_for == 19
    and score.if_revised == 23
    and score.if_all_corrected == 28
  expect score.outlook(:in_time) == :can_gain
}

test "recovery stops at the ceiling" {
  score = scored([(10, :not_started), (6, :accepted)])
  expect score.recovered == 17 and score.outlook(:in_time) == :nothing_to_gain(:reached_ceiling)
}

test "a score that began above the ceiling stays where it was" {
  score = scored([(10, :not_started), (8.5, :accepted)])
  expect score.recovered == 18.5 and score.outlook(:in_time) == :nothing_to_gain(:began_at_ceiling)
}

// Four of its five questions have full marks, and its ceiling is 42.5.
fn out_of_fifty(last_mark: Mark, progress: Progress) -> Score {
  scored([
    (10, :not_started),
    (10, :not_started),
    (10, :not_started),
    (10, :not_started),
    (last_mark, progress),
  ])
}

test "a score that's just under the ceiling can reach it" {
  expect out_of_fifty(2, :not_started).ceiling == 42.5
  expect out_of_fifty(each(1.99, 2, 2.49), :not_started).outlook(:in_time) == :can_gain
  expect out_of_fifty(2.5, :not_started).outlook(:in_time) == :nothing_to_gain(:began_at_ceiling)

  corrected = out_of_fifty(0, :accepted)
  expect corrected.recovered == 42.5
    and corrected.outlook(:in_time) == :nothing_to_gain(:reached_ceiling)
}

test "the total is rounded down before it's held to the ceiling" {
  expect scored([(8, :accepted)]).recovered == 8.5

  // This total is 8.5, which is the ceiling too.
  rounded = scored([(7, :accepted)])
  expect rounded.recovered == 8
    and rounded.outlook(:in_time) == :nothing_to_gain(:no_whole_point_left)
}

test "rounding never takes away part of an original score" {
  expect scored([(9.5, :accepted), (2, :not_started)]).recovered == 11.5
}

test "the corrections that are waiting may be enough by themselves" {
  expect scored([(10, :not_started), (4, :waiting), (9, :not_started)]).outlook(:in_time)
    == :enough_waiting
  expect scored([(10, :not_started), (4, :sent_back), (9, :not_started)]).outlook(:in_time)
    == :can_gain

  // This total of 25.5 is rounded down, which leaves half a point under the ceiling.
  expect scored([(10, :not_started), (5, :waiting), (8, :not_started)]).outlook(:in_time)
    == :can_gain
}

test "half a point adds nothing, but two halves do" {
  expect scored([(0, :accepted), (9, :not_started)]).outlook(:in_time)
    == :nothing_to_gain(:no_whole_point_left)
  expect scored([(0, :accepted), (9, :not_started), (9, :not_started)]).outlook(:in_time)
    == :can_gain
}

test "after the deadline only revisions can add anything, and after closing only what's waiting" {
  begun = scored([(6, :waiting), (2, :sent_back), (0, :not_started)])
  expect Timing.all.map(timing => begun.best(timing)) == [19, 14, 10]
  expect begun.outlook(:overdue) == :can_gain and begun.outlook(:closed) == :enough_waiting

  late = each(Timing.overdue, Timing.closed)
  expect scored([(0, :not_started)]).outlook(late) == :nothing_to_gain(:out_of_time)
  expect scored([(9, :not_started)]).outlook(late) == :nothing_to_gain(:began_at_ceiling)
}

expect scored([(10, :not_started)]).outlook(:in_time) == :nothing_to_gain(:full_marks)
expect scored([]).recovered == 0

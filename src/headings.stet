// Which question an imported column is for.
import unicode
import ../share/matching { match_key }
import ./setup { Question }

// Whether a heading such as 4b or Q4b has this number.
pub spec fn has_number(heading: Str, number: Str) -> Bool {
  match_key(heading) == match_key(number) or match_key(without_q(heading)) == match_key(number)
}

fn without_q(heading: Str) -> Text {
  heading.strip_prefix("Q") else heading.strip_prefix("q") else heading
}

// Returns the questions that fit a heading best, so more than one means that it's unclear. A test
// may have both a 4 and a Q4, or both a 4b and a 4B.
pub fn questions_headed(questions: [Question], heading: Str) -> List<Question> {
  claim every it in result { questions.has(it) and has_number(heading, it.label) }
  claim result.is_empty() == every it in questions { not has_number(heading, it.label) }

  // An exact number wins.
  claim if any it in questions { match_key(it.label) == match_key(heading) } {
    every it in result { match_key(it.label) == match_key(heading) }
  }

  exact = numbered(questions, heading)
  if exact.is_empty() { numbered(questions, without_q(heading)) } else { exact }
}

fn numbered(questions: [Question], number: Str) -> List<Question> {
  wanted = match_key(number)
  in_any_case = questions.filter(it => match_key(it.label) == wanted)
  in_this_case = in_any_case.filter(it => unicode.trim(it.label) == number)
  if in_this_case.is_empty() { in_any_case } else { in_this_case }
}

test "an exact number wins, and then one in the same case" {
  labels: List<setup.Label> = ["4", "Q4", " 5b ", "6b", "6B", "7ab", "7AB", "10"]
  questions = List.filled_by(labels.size, at => Question { id: at, label: labels[at], worth: 1 })
  for (heading, found) in [
    ("4", "4"),
    ("Q4", "Q4"),
    ("q4", "Q4"),
    ("QQ4", "Q4"),
    ("Q5B", " 5b "),
    ("q6B", "6B"),
    ("6b", "6b"),
    ("7Ab", "7ab,7AB"),
    ("1", ""),
    ("5", ""),
    ("Q", ""),
    ("", ""),
  ] {
    expect questions_headed(questions, heading).map(it => Text(it.label)).join(",") == found
  }
}

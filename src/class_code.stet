// The codes that students join with. They're copied from a whiteboard, so they leave out characters
// that look alike, and their case, spaces and hyphens don't matter.

const alphabet = "ABCDEFGHJKMNPQRSTUVWXYZ23456789"
const length = 8

pub fn random() -> Text {
  var code = ""
  for _ in 0..length {
    at = Random.below(alphabet.size)
    code.add(alphabet[at..at + 1])
  }

  code
}

pub fn from_typed(typed: Str) -> Text {
  typed.trim().upper_ascii().replace("-", "").replace(" ", "")
}

pub fn for_reading(code: Str) -> Text { "{code[..length / 2]}-{code[length / 2..]}" }

expect for_reading("ABCD2345") == "ABCD-2345"
expect from_typed(each("ABCD-2345", " abcd 2345\n")) == "ABCD2345"

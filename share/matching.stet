// Addresses and headings match ignoring case and surrounding spaces.
import unicode

// Two texts match if their keys are equal. Accounts' addresses are told apart in the same way.
pub fn match_key(text: Str) -> Text { unicode.fold_simple(unicode.trim(text)) }

expect match_key(each(" ZOË@Example.com\u{a0}", "zoë@example.com")) == "zoë@example.com"

// Asks before several cells of the sheet lose their points at once.
import widgets/dialog
import ../../src/marks { Entry }

// Entries that may be sent. Only `ask_if_needed` makes these.
pub type Agreed { pub readonly entries: List<Entry> }

// Returns none if the teacher cancels. The server refuses an entry whose `was` is out of date, so
// no more is erased than they were asked about.
pub fn ask_if_needed(entries: List<Entry>) -> Agreed? {
  claim if result is some(agreed) {
    agreed.entries.count(entry => entry.was is not none and entry.now is none) <= 1
      or dialog.confirm returned true
  }

  blanked = entries.count(entry => entry.was is not none and entry.now is none)
  if blanked <= 1 { return Agreed { entries } }

  is_wanted = await dialog.confirm(
    "Erase the points in {blanked.with_noun("cell", "cells")}?",
    "This can't be undone. If you cancel, nothing on the sheet will change.",
    accept: "Erase them",
    is_destructive: true,
  )

  if is_wanted { Agreed { entries } } else { none }
}

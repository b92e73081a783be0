// Phrases that several screens use.
import locale
import ../../share/points { plain }
import ../../share/correction { Mistake }
import ../../src/exams { Stage }
import ../../src/roster { Student }
import ../../share/scoring { Terms }

pub fn terms_line(terms: Terms, deadline: Moment?) -> Text {
  offer = "{terms.share}% of lost points back, up to a score of {terms.ceiling}%"
  if deadline is some(due) { "{offer} · Due {locale.date_time(due)}" } else { offer }
}

pub fn with_points<D: Decimal>(amount: D) -> Text {
  number = plain(amount)
  if number == "1" { "1 point" } else { "{number} points" }
}

pub table mistake_label(mistake: Mistake) -> Str {
  :slip    => "A careless slip"
  :misread => "Misread the question"
  :idea    => "Didn't understand the idea"
  :method  => "Used the wrong method"
  :time    => "Ran out of time"
}

pub view StageBadge(stage: Stage) {
  match stage {
    :draft => <span class="badge warning">"Not handed back"</span>
    :open => <span class="badge primary">"Handed back"</span>
    :closed => <span class="badge">"Closed"</span>
  }
}

// The mark shares the address's line, so that all of a table's rows are the same height.
pub view AddressLine(student: Student) {
  <small>
    if student.is_listed { <span class="warning">"Not joined yet"</span>" · " }
    {student.email}
  </small>
}

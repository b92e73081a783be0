// Phrases that several screens use.
import locale
import ../../src/exams { Stage }
import ../../src/setup { Setup }

pub fn terms_line(setup: Setup) -> Text {
  terms = "{setup.terms.share}% of lost points back, up to a score of {setup.terms.ceiling}%"
  if setup.deadline is some(deadline) {
    "{terms} · Due {locale.date_time(deadline)}"
  } else {
    terms
  }
}

pub view StageBadge(stage: Stage) {
  match stage {
    :draft => <span class="badge warning">"Not handed back"</span>
    :open => <span class="badge primary">"Handed back"</span>
    :closed => <span class="badge">"Closed"</span>
  }
}

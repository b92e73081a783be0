// What a teacher decides about a test. In the code a test is an exam, since `test` is Stet's word.
import ../share/points { Mark, Worth }
import ../share/scoring { Terms }
import ./state { Title }

pub type Label = Text
  where not it.is_blank() and it.char_count() <= 5, "Enter a number such as 4 or 4b."

pub type Topic = Text where it.char_count() <= 300, "Keep this to 300 characters."

// Marks and corrections go by `id`, so a question can be renumbered without losing them.
pub data Question { key id: Int, label: Label, topic: Topic = "", worth: Worth }

pub type Questions = List<Question> where 1 <= it.size <= 100, "A test has 1 to 100 questions."

pub data Setup {
  title: Title,
  terms: Terms = Terms {},
  deadline: Moment? = none,
  questions: Questions,
}

pub fn Setup.question(self, id: Int) -> Question? {
  claim if result is some(found) { found.id == id and @questions.has(found) }
  claim (result is none) == every question in @questions { question.id != id }

  @questions.first_where(question => question.id == id)
}

pub spec fn Setup.fits(self, question_id: Int, mark: Mark) -> Bool {
  @question(question_id) is some(question) and mark.units <= question.worth * 100
}

// If two questions shared an id, one correction would earn points back for both.
pub fn Setup.has_distinct_ids(self) -> Bool {
  claim result == @questions.all_distinct(question => question.id)

  var ids = Set<Int>()
  for at, question in @questions {
    invariant every id in ids {
      any earlier in 0..at { @questions[earlier].id == id }
    }

    if ids.has(question.id) { return false }
    ids.add(question.id)
  }

  true
}

pub fn Setup.is_overdue(self, now: Moment) -> Bool {
  @deadline is some(deadline) and now > deadline
}

// All that scores depend on in the questions, which is each one's id and worth.
pub fn Setup.worths(self) -> List<(Int, Worth)> {
  claim result.size == @questions.size
  claim every at in 0..result.size { result[at] == (@questions[at].id, @questions[at].worth) }

  @questions.map(question => (question.id, question.worth))
}

pub proof fn only_worths_matter(was: Setup, now: Setup) {
  claim if was.worths() == now.worths() {
    every id: Int { was.question(id)?.worth == now.question(id)?.worth }
  }
}

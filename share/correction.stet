// A correction of one question, with everything that the student and the teacher have written.
import json { Json }
import ./scoring { Progress }

pub type Mistake = slip | misread | idea | method | time

pub type Explanation = Text
  where not it.is_blank() and it.char_count() <= 2_000,
    "Explain what went wrong, in up to 2,000 characters."

pub type Solution = Text
  where not it.is_blank() and it.char_count() <= 5_000,
    "Write your new solution, in up to 5,000 characters."

pub type Note = Text where it.char_count() <= 2_000, "Keep the note to 2,000 characters."

pub data Work { mistake: Mistake, explanation: Explanation, solution: Solution }
pub data Attempt { work: Work, sent_at: Moment }

pub type Verdict = accepted | sent_back

pub data Review { verdict: Verdict, note: Note, at: Moment }
  where verdict is :accepted or not note.is_blank()

pub data Round { attempt: Attempt, review: Review }

// `earlier` has the attempts that were sent back and then revised, oldest first.
pub data Correction { earlier: List<Round> = [], latest: Attempt, review: Review? = none }

// The student and their teacher are both sent all of it.
pub Correction is Json

pub fn Correction.progress(self) -> Progress {
  claim (result is :waiting) == (@review is none)
  claim (result is :sent_back) == (@review?.verdict == :sent_back)
  claim (result is :accepted) == (@review?.verdict == :accepted)

  match @review?.verdict {
    none => :waiting
    some(:sent_back) => :sent_back
    some(:accepted) => :accepted
  }
}

pub fn Correction.attempt_count(self) -> Int { @earlier.size + 1 }

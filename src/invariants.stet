// What has to be true of all the saved rows. `State.invariants` tests the rows that a change
// touches, and a new release tests them all before it starts.
part of state

inline fn question_ids_differ(before: State, after: State) -> Bool {
  after.exams.all_new_values(before.exams, exam => exam.setup, setup => setup.has_distinct_ids())
}

// Either a new test or the removal of its class could break this.
inline fn exams_have_classes(before: State, after: State) -> Bool {
  after.exams.all_new_values(before.exams, exam => exam.class_id, id => after.classes.has(id))
    and after.classes.all_changes(before.classes, (id, _, new_class) => {
      new_class is not none or after.exams.count_by(it => it.class, id) == 0
    })
}

// A new correction, a mark that's removed or a question that's added could each break this.
inline fn corrected_papers_stay_entered(before: State, after: State) -> Bool {
  after.corrections.all_changes(before.corrections, (key, old_row, _) => {
    old_row is not none or after.is_all_entered(key.0, key.1)
  })
    and after.marks.all_changes(before.marks, (key, _, new_mark) => {
      new_mark is not none or after.corrections.count_under((key.0, key.1)) == 0
    })
    and after.exams.all_changes(before.exams, (id, old_exam, new_exam) => {
      was = old_exam else return true
      not after.is_corrected(id)
        or (new_exam is some(now) and now.setup.worths() == was.setup.worths())
    })
}

// What the three parts above come to. So an accepted correction always has a score to show in.
spec fn State.all_corrected_papers_are_entered(self) -> Bool {
  every key: AnswerKey {
    if @corrections.row(key) is not none { @has_every_mark(key.0, key.1) }
  }
}

pub proof fn corrected_papers_are_entered_at_first() {
  claim State {}.all_corrected_papers_are_entered()
}

fn State.is_all_entered(self, exam_id: Str, student_id: Str) -> Bool {
  claim result == @has_every_mark(exam_id, student_id)

  exam = @exams.get(exam_id) else return false
  exam.setup.questions.all(question => @marks.has((exam_id, student_id, question.id)))
}

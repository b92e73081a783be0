// What has to be true of all the saved rows. `State.invariants` tests the rows that a change
// touches, and a new release tests them all before it starts.
part of state

inline fn question_ids_differ(before: State, after: State) -> Bool {
  after.exams.all_new_values(before.exams, exam => exam.setup, setup => setup.has_distinct_ids())
}

// Either a new test or the removal of its class could break this.
inline fn exams_have_classes(before: State, after: State) -> Bool {
  after.exams.all_new_values(before.exams, exam => exam.class_id, id => after.classes.has(id))
    and after.classes.all_changes(before.classes, (id, _, new_class) => {
      new_class is not none or after.exams.count_by(it => it.class, id) == 0
    })
}

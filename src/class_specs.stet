// What claims say about seats and classes. This is a part of the state module because a claim that
// nothing else has changed has to take in its private tables.
part of state

// ## Who takes a test

pub spec fn State.takes_exam(self, exam_id: Str, student_id: Str) -> Bool {
  @exams.get(exam_id) is some(exam) and @seats.has((exam.class_id, student_id))
}

pub spec fn State.seat_for(self, exam_id: Str, student_id: Str) -> Seat? {
  @seats.row(((try @exams.row(exam_id)).class_id, student_id))
}

pub spec fn State.has_been_handed_back(self, exam_id: Str, student_id: Str) -> Bool {
  @seat_for(exam_id, student_id)?.is_listed == false and @exams.get(exam_id)?.stage != :draft
}

// ## What a change leaves alone

pub spec fn State.only_changed_seats(self, before: State) -> Bool {
  identical(self, State { ..before, seats: @seats })
}

pub spec fn State.only_added_listed(self, before: State, class_id: Str) -> Bool {
  @only_changed_seats(before) and every key: (Text, Text) {
    identical(@seats.row(key), before.seats.row(key))
      or (key.0 == class_id and before.seats.row(key) is none and @is_listed(class_id, key.1))
  }
}

pub spec fn State.only_changed_class(self, before: State, id: Str) -> Bool {
  identical(self, State { ..before, classes: @classes })
    and @classes.differs_only_at(before.classes, id)
}

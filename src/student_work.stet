// The only way to the saved marks and corrections. Their tables are private to this module, since
// even a key, a count or an index says who has corrected what.
part of state

// ## What's saved
// Only claims can call these, so they needn't ask who the user is.

pub spec fn State.saved_mark(self, key: AnswerKey) -> Mark? { some(contents(try @marks.row(key))) }

pub spec fn State.saved_correction(self, key: AnswerKey) -> Correction? {
  some(contents(try @corrections.row(key)))
}

pub spec fn State.has_every_mark(self, exam_id: Str, student_id: Str) -> Bool {
  @exams.row(exam_id) is some(exam) and every question in exam.setup.questions {
    @marks.row((exam_id, student_id, question.id)) is not none
  }
}

pub spec fn State.has_any_mark(self, exam_id: Str, student_id: Str) -> Bool {
  any key: AnswerKey { key.0 == exam_id and key.1 == student_id and @marks.has(key) }
}

pub spec fn State.is_work_of(self, key: AnswerKey, class_id: Str, student_id: Str) -> Bool {
  key.1 == student_id and @exams.row(key.0)?.class_id == class_id
}

// Whether nothing has happened since `before`, except that some of this test's marks have gone.
pub spec fn State.only_lost_marks(self, before: State, exam_id: Str) -> Bool {
  identical(self, State { ..before, marks: @marks }) and every key: AnswerKey {
    identical(@marks.row(key), before.marks.row(key))
      or (key.0 == exam_id and @marks.row(key) is none)
  }
}

// Whether each of a listed student's marks in this class has gone to an empty cell of the other
// student's, for the same test and question, and every other mark is as it was.
pub spec fn State.has_moved_marks(
  self,
  before: State,
  class_id: Str,
  listed_id: Str,
  student_id: Str,
) -> Bool {
  every key: AnswerKey {
    if before.is_work_of(key, class_id, listed_id) {
      @marks.row(key) is none
    } else if before.is_work_of(key, class_id, student_id)
        and before.marks.row((key.0, listed_id, key.2)) is some(was) {
      before.marks.row(key) is none
        and @marks.row(key) is some(now)
        and now.owner == student_id
        and contents(now) == contents(was)
    } else {
      identical(@marks.row(key), before.marks.row(key))
    }
  }
}

// Whether every correction is as it was, and so is every mark that wasn't a listed student's.
pub spec fn State.keeps_joined_work(self, before: State) -> Bool {
  identical(@corrections, before.corrections) and every key: AnswerKey {
    if before.saved_mark(key) is some(mark) and before.seat_for(key.0, key.1)?.is_listed != true {
      @saved_mark(key) == mark
    }
  }
}

pub spec fn State.only_changed_correction(self, before: State, key: AnswerKey) -> Bool {
  identical(self, State { ..before, corrections: @corrections })
    and @corrections.differs_only_at(before.corrections, key)
}

// Any marks and corrections may differ, or be missing, unless they're the user's own or on a test
// of theirs. This doesn't call `may_see_work`, or a mistake there would change both.
pub spec fn State.differs_only_in_others_work(self, other: State, user: User) -> Bool {
  identical(self, State { ..other, marks: @marks, corrections: @corrections })
    and every key: AnswerKey {
      if key.1 == user.id or @teaches_exam(Actor(user), key.0) {
        identical(@marks.row(key), other.marks.row(key))
          and identical(@corrections.row(key), other.corrections.row(key))
      }
    }
}

// ## For the student and their teacher

pub fn State.may_see_work(self, user: User, exam_id: Str, student_id: Str) -> Bool {
  // Nobody sees another's work, unless they're a teacher and the class is theirs. Students see
  // their own exactly while they're in the class and the test is handed back.
  claim result
    == (@teaches_exam(Actor(user), exam_id)
      or (student_id == user.id and @has_been_handed_back(exam_id, user.id)))

  // A listed student's points are for the teacher alone.
  claim if result and @seat_for(exam_id, student_id)?.is_listed == true {
    @teaches_exam(Actor(user), exam_id)
  }

  exam = @exams.get(exam_id) else return false
  @teaches(Actor(user), exam.class_id)
    or (student_id == user.id and access.is_handed_back_to(self, user, exam))
}

// Returns none if it hasn't been entered, or if the user may not see it.
pub fn State.mark(self, user: User, key: AnswerKey) -> Mark? {
  claim result == if @may_see_work(user, key.0, key.1) { @saved_mark(key) } else { none }

  (exam_id, student_id, _) = key
  if not @may_see_work(user, exam_id, student_id) { return none }
  stored = try @marks.get(key)
  some(stored.read(private_rows.read_as(student_id)) else panic("a row is under its owner's id"))
}

// Returns none if there isn't one, or if the user may not see it.
pub fn State.correction(self, user: User, key: AnswerKey) -> Correction? {
  claim result == if @may_see_work(user, key.0, key.1) { @saved_correction(key) } else { none }

  (exam_id, student_id, _) = key
  if not @may_see_work(user, exam_id, student_id) { return none }
  stored = try @corrections.get(key)
  some(stored.read(private_rows.read_as(student_id)) else panic("a row is under its owner's id"))
}

// ## For the test's teacher
// Each caller has to prove that the user is that teacher.

pub fn State.marked_keys(self, user: User, exam_id: Str) -> List<AnswerKey> {
  proved require @teaches_exam(Actor(user), exam_id)

  @marks.all().under(exam_id).keys()
}

pub fn State.mark_count(self, user: User, exam_id: Str, student_id: Str) -> Int {
  proved require @teaches_exam(Actor(user), exam_id)
  claim (result > 0) == @has_any_mark(exam_id, student_id)

  @marks.count_under((exam_id, student_id))
}

pub fn State.has_corrections(self, user: User, exam_id: Str) -> Bool {
  proved require @teaches_exam(Actor(user), exam_id)

  @is_corrected(exam_id)
}

pub fn State.has_corrections_from(self, user: User, exam_id: Str, student_id: Str) -> Bool {
  proved require @teaches_exam(Actor(user), exam_id)

  @corrections.count_under((exam_id, student_id)) > 0
}

pub fn State.waiting_keys(self, user: User, exam_id: Str) -> List<AnswerKey> {
  proved require @teaches_exam(Actor(user), exam_id)
  claim every key: AnswerKey {
    result.has(key)
      == (key.0 == exam_id and @saved_correction(key) is some(sent) and sent.review is none)
  }

  @corrections.all_with_key(it => it.waiting, exam_id).keys()
}

// ## Saving
// These give nothing back, and `State.rules` says who may use them.

pub fn State.set_mark(edit self, key: AnswerKey, mark: Mark?) {
  if mark is some(given) { @marks.put(key, Private(key.1, given)) } else { @marks.remove(key) }
}

pub fn State.set_correction(edit self, key: AnswerKey, take sent: Correction) {
  @corrections.put(key, Private(key.1, sent))
}

// Gives a listed student's points to a student who has joined. They can't have any on the same
// test.
pub fn State.move_marks(edit self, class_id: Str, listed_id: Str, student_id: Str) {
  proved require @is_listed(class_id, listed_id) and listed_id != student_id
  claim identical(self, State { ..old self, marks: @marks })
  claim @has_moved_marks(old self, class_id, listed_id, student_id)
  claim @has_no_corrections(class_id, listed_id)

  keys = @listed_keys(class_id, listed_id)
  for done, key in keys {
    invariant identical(self, State { ..old self, marks: @marks })
    invariant every other: AnswerKey {
      if keys[..done].has(other) {
        @marks.row(other) is none
      } else if other.1 == student_id and keys[..done].has((other.0, listed_id, other.2)) {
        (old self).marks.row(other) is none
          and (old self).marks.row((other.0, listed_id, other.2)) is some(was)
          and @marks.row(other) is some(now)
          and now.owner == student_id
          and contents(now) == contents(was)
      } else {
        identical(@marks.row(other), (old self).marks.row(other))
      }
    }

    stored = @marks.get(key) else panic("each of these keys has a mark")
    target: AnswerKey = (key.0, student_id, key.2)
    if @marks.has(target) { panic("the two rows have no test in common") }
    @marks.remove(key)
    @marks.put(target, Private(student_id, contents(stored)))
  }
}

pub fn State.erase_marks(edit self, class_id: Str, listed_id: Str) {
  proved require @is_listed(class_id, listed_id)
  claim identical(self, State { ..old self, marks: @marks })
  claim every key: AnswerKey {
    if @is_work_of(key, class_id, listed_id) {
      @marks.row(key) is none and @corrections.row(key) is none
    } else {
      identical(@marks.row(key), (old self).marks.row(key))
    }
  }

  keys = @listed_keys(class_id, listed_id)
  for done, key in keys {
    invariant identical(self, State { ..old self, marks: @marks })
    invariant every other: AnswerKey {
      if keys[..done].has(other) {
        @marks.row(other) is none
      } else {
        identical(@marks.row(other), (old self).marks.row(other))
      }
    }

    @marks.remove(key)
  }
}

// ## Finding a listed student's work
// These don't ask who the user is, so they're private to this module.

spec fn State.has_no_corrections(self, class_id: Str, student_id: Str) -> Bool {
  every key: AnswerKey {
    if @is_work_of(key, class_id, student_id) { @corrections.row(key) is none }
  }
}

fn State.listed_keys(self, class_id: Str, listed_id: Str) -> List<AnswerKey> {
  claim every key: AnswerKey {
    result.has(key) == (@is_work_of(key, class_id, listed_id) and @marks.row(key) is not none)
  }

  claim @has_no_corrections(class_id, listed_id)

  var found = List<AnswerKey>()
  exam_ids = @exams.all_with_key(it => it.class, class_id).keys()
  prove every id: Text { exam_ids.has(id) == (@exams.row(id)?.class_id == class_id) }
  for done, exam_id in exam_ids {
    invariant every key: AnswerKey {
      found.has(key)
        == (exam_ids[..done].has(key.0) and key.1 == listed_id and @marks.row(key) is not none)
    }

    invariant every key: AnswerKey {
      if exam_ids[..done].has(key.0) and key.1 == listed_id { @corrections.row(key) is none }
    }

    if @corrections.count_under((exam_id, listed_id)) > 0 {
      panic("only a student who has joined can send a correction")
    }

    found.append(@marks.all().under((exam_id, listed_id)).keys())
  }

  found
}

// The rules about how saved rows may change. `State.rules` holds every change to each of them.
import ./roles { Actor }
import ./state { State }

pub fn sets_own_name(before: State, after: State, actor: Actor) -> Bool {
  actor.is_teacher() or after.names.all_changes(before.names, (id, _, _) => id == actor.id)
}

pub fn changes_own_classes(before: State, after: State, actor: Actor) -> Bool {
  after.classes.all_changes(before.classes, (_, old_class, new_class) => {
    old_class?.is_taught_by(actor) != false and new_class?.is_taught_by(actor) != false
  })
}

pub fn seats_are_chosen(before: State, after: State, actor: Actor) -> Bool {
  after.seats.all_changes(before.seats, (key, _, new_seat) => {
    (class_id, student_id) = key
    if new_seat is none { return before.teaches(actor, class_id) }

    // A teacher with a seat in their own class could accept their own corrections.
    student_id == actor.id
      and after.classes.get(class_id) is some(class)
      and class.teacher_id != actor.id
  })
}

pub fn changes_own_exams(before: State, after: State, actor: Actor) -> Bool {
  after.exams.all_old_rows(before.exams, exam => before.teaches(actor, exam.class_id))
    and after.exams.all_new_values(
      before.exams,
      exam => exam.class_id,
      id => after.teaches(actor, id),
    )
}

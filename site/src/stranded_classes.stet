// The admins' list of classes that have lost their teacher.
import widgets/dialog
import widgets/toasts
import ../../src/people { Person }
import ../../src/stranded { StrandedClass }

// `teachers` has those who may take one.
pub view StrandedClasses(teachers: List<Person>) {
  live classes = Server.stranded.list()

  <div class="card stack stranded">
    <h2>"Stranded classes"</h2>
    if @classes is some(classes) {
      if classes.is_empty() {
        <p class="muted">
          "There are none. A class is listed here if its teacher is disabled or made a student."
        </p>
      }
      for class in classes { <HandOnForm listed={class} teachers={teachers}/> }
    }
  </div>
}

view HandOnForm(listed: StrandedClass, teachers: List<Person>) {
  fn hand_on(teacher_id: Text) {
    heir = teachers.first_where(it => it.id == teacher_id) else panic("only these are offered")
    detail = "{heir.email} will see all of its students' work. {listed.teacher_name} won't get it back by being restored."
    if await dialog.confirm("Hand {listed.name} to {heir.name}?", detail, accept: "Hand it on") {
      await Server.stranded.hand_on(listed.id, teacher_id)
      toasts.show("{heir.name} now teaches {listed.name}", kind: :success)
    }
  }

  <form key={listed.id} on.submit={await hand_on(form)}>
    <span class="two-lines"><b>{listed.name}</b><small>{listed.teacher_name}</small></span>
    <label>
      "New teacher"
      <select name="teacher_id" required>
        <option value="">"Choose someone"</option>
        for teacher in teachers {
          <option value={teacher.id}>"{teacher.name} ({teacher.email})"</option>
        }
      </select>
    </label>
    <button aria-label="Hand on {listed.name}">"Hand on"</button>
  </form>
}

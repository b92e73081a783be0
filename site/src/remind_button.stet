// Shows who would be reminded of a test, and mails them once the teacher confirms.
import icons { Icon }
import locale
import widgets/dialog
import widgets/toasts
import ../../src/exams { ExamDetails }
import ../../src/reminders
import ../../src/roster { Student }
import ./wording { AddressLine }

pub view RemindButton(exam: ExamDetails, has_listed: Bool) {
  // This isn't a live query, or a name could be added just as the teacher confirms.
  var shown: List<Student>? = none

  fn send(students: List<Student>) {
    ids = students.map(it => it.id)
    count = await Server.reminders.send(exam.id, ids, locale.zone_name() else "UTC")
    @shown = none
    if count == 0 {
      toasts.show("Nobody was reminded, since they no longer qualify")
    } else {
      toasts.show("{count.with_noun("student was", "students were")} reminded", kind: :success)
    }
  }

  <button on.click={@shown = await Server.reminders.preview(exam.id)}>
    <Icon name={icons.mail}/>"Remind students"
  </button>
  if @shown is some(students) {
    <dialog.Dialog aria-label="Reminders" on.close={@shown = none}>
      <form on.submit={await send(students)}>
        <hgroup>
          if students.is_empty() {
            <h2>"There's nobody to remind"</h2>
          } else {
            <h2>"Remind {students.size.with_noun("student", "students")}?"</h2>
          }
          <p>"{exam.class_name} · {exam.setup.title}"</p>
        </hgroup>
        <p class="muted">
          "Reminders are for those who could still gain by sending or revising a correction. Each gets an email with their scores and a link to their paper."
          if has_listed { " Students who haven't joined yet don't get one." }
        </p>
        if not students.is_empty() {
          <ul class="list recipients" tabindex="0" aria-label="Students to remind">
            for student in students {
              <li>
                <span class="two-lines"><b>{student.name}</b><AddressLine student={student}/></span>
              </li>
            }
          </ul>
        }
        <footer>
          <button type="button" on.click={@shown = none}>
            if students.is_empty() { "Close" } else { "Cancel" }
          </button>
          if not students.is_empty() { <button class="primary">"Send reminders"</button> }
        </footer>
      </form>
    </dialog.Dialog>
  }
}

// Changes a listed student's address. If the new one is a joined student's, their rows become one.
import calls
import editing { Draft }
import widgets/dialog
import ../../share/matching { match_key }
import ../../src/listing
import ../../src/roster { Student }
import ./layout { Field }

pub view AddressDialog(class_id: Text, student: Student, students: List<Student>, on.close) {
  var draft = Draft.of(student.email)
  live typed = match_key(@draft.value() else "")
  live joined = students.first_where(it => not it.is_listed and match_key(it.email) == @typed)
  live decision = calls.deciding_on(student)

  fn merge(other: Student) {
    detail = "{other.name} has joined as {other.email}. The one row will be named {student.name}, and they'll see the points of both. This can't be undone."
    if await dialog.confirm("Merge with {other.name}?", detail, accept: "Merge the rows") {
      await Server.listing.merge(class_id, @decision.seen, other.id)
      await on.close()
    }
  }

  <dialog.Dialog aria-label="Change an address" on.close={on.close()}>
    <form
      edits={edit @draft}
      key={student.id}
      on.submit={
        if @joined is some(other) {
          await merge(other)
        } else {
          await Server.listing.change_address(class_id, student.id, form)
          await on.close()
        }
      }
    >
      <hgroup><h2>"Change an address"</h2><p>{student.name}</p></hgroup>
      <Field label="Email" inputmode="email" value={edit @draft} required autocomplete="off"/>
      <p class="muted">
        "Whoever joins with this address takes the row and its points. If they've already joined with it, you can merge the two rows."
      </p>
      <footer>
        <button type="button" on.click={on.close()}>"Cancel"</button>
        <button class="primary">"Save address"</button>
      </footer>
    </form>
  </dialog.Dialog>
}

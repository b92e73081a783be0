// Importing a class list.
import router
import extra/data_table
import widgets/toasts
import ../../src/class_list
import ../../src/listing { NewStudent }
import ../../src/roster
import ./import_form { ConfirmButton, FindingLists, ImportForm }
import ./layout { BackLink, Shell }

view ListImportScreen(id: Text) at "/classes/{id}/import" in Shell {
  live class = await Server.roster.show(id)

  fn save(students: List<NewStudent>) {
    added = await Server.listing.add(id, copy students)
    toasts.show("{added.with_noun("student", "students")} listed", kind: :success)
    router.push("/classes/{id}")
  }

  <title>"Import a class list"</title>
  <BackLink href="/classes/{id}">{@class.class_name}</BackLink>
  <h1>"Import a class list"</h1>
  <ImportForm fetch={text => await Server.class_list.preview(id, text)}>
    "It needs columns headed Name and Email, and can have up to 200 students. No mail is sent, and they still join with the class code."
    view preview(found) {
      <dl class="stats">
        <div><dt>"To add"</dt><dd>"{found.to_add.size}"</dd></div>
        <div><dt>"Already there"</dt><dd>"{found.already_there.size}"</dd></div>
      </dl>
      <FindingLists findings={found.review}/>
      if not found.to_add.is_empty() { <NewStudentTable students={found.to_add}/> }
      if not found.already_there.is_empty() {
        <p class="muted">
          "Already on the roster, and staying as they are: {found.already_there.join(", ")}"
        </p>
      }
      <ConfirmButton
        disabled={found.to_add.is_empty() or not found.review.problems.is_empty()}
        on.click={await save(found.to_add)}
      />
    }
  </ImportForm>
}

view NewStudentTable(students: List<NewStudent>) {
  live columns = [data_table.column("name", "Name"), data_table.column("email", "Email")]
  live table = data_table.table(students, student => student.email, @columns, is_paged: false)

  <div class="card">
    <data_table.Table table={@table} label="Students to add" style.max-height="50vh"/>
  </div>
}

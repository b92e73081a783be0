// A class's code and students, for its teacher.
import editing { Draft }
import icons { Icon }
import router
import extra/data_table
import widgets/dialog
import widgets/toasts
import ../../src/classes { Title }
import ../../src/roster { Student }
import ./address_dialog { AddressDialog }
import ./layout { BackLink, Field, Shell }

view ClassScreen(id: Text) at "/classes/{id}" in Shell {
  live class = await Server.roster.show(id)

  <title>{@class.class_name}</title>
  <BackLink href="/">"Your classes"</BackLink>
  <header>
    <hgroup>
      <h1>{@class.class_name}</h1>
      <p>{@class.students.size.with_noun("student", "students")}</p>
    </hgroup>
    <div class="row">
      <a class="button" href="/classes/{id}/import">
        <Icon name={icons.upload}/>"Import class list"
      </a>
      <a class="button primary" href="/classes/{id}/new-test">
        <Icon name={icons.plus}/>"New test"
      </a>
    </div>
  </header>
  <div class="with-aside">
    <StudentTable class_id={id} students={@class.students}/>
    <aside class="stack">
      <CodeCard class_id={id} code={@class.code}/>
      <ClassSettings id={id} name={@class.class_name}/>
    </aside>
  </div>
}

view StudentTable(class_id: Text, students: List<Student>) {
  live columns = [
    data_table.column("name", "Name"),
    data_table.column("email", "Email"),
    data_table.actions_column("Change or remove", width: 132),
  ]
  live table = data_table.table(students, student => student.id, @columns, is_paged: false)
  var renaming_id: Text? = none
  var readdressing_id: Text? = none

  fn remove(student: Student) {
    detail = if student.is_listed {
      "They haven't joined yet, so all their points will be erased. This can't be undone."
    } else {
      "Their work is kept, and comes back if they join again. To keep them out, change the class code too."
    }

    if await dialog.confirm(
      "Remove {student.name}?",
      detail,
      accept: "Remove",
      is_destructive: true,
    ) {
      await Server.roster.remove(class_id, student.id)
    }
  }

  <div class="card">
    <data_table.Table
      table={@table}
      label="Students"
      empty="Nobody has joined yet. Give your students the class code, or import your class list."
    >
      view cell(student, field) {
        if field == "actions" {
          <span class="student-buttons">
            if student.is_listed {
              <button
                class="ghost icon small"
                aria-label="Change the address of {student.name}"
                on.click={@readdressing_id = student.id}
              >
                <Icon name={icons.at_sign}/>
              </button>
            }
            <button
              class="ghost icon small"
              aria-label="Rename {student.name}"
              on.click={@renaming_id = student.id}
            >
              <Icon name={icons.pencil}/>
            </button>
            <button
              class="ghost icon small"
              aria-label="Remove {student.name}"
              on.click={await remove(student)}
            >
              <Icon name={icons.user_minus}/>
            </button>
          </span>
        } else if field == "name" and student.is_listed {
          <span class="listed-name">
            <span>{student.name}</span><span class="badge warning">"Not joined yet"</span>
          </span>
        } else {
          "{@table.cell_text(student, field)}"
        }
      }
    </data_table.Table>
  </div>
  if students.first_where(it => it.id == @renaming_id) is some(student) {
    <RenameDialog class_id={class_id} student={student} on.close={@renaming_id = none}/>
  }
  if students.first_where(it => it.id == @readdressing_id) is some(student) {
    <AddressDialog
      class_id={class_id}
      student={student}
      students={students}
      on.close={@readdressing_id = none}
    />
  }
}

view RenameDialog(class_id: Text, student: Student, on.close) {
  var draft = Draft.of(student.name)

  <dialog.Dialog aria-label="Rename a student" on.close={on.close()}>
    <form
      edits={edit @draft}
      key={student.id}
      on.submit={
        await Server.roster.rename(class_id, student.id, form)
        await on.close()
      }
    >
      <hgroup><h2>"Rename a student"</h2><p>{student.email}</p></hgroup>
      <Field label="Name in this class" value={edit @draft} required autocomplete="off"/>
      <p class="muted">"The points sheet is in order of name, so this may move their row."</p>
      <footer>
        <button type="button" on.click={on.close()}>"Cancel"</button>
        <button class="primary">"Save name"</button>
      </footer>
    </form>
  </dialog.Dialog>
}

view CodeCard(class_id: Text, code: Text) {
  fn copy_code() {
    if await Clipboard.write(code) {
      toasts.show("Code copied")
    } else {
      toasts.show("The browser wouldn't copy it.", kind: :error)
    }
  }

  fn change_code() {
    detail = "The old code will stop working. Students who have joined will stay."
    if await dialog.confirm("Change the code?", detail, accept: "Change it") {
      await Server.classes.change_code(class_id)
    }
  }

  <div class="card stack">
    <h2>"Class code"</h2>
    <p class="class-code">{code}</p>
    <p class="muted">"Students create an account on this site, and then enter this code."</p>
    <div class="row">
      <button on.click={await copy_code()}><Icon name={icons.clipboard}/>"Copy"</button>
      <button class="ghost" on.click={await change_code()}>"Change code"</button>
    </div>
  </div>
}

view ClassSettings(id: Text, name: Title) {
  var draft = Draft.of(name)

  fn delete() {
    if await dialog.confirm("Delete {name}?", accept: "Delete", is_destructive: true) {
      await Server.classes.delete(id)
      router.push("/")
    }
  }

  <form class="card" edits={edit @draft} key={id} on.submit={await Server.classes.rename(id, form)}>
    <Field label="Class name" value={edit @draft} required/>
    <div class="row">
      <button>"Rename"</button>
      <button type="button" class="ghost" on.click={await delete()}>"Delete class"</button>
    </div>
  </form>
}

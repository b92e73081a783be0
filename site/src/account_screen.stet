// A user's own account.
import editing { Draft }
import ../../src/account
import ./layout { Field, Shell }

view AccountScreen() at "/account" in Shell {
  live name = await Server.account.my_name()
  var draft = Draft.of(@name)

  <title>"Your account"</title>
  <h1>"Your account"</h1>
  <form
    class="card short-form"
    edits={edit @draft}
    key={1}
    on.submit={await Server.account.rename(form)}
  >
    <Field label="Name" value={edit @draft} required autocomplete="name"/>
    <p class="muted">
      "In a class that you've already joined, only its teacher can change your name."
    </p>
    <button>"Change name"</button>
  </form>
  <PasswordForm/>
}

view PasswordForm() {
  var is_changed = false

  <form
    class="card short-form"
    on.submit={
      @is_changed = false
      await Server.account.change_password(form)
      form.reset()
      @is_changed = true
    }
  >
    <Field
      label="Current password"
      name="old_password"
      type="password"
      required
      autocomplete="current-password"
    />
    <Field
      label="New password"
      name="new_password"
      type="password"
      required
      autocomplete="new-password"
    />
    <button>"Change password"</button>
    <p role="status">
      if @is_changed { "Your password has been changed." }
    </p>
  </form>
}

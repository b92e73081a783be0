// The first screen, which has someone's classes.
import ../../src/account
import ../../src/classes
import ./layout { Field, Shell }

view HomeScreen() at "/" in Shell {
  live is_teacher = await Server.account.is_teacher()
  live taught = await Server.classes.taught()

  <title>"Your classes"</title>
  <h1>"Your classes"</h1>
  for class in @taught { <h2>{class.name}</h2> }
  if @is_teacher { <StartClassForm/> }
}

view StartClassForm() {
  <form
    class="card one-field"
    on.submit={
      _ = await Server.classes.start(form)
      form.reset()
    }
  >
    <Field
      label="Class name"
      name="name"
      placeholder="Algebra II, period 3"
      required
      autocomplete="off"
    />
    <button>"Start a class"</button>
  </form>
}

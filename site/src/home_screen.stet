// The first screen, which has someone's classes.
import router
import ../../src/account
import ../../src/classes
import ../../src/roster
import ./layout { Field, Shell }

view HomeScreen() at "/" in Shell {
  live is_teacher = await Server.account.is_teacher()
  live taught = await Server.classes.taught()
  live joined = await Server.classes.attended()

  <title>"Your classes"</title>
  <h1>"Your classes"</h1>
  for class in @taught { <h2><a href="/classes/{class.id}">{class.name}</a></h2> }
  for class in @joined { <h2>{class.name}</h2> }
  if @is_teacher { <StartClassForm/> } else { <JoinClassForm/> }
}

view StartClassForm() {
  <form
    class="card one-field"
    on.submit={
      id = await Server.classes.start(form)
      router.push("/classes/{id}")
    }
  >
    <Field
      label="Class name"
      name="name"
      placeholder="Algebra II, period 3"
      required
      autocomplete="off"
    />
    <button>"Start a class"</button>
  </form>
}

view JoinClassForm() {
  <form
    class="card one-field"
    on.submit={
      await Server.roster.join(form)
      form.reset()
    }
  >
    <Field
      label="Class code"
      name="code"
      placeholder="From your teacher"
      required
      autocomplete="off"
    />
    <button>"Join a class"</button>
  </form>
}

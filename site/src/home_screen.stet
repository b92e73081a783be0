// The first screen, which has someone's classes and the tests in each.
import icons { Icon }
import locale
import router
import ../../share/points { plain }
import ../../src/account
import ../../src/classes
import ../../src/home { JoinedClass, SetExam, TakenExam, TaughtClass }
import ../../src/roster
import ./layout { Field, Shell }
import ./score_views { ScoreBar }
import ./wording { StageBadge, with_points }

view HomeScreen() at "/" in Shell {
  live is_teacher = await Server.account.is_teacher()
  live taught = await Server.home.taught()
  live attended = await Server.home.attended()

  <title>"Your classes"</title>
  <hgroup>
    <h1>"Your classes"</h1>
    if @taught.is_empty() and @attended.is_empty() { <p>{first_step(@is_teacher)}</p> }
  </hgroup>
  for class in @taught { <TaughtSection taught={class}/> }
  for class in @attended { <JoinedSection joined={class}/> }
  <section>
    if @is_teacher { <StartClassForm/> } else { <JoinClassForm/> }
  </section>
}

table first_step(is_teacher: Bool) -> Str {
  true  => "Start a class, and you'll get a code for your students to join with."
  false => "Enter the code from your teacher. If you're a teacher, ask an admin to give you that role."
}

view TaughtSection(taught: TaughtClass) {
  <section>
    <header>
      <h2>{taught.name}</h2>
      <div class="row">
        <a class="button ghost" href="/classes/{taught.id}">
          <Icon name={icons.users}/>{taught.student_count.with_noun("student", "students")}
        </a>
        <a class="button" href="/classes/{taught.id}/new-test">
          <Icon name={icons.plus}/>"New test"
        </a>
      </div>
    </header>
    if taught.exams.is_empty() {
      <p class="muted">"No tests yet. Add one when you've marked the papers."</p>
    }
    <div class="tiles">
      for exam in taught.exams {
        <SetTile exam={exam} student_count={taught.student_count}/>
      }
    </div>
  </section>
}

view SetTile(exam: SetExam, student_count: Int) {
  <a class="card tile" href="/tests/{exam.id}">
    <h3>{exam.title}</h3>
    <p class="muted">
      "{exam.papers_entered} of {student_count.with_noun("paper", "papers")} entered"
    </p>
    <div class="row">
      <StageBadge stage={exam.stage}/>
      if exam.waiting > 0 {
        <span class="badge warning">"{exam.waiting} to review"</span>
      }
      if exam.stage is :open { <Due deadline={exam.deadline}/> }
    </div>
  </a>
}

view JoinedSection(joined: JoinedClass) {
  <section>
    <hgroup><h2>{joined.name}</h2><p>{joined.teacher_name}</p></hgroup>
    if joined.exams.is_empty() { <p class="muted">"No tests have been handed back yet."</p> }
    <div class="tiles">
      for exam in joined.exams { <TakenTile exam={exam}/> }
    </div>
  </section>
}

view TakenTile(exam: TakenExam) {
  <a class="card tile" href="/papers/{exam.id}">
    <h3>{exam.title}</h3>
    if exam.score is some(score) {
      <p class="tile-score">
        <b>{plain(score.original)}</b>
        if score.gain() > 0 { " → " <b class="success">{plain(score.recovered)}</b> }
        " / {plain(score.possible)}"
      </p>
      <ScoreBar score={score}/>
      <div class="row">
        if exam.to_revise > 0 {
          <span class="badge warning">"{exam.to_revise} to revise"</span>
        }
        if exam.waiting > 0 { <span class="badge">"{exam.waiting} waiting"</span> }
        match (score.outlook(exam.timing), exam.timing) {
          (:nothing_to_gain(limit), _) if limit is not :out_of_time => <span class="badge success">
            "Nothing more to earn"
          </span>
          (_, :closed) => <span class="badge">"Closed"</span>
          (_, :overdue) => <span class="badge">"Deadline passed"</span>
          (:enough_waiting, :in_time) => <span class="badge success">"Enough sent"</span>
          (_, :in_time) => {
            left = score.best(exam.timing) - score.recovered
            <span class="badge primary">"{with_points(left)} to earn"</span>
            <Due deadline={exam.deadline}/>
          }
        }
      </div>
    } else {
      <p class="muted">"Your points haven't been entered yet."</p>
    }
  </a>
}

view Due(deadline: Moment?) {
  if deadline is some(due) {
    <small class="muted end">"Due {locale.moment_date(due, :month_and_day)}"</small>
  }
}

view StartClassForm() {
  <form
    class="card one-field"
    on.submit={
      id = await Server.classes.start(form)
      router.push("/classes/{id}")
    }
  >
    <Field
      label="Class name"
      name="name"
      placeholder="Algebra II, period 3"
      required
      autocomplete="off"
    />
    <button>"Start a class"</button>
  </form>
}

view JoinClassForm() {
  <form
    class="card one-field"
    on.submit={
      await Server.roster.join(form)
      form.reset()
    }
  >
    <Field
      label="Class code"
      name="code"
      placeholder="From your teacher"
      required
      autocomplete="off"
    />
    <button>"Join a class"</button>
  </form>
}

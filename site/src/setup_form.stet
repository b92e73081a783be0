// The forms that set up a new test, and change one.
import drafts
import editing { Draft }
import icons { Icon }
import router
import widgets/toasts
import ../../share/points { plain, whole }
import ../../share/scoring { Terms }
import ../../src/exams { ExamDetails }
import ../../src/roster
import ../../src/setup { Question, Setup }
import ./layout { BackLink, Field, Shell }

view NewExamScreen(class_id: Text) at "/classes/{class_id}/new-test" in Shell {
  live class = await Server.roster.show(class_id)
  var draft = Draft<Setup>.blank().preset((edit new) => new.questions.set(first_questions()))

  <title>"New test"</title>
  <BackLink href="/">"Your classes"</BackLink>
  <hgroup><h1>"New test"</h1><p>{@class.class_name}</p></hgroup>
  <form
    edits={edit @draft}
    key={class_id}
    on.submit={
      id = await Server.exams.add(class_id, form)
      router.push("/tests/{id}")
    }
  >
    <drafts.Autosave name="new test"/>
    <SetupFields draft={edit @draft}>
      <button class="primary">"Create test"</button>
      <p class="muted">"Students won't see it until you hand it back."</p>
    </SetupFields>
  </form>
}

fn first_questions() -> List<Question> {
  List.filled_by(5, index => Question { id: index + 1, label: "{index + 1}", worth: 10 })
}

pub view SetupEditor(exam: ExamDetails) {
  var draft = Draft.of(exam.setup)

  <form
    edits={edit @draft}
    key={exam.id}
    on.submit={
      await Server.exams.update(exam.id, form)
      toasts.show("Test saved", kind: :success)
    }
  >
    <p class="muted">
      if exam.has_corrections {
        "Students have sent corrections, so the points are fixed, and the share and the ceiling can only go up."
      } else {
        "If you remove a question, the points that you've entered for it go too."
      }
    </p>
    <drafts.Autosave name="settings"/>
    <SetupFields draft={edit @draft} are_points_fixed={exam.has_corrections}>
      <div class="row">
        <button class="primary">"Save changes"</button>
        <button type="button" class="ghost" on.click={form.reset()}>"Undo changes"</button>
      </div>
    </SetupFields>
  </form>
}

// `children` has the form's button.
view SetupFields(edit draft: Draft<Setup>, children: view(), are_points_fixed: Bool = false) {
  <div class="with-aside">
    <div class="card stack">
      <Field label="Test name" value={edit @draft.title} placeholder="Unit 4: Quadratics" required/>
      <QuestionFields draft={edit @draft} are_points_fixed={are_points_fixed}/>
    </div>
    <div class="card stack">
      <h2>"Earning points back"</h2>
      <Field
        label="Share of lost points restored (%)"
        inputmode="numeric"
        value={edit @draft.terms.share}
        required
      />
      <Field
        label="Ceiling (% of the test)"
        inputmode="numeric"
        value={edit @draft.terms.ceiling}
        required
      />
      if @draft.terms.value() is some(terms) { <TermsPreview terms={terms}/> }
      <Field label="Deadline (optional)" type="datetime-local" value={edit @draft.deadline}/>
      children()
    </div>
  </div>
}

view QuestionFields(edit draft: Draft<Setup>, are_points_fixed: Bool) {
  live total = @draft.questions.sum(question => Int(question.worth.value() else 0))

  // The next question is likely to follow on from the last, and be worth the same.
  fn add_question() {
    last = @draft.questions.last()?.value()
    number = (last?.label.to_int() else @draft.questions.size) + 1
    edit added = @draft.questions.add()
    added.id.set(Random.below(1 << 50))
    editing.enter(edit added.label, "{number}")
    added.worth.set(last?.worth else 10)
  }

  <div class="question-fields">
    <div class="muted" aria-hidden="true">
      <span>"No."</span><span>"Question or topic (optional)"</span><span>"Points"</span>
    </div>
    for index, question in @draft.questions {
      <QuestionRow
        question={edit @draft.questions[index]}
        row={index + 1}
        is_fixed={are_points_fixed}
        may_remove={not are_points_fixed and @draft.questions.size > 1}
        on.remove={_ = @draft.questions.remove(index)}
      />
    }
  </div>
  <div class="row">
    <button type="button" disabled={are_points_fixed} on.click={add_question()}>
      <Icon name={icons.plus}/>"Add a question"
    </button>
    <output class="end">"{@total.with_noun("point", "points")} in all"</output>
  </div>
}

view QuestionRow(
  edit question: Draft<Question>,
  row: Int,
  is_fixed: Bool,
  may_remove: Bool,
  on.remove,
) {
  <div>
    <div><input aria-label="Number in row {row}" value={edit @question.label} required/></div>
    <div><input aria-label="Topic in row {row}" value={edit @question.topic}/></div>
    <div>
      <input
        aria-label="Points in row {row}"
        inputmode="numeric"
        value={edit @question.worth}
        disabled={is_fixed}
        required
      />
    </div>
    <button
      type="button"
      class="ghost icon"
      aria-label="Remove row {row}"
      disabled={not may_remove}
      on.click={on.remove()}
    >
      <Icon name={icons.x}/>
    </button>
  </div>
}

// Shows what the share and the ceiling would mean for a few students.
view TermsPreview(terms: Terms) {
  <div class="terms-preview">
    <p class="muted">"If a student corrects everything"</p>
    <ul>
      for original in [50, 70, 90] {
        best = terms.recover(whole(100), whole(original), whole(100 - original))
        <li>"{original}% → " <b class.success={best > whole(original)}>"{plain(best)}%"</b></li>
      }
    </ul>
  </div>
}

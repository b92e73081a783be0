// One test, for its teacher.
import calls
import icons { Icon }
import router
import widgets/dialog
import widgets/menus
import widgets/tabs
import ../../src/exams { ExamDetails, Stage }
import ../../src/marks
import ../../src/results
import ./layout { BackLink, Shell }
import ./questions_table { QuestionsTab }
import ./results_table { ResultsTable }
import ./score_sheet { ScoreSheet }
import ./setup_form { SetupEditor }
import ./wording { StageBadge, terms_line }

table Part  | label: Str {
  points    | "Enter points"
  results   | "Results"
  questions | "Questions"
  settings  | "Settings"
}

view ExamScreen(id: Text, edit part: Part? = none) at "/tests/{id}" in Shell {
  live exam = await Server.exams.show(id)
  live sheet = await Server.marks.sheet(id)
  live outcomes = await Server.results.by_student(id)
  live questions = await Server.results.by_question(id)
  live shown: Part = @part else if @exam.stage is :draft { :points } else { :results }

  <title>{@exam.setup.title}</title>
  <BackLink href="/">"Your classes"</BackLink>
  <header>
    <hgroup>
      <div class="row"><h1>{@exam.setup.title}</h1><StageBadge stage={@exam.stage}/></div>
      <p>{terms_line(@exam.setup.terms, @exam.setup.deadline)}</p>
    </hgroup>
    <StageButtons exam={@exam}/>
  </header>
  <tabs.Tabs
    id="parts"
    aria-label="This test"
    items={Part.all}
    selected={@shown}
    on.select={@part = value}
  >
    view label(item) { {item.label} }
  </tabs.Tabs>
  <tabs.Panel id="parts" class="stack">
    match @shown {
      :points => <ScoreSheet exam_id={id} sheet={@sheet}/>
      :results => <ResultsTable exam={@exam} outcomes={@outcomes}/>
      :questions => <QuestionsTab outcomes={@questions}/>
      :settings => <SetupEditor exam={@exam}/>
    }
  </tabs.Panel>
}

view StageButtons(exam: ExamDetails) {
  live decision = calls.deciding_on(exam.stage)

  fn move_to(stage: Stage) { await Server.exams.set_stage(exam.id, @decision.seen, stage) }

  fn hand_back() {
    detail = "Each student whose points are all entered will see their score, and can start correcting. You can enter the others later."
    if await dialog.confirm("Hand back {exam.setup.title}?", detail, accept: "Hand it back") {
      await move_to(:open)
    }
  }

  fn delete() {
    detail = "The points that you've entered will go with it."
    if await dialog.confirm(
      "Delete {exam.setup.title}?",
      detail,
      accept: "Delete",
      is_destructive: true,
    ) {
      await Server.exams.delete(exam.id)
      router.push("/")
    }
  }

  <div class="row">
    <a class="button" href="/tests/{exam.id}/import"><Icon name={icons.upload}/>"Import points"</a>
    match exam.stage {
      :draft => <button class="primary" on.click={await hand_back()}>
        "Hand back to students"
      </button>
      :open => <button on.click={await move_to(:closed)}>"Close corrections"</button>
      :closed => <button on.click={await move_to(:open)}>"Reopen corrections"</button>
    }
    if not exam.has_corrections {
      <menus.Menu class="ghost icon" aria-label="More">
        view label() { <Icon name={icons.ellipsis}/> }
        if exam.stage is not :draft {
          <menus.MenuItem on.click={await move_to(:draft)}>"Hide from students"</menus.MenuItem>
        }
        <menus.MenuItem on.click={await delete()}>"Delete test"</menus.MenuItem>
      </menus.Menu>
    }
  </div>
}

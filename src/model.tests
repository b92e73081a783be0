// Runs generated steps on the server and on a plain model of NOTES.md, and compares every screen's
// data after each. The model calls none of the app's code.
import calls { Edit, Seen }
import server/scenarios { checkpoint, kill, start, wait }
import ../share/correction { Verdict }
import ../share/points { Mark, Points, plain }
import ../share/scoring { Progress, Terms }
import ./classroom { Classroom, sending }
import ./exams { Stage }
import ./home
import ./main { play }
import ./marks { Entry }
import ./papers
import ./points_import
import ./points_preview
import ./reminders { figures, mail_since }
import ./results
import ./reviews { Submission }
import ./roster
import ./setup { Setup }

with scenarios

// With few choices, the steps often meet on one question.
type Who = ann | bo
type Place = Int where 2 <= it <= 3
type Halves = Int where 0 <= it <= 30
type Tenths = Int where 4 <= it <= 10
type NewWorth = Int where 5 <= it <= 16

type Step =
  | enter(Who, Place, Halves?)
  | import_cell(Who, Place, Halves?)
  | send(Who, Place)
  | decide(Who, Place, Verdict)
  | send_and_decide(Who, Place, Verdict)
  | set_terms(share: Tenths, ceiling: Tenths)
  | set_worth(Place, NewWorth)
  | set_stage(Stage)
  | leave_or_join(Who)
  | pass_deadline
  | remind
  | restart

type Steps = List<Step> where 6 <= it.size <= 20

// Points are in hundredths.
data Cell { mark: Int?, progress: Progress = :not_started, attempts: Int = 0 }
data Pupil { cells: List<Cell>, is_in_class: Bool = true }

fn Pupil.new(given: [Int]) -> Pupil { Pupil { cells: given.map(it => Cell { mark: it * 100 }) } }
fn Pupil.is_entered(self) -> Bool { @cells.all(cell => cell.mark is not none) }
fn Pupil.has_sent(self) -> Bool { @cells.any(cell => cell.attempts > 0) }
fn Pupil.waiting(self) -> Int { @cells.count(cell => cell.progress is :waiting) }

// It begins as `Classroom.hand_back_quiz` leaves things.
data Model {
  pupils: List<Pupil> = [Pupil([5, 7, 5, 6]), Pupil([5, 10, 6, 15])],
  worths: List<Int> = [5, 10, 10, 15],
  share: Int = 50,
  ceiling: Int = 85,
  stage: Stage = :open,
  is_overdue: Bool = false,
}

fn Model.has_corrections(self) -> Bool { @pupils.any(pupil => pupil.has_sent()) }

// Counts up, a whole point at a time, for as long as that point has been earned. One that's over
// the ceiling gives the ceiling.
fn Model.recovered(self, pupil: Pupil) -> Points? {
  var original = 0, corrected = 0
  for at, cell in pupil.cells {
    mark = try cell.mark
    original += mark
    if cell.progress is :accepted { corrected += @worths[at] * 100 - mark }
  }

  var score = original
  for point in 0..=@worths.sum() {
    is_earned = (point * 100 - original) * 100 <= corrected * @share
    if is_earned {
      score = max(score, min(point * 100, @worths.sum() * @ceiling))
    }
  }

  Points.units(score)
}

// The score if what's waiting were accepted, and with `sends_more`, all that could still be sent.
fn Model.if_accepted(self, pupil: Pupil, sends_more: Bool) -> Points? {
  var later = copy pupil
  for edit cell in later.cells {
    can_send = cell.progress is :sent_back or (cell.progress is :not_started and not @is_overdue)
    if cell.progress is :waiting or (sends_more and can_send) { cell.progress = :accepted }
  }

  @recovered(later)
}

fn Model.to_remind(self) -> List<Who> {
  Who.all.filter(who => {
    pupil = @pupils[Int(who)]
    pupil.is_in_class
      and @if_accepted(pupil, sends_more: true) != @if_accepted(pupil, sends_more: false)
  })
}

data Scene { class: Classroom, exam_id: Text, model: Model = Model {} }

fn Scene.id_of(self, who: Who) -> Text {
  if who is :ann { @class.ann_id } else { @class.bo_id }
}

fn Scene.client(self, who: Who) -> scenarios.TestClient {
  if who is :ann { @class.ann } else { @class.bo }
}

fn as_mark(hundredths: Int?) -> Mark? { Mark.of(Points.units(try hundredths)) }

fn Scene.enter(edit self, who: Who, at: Place, now: Int?) {
  pupil = copy @model.pupils[Int(who)]
  entry = Entry {
    student_id: @id_of(who),
    question_id: at + 1,
    was: as_mark(pupil.cells[at].mark),
    now: as_mark(now),
  }

  fits = if now is some(mark) { mark <= @model.worths[at] * 100 } else { not pupil.has_sent() }
  status = @class.tess.post_call(Server.marks.enter(@exam_id, [entry])).status()
  if agreed(status, pupil.is_in_class and fits) { @model.pupils[Int(who)].cells[at].mark = now }
}

fn Scene.import_cell(edit self, who: Who, at: Place, now: Int?) {
  was = copy @model.pupils[Int(who)]
  cell = now.map(it => Points.units(it).text()) else ""
  text = "Q{at + 1},Email\n{cell},{who.name}@example.com"
  found = @class.tess.send(Server.points_preview.show(@exam_id, text))
  expect (found.plan is none) == (was.is_in_class and (now else 0) > @model.worths[at] * 100)
  @class.tess.send(Server.points_import.save(@exam_id, found.plan else return))
  if was.is_in_class and now is not none { @model.pupils[Int(who)].cells[at].mark = now }

  (before, after) = (@model.recovered(was), @model.recovered(@model.pupils[Int(who)]))
  moves = found.effects.filter(it => it.before != it.after)
  expect moves.size == (if before == after { 0 } else { 1 })
  expect moves.all(it => it.before == before and it.after == after)
}

fn Scene.send(edit self, who: Who, at: Place) {
  pupil = copy @model.pupils[Int(who)]
  Cell { mark, progress, attempts } = pupil.cells[at]
  is_allowed = pupil.is_in_class
    and pupil.is_entered()
    and @model.stage is :open
    and mark != @model.worths[at] * 100
    and (progress is :sent_back or (progress is :not_started and not @model.is_overdue))
  if agreed(@client(who).post_call(sending(@exam_id, at + 1, attempts)).status(), is_allowed) {
    @model.pupils[Int(who)].cells[at] = Cell { mark, progress: :waiting, attempts: attempts + 1 }
  }
}

fn Scene.decide(edit self, who: Who, at: Place, verdict: Verdict) {
  pupil = copy @model.pupils[Int(who)]
  seen = Submission {
    exam_id: @exam_id,
    student_id: @id_of(who),
    question_id: at + 1,
    attempt: pupil.cells[at].attempts,
  }

  status = @class.tess.post_call(Server.reviews.decide(Seen.of(seen), verdict, "A note")).status()
  if agreed(status, pupil.is_in_class and pupil.cells[at].progress is :waiting) {
    @model.pupils[Int(who)].cells[at].progress = if verdict is :accepted {
      :accepted
    } else {
      :sent_back
    }
  }
}

fn Scene.edit_setup(self, change: fn(edit Setup)) -> Int {
  saved = @class.tess.send(Server.exams.show(@exam_id)).setup
  var changed = copy saved
  change(edit changed)
  @class.tess.post_call(Server.exams.update(@exam_id, Edit.of(saved, changed))).status()
}

// A 500 would mean that a mutation had left its refusal to a rule.
fn agreed(status: Int, is_allowed: Bool) -> Bool {
  expect status / 100 == (if is_allowed { 2 } else { 4 })
  is_allowed
}

fn Scene.set_terms(edit self, terms: Terms) {
  is_no_worse = terms.share >= @model.share and terms.ceiling >= @model.ceiling
  status = @edit_setup(it => { it.terms = terms })
  if agreed(status, is_no_worse or not @model.has_corrections()) {
    @model.share = terms.share
    @model.ceiling = terms.ceiling
  }
}

fn Scene.set_worth(edit self, at: Place, worth: NewWorth) {
  is_fixed = @model.has_corrections() and worth != @model.worths[at]
  is_too_low = @model.pupils.any(it => it.is_in_class and (it.cells[at].mark else 0) > worth * 100)
  status = @edit_setup(it => { it.questions[at].worth = worth })
  if not agreed(status, not is_fixed and not is_too_low) { return }

  @model.worths[at] = worth
  for edit pupil in @model.pupils {
    if (pupil.cells[at].mark else 0) > worth * 100 { pupil.cells[at].mark = none }
  }
}

fn Scene.remind(self) {
  since = checkpoint()
  asking = Server.reminders.send(@exam_id, [@class.ann_id, @class.bo_id], "UTC")
  is_sent = agreed(@class.tess.post_call(asking).status(), @model.stage is :open)
  reminded: List<Who> = if is_sent { @model.to_remind() } else { [] }
  expect mail_since(since).map(figures) == reminded.map(who => {
    pupil = @model.pupils[Int(who)]
    original = Points.units(pupil.cells.sum(it => it.mark else 0))
    scores = [some(original), @model.recovered(pupil), @model.if_accepted(pupil, sends_more: true)]
    "{who.name}@example.com {scores.map(it => plain(it else panic("it's all entered"))).join(" ")}"
  })
}

fn Scene.take_step(edit self, step: Step) {
  match step {
    :enter(who, at, halves) => @enter(who, at, halves.map(it => Int(it) * 50))
    :import_cell(who, at, halves) => @import_cell(who, at, halves.map(it => Int(it) * 50))
    :send(who, at) => @send(who, at)
    :decide(who, at, verdict) => @decide(who, at, verdict)
    :send_and_decide(who, at, verdict) => {
      @send(who, at)
      @decide(who, at, verdict)
    }
    :set_terms(share, ceiling) => @set_terms(Terms { share: share * 10, ceiling: ceiling * 10 - 1 })
    :set_worth(at, worth) => @set_worth(at, worth)
    :set_stage(stage) => {
      reply = @class.tess.post_call(Server.exams.set_stage(@exam_id, Seen.of(@model.stage), stage))
      if agreed(reply.status(), stage is not :draft or not @model.has_corrections()) {
        @model.stage = stage
      }
    }
    :leave_or_join(who) => {
      is_leaving = @model.pupils[Int(who)].is_in_class
      if is_leaving {
        @class.tess.send(Server.roster.remove(@class.id, @id_of(who)))
      } else {
        @client(who).send(Server.roster.join(@class.code()))
      }

      @model.pupils[Int(who)].is_in_class = not is_leaving
    }
    :pass_deadline => {
      @class.change_setup(@exam_id, it => { it.deadline = Clock.now() + 1m })
      wait(2m)
      @model.is_overdue = true
    }
    :remind => @remind()
    :restart => {
      kill()
      start([])
    }
  }
}

fn Scene.compare_student(self, who: Who) {
  (pupil, client) = (@model.pupils[Int(who)], @client(who))
  joined = client.send(Server.home.attended())
  tiles = joined.flat_map(it => it.exams)
  expect joined.size == (if pupil.is_in_class { 1 } else { 0 })
  if not pupil.is_in_class or @model.stage is :draft {
    expect client.post_call(Server.papers.mine(@exam_id)).status() == 404 and tiles.is_empty()
    return
  }

  paper = client.send(Server.papers.mine(@exam_id))
  shown: List<Cell> = if pupil.is_entered() { pupil.cells } else { [] }
  expect paper.score?.recovered == @model.recovered(pupil)
  expect shown == paper.questions.map(it => Cell {
    mark: it.answer.mark.units,
    progress: it.answer.progress,
    attempts: it.correction?.attempt_count() else 0,
  })

  expect tiles.size == 1 and tiles[0].score == paper.score and tiles[0].waiting == pupil.waiting()
}

fn Scene.compare_teacher(self) {
  (tess, present) = (@class.tess, @model.pupils.filter(it => it.is_in_class))
  rows = tess.send(Server.results.by_student(@exam_id))
  expect rows.map(it => it.score?.recovered) == present.map(it => @model.recovered(it))
  expect rows.map(it => it.waiting) == present.map(it => it.waiting())

  entered = present.filter(it => it.is_entered())
  for at, row in tess.send(Server.results.by_question(@exam_id)) {
    expect row.paper_count == entered.size
    expect row.earned.units == entered.sum(it => it.cells[at].mark else 0)
  }

  (tile, desk) = (tess.send(Server.home.taught())[0].exams[0], tess.send(Server.reviews.list()))
  expect tile.papers_entered == entered.size
  expect tile.waiting == desk.size and desk.size == present.sum(it => it.waiting())
  for waiting in desk {
    Submission { student_id, question_id, .. } = waiting.submission
    var pupil = copy @model.pupils[if student_id == @class.ann_id { 0 } else { 1 }]
    expect pupil.cells[question_id - 1].progress == :waiting
    pupil.cells[question_id - 1].progress = :accepted
    detail = tess.send(Server.reviews.show(@exam_id, student_id, question_id))
    expect @model.recovered(pupil) == detail.if_accepted
  }
}

fn Scene.compare_reminders(self) {
  asking = Server.reminders.preview(@exam_id)
  if agreed(@class.tess.post_call(asking).status(), @model.stage is :open) {
    expect @class.tess.send(asking).map(it => it.id) == @model.to_remind().map(it => @id_of(it))
  }
}

fn follow(steps: [Step]) {
  play(() => {
    class = Classroom()
    var scene = Scene { exam_id: class.hand_back_quiz(), class }
    for step in steps {
      scene.take_step(step)
      for who in Who.all { scene.compare_student(who) }
      scene.compare_teacher()
      scene.compare_reminders()
    }
  })
}

test "the server agrees with a plain model of a class" (steps: Steps) {
  set_time_limit(5m)
  follow(steps)
}

test "a student who comes back to a question that's worth less has to be marked again" {
  follow([
    :leave_or_join(:bo),
    :set_worth(3, 12),
    :leave_or_join(:bo),
    :send(:bo, 2),
    :enter(:bo, 3, 11),
    :send_and_decide(:bo, 2, :accepted),
  ])
}

// The class that most scenes begin with.
import calls { Edit, Seen }
import server/scenarios { TestClient }
import ../share/points { Mark, plain }
import ./account { joined }
import ./classes
import ./listing { NewStudent }
import ./marks { Entry }
import ./people { invited }
import ../share/correction { Mistake, Verdict, Work }
import ./corrections
import ./exams { Stage }
import ./points_import
import ./points_preview
import ./results
import ./reviews
import ./roster { Student }
import ./setup { Question, Setup }

pub data Classroom {
  id: Text,
  tess: TestClient,
  ann: TestClient,
  ann_id: Text,
  bo: TestClient,
  bo_id: Text,
}

// Tess teaches Algebra to Ann and Bo.
pub fn Classroom.new() -> Classroom { Classroom.named("tess", "ann", "bo", "Algebra") }

pub fn Classroom.named(teacher: Str, first: Str, second: Str, class_name: Str) -> Classroom {
  ((tess, _), bo, ann) = (invited(teacher, :teacher), joined(second), joined(first))
  id = tess.send(Server.classes.start(class_name))
  code = tess.send(Server.roster.show(id)).code
  bo.send(Server.roster.join(code))
  ann.send(Server.roster.join(code))
  students = tess.send(Server.roster.show(id)).students
  Classroom { id, tess, ann, ann_id: students[0].id, bo, bo_id: students[1].id }
}

// Cy has joined too.
pub fn Classroom.of_three() -> Classroom {
  class = Classroom()
  joined("cy").send(Server.roster.join(class.code()))
  class
}

pub fn Classroom.code(self) -> Text { @tess.send(Server.roster.show(@id)).code }

// Lists someone under `name`, with the address that `joined(account)` has, and returns their id.
pub fn Classroom.list(self, name: Str, account: Str) -> Text {
  email = "{account}@example.com"
  _ = @tess.send(Server.listing.add(@id, [NewStudent { name, email }]))
  @student(email).id
}

pub fn Classroom.student(self, email: Str) -> Student {
  students = @tess.send(Server.roster.show(@id)).students
  students.first_where(it => it.email == email) else panic("they aren't on the roster")
}

// Each row's name and original score, with a star if they're only listed.
pub fn Classroom.originals(self, exam_id: Str) -> List<Text> {
  @tess.send(Server.results.by_student(exam_id)).map(row => {
    star = if row.student.is_listed { "*" } else { "" }
    "{row.student.name}{star} {row.score.map(it => plain(it.original)) else "-"}"
  })
}

// Each row's points, with a bar between questions.
pub fn Classroom.saved_points(self, exam_id: Str) -> List<Text> {
  rows = @tess.send(Server.marks.sheet(exam_id)).rows
  rows.map(row => row.marks.map(mark => mark.map(it => plain(it)) else "").join("|"))
}

// It's out of 40, and gives half back up to 85%, which is 34.
pub fn quiz() -> Setup {
  Setup {
    title: "Quadratics",
    questions: [
      Question { id: 1, label: "1", topic: "Factoring", worth: 5 },
      Question { id: 2, label: "2", topic: "The vertex", worth: 10 },
      Question { id: 3, label: "3", topic: "The formula", worth: 10 },
      Question { id: 4, label: "4", worth: 15 },
    ],
  }
}

pub fn Classroom.add_quiz(self) -> Text { @tess.send(Server.exams.add(@id, quiz())) }

pub fn Classroom.change_setup(self, exam_id: Str, change: fn(edit Setup)) {
  saved = @tess.send(Server.exams.show(exam_id)).setup
  var changed = copy saved
  change(edit changed)
  _ = @tess.send(Server.exams.update(exam_id, Edit.of(saved, changed)))
}

pub fn Classroom.set_stage(self, exam_id: Str, stage: Stage) {
  seen = Seen.of(@tess.send(Server.exams.show(exam_id)).stage)
  @tess.send(Server.exams.set_stage(exam_id, seen, stage))
}

// Enters a student's points, from the first question on.
pub fn Classroom.enter(self, exam_id: Str, student_id: Str, entered: [Mark]) {
  entries = List.filled_by(entered.size, index => Entry {
    student_id,
    question_id: index + 1,
    was: none,
    now: entered[index],
  })

  @tess.send(Server.marks.enter(exam_id, entries))
}

pub fn Classroom.mend_anns(self, exam_id: Str, question_id: Int, was: Mark?, now: Mark?) {
  @tess.send(Server.marks.enter(exam_id, [Entry { student_id: @ann_id, question_id, was, now }]))
}

pub fn Classroom.import_points(self, exam_id: Str, text: Str) {
  plan = @tess.send(Server.points_preview.show(exam_id, text)).plan else panic("it has a problem")
  @tess.send(Server.points_import.save(exam_id, plan))
}

// Ann has 23, and lost 0, 3, 5 and 9. Bo has 36, which is above the ceiling.
pub fn Classroom.hand_back_quiz(self) -> Text {
  exam_id = @add_quiz()
  @enter(exam_id, @ann_id, [5, 7, 5, 6])
  @enter(exam_id, @bo_id, [5, 10, 6, 15])
  @set_stage(exam_id, :open)
  exam_id
}

pub fn sending(
  exam_id: Str,
  question_id: Int,
  seen_attempts: Int = 0,
  mistake: Mistake = :slip,
) -> calls.ExportCall<()> {
  work = Work { mistake, explanation: "I dropped a sign.", solution: "x = -3" }
  Server.corrections.send(exam_id, question_id, Seen.of(seen_attempts), work)
}

// Returns the call that decides on the correction that has waited longest, as it is now.
pub fn Classroom.deciding(self, verdict: Verdict) -> calls.ExportCall<()> {
  seen = Seen.of(@tess.send(Server.reviews.list())[0].submission)
  Server.reviews.decide(seen, verdict, "Show each step.")
}

pub fn Classroom.decide(self, verdict: Verdict) { @tess.send(@deciding(verdict)) }

// Someone's classes, each with its tests, newest first.
import server/backend { Now, User }
import ../share/scoring { Score, Timing }
import ./access
import ./account
import ./exams { Stage }
import ./papers
import ./state { Exam, State }

pub data SetExam {
  key id: Text,
  title: Text,
  stage: Stage,
  deadline: Moment?,
  papers_entered: Int,
  waiting: Int,
}

pub data TaughtClass { key id: Text, name: Text, student_count: Int, exams: List<SetExam> }

export query taught(user: User, db: State) -> List<TaughtClass> {
  waiting = access.waiting_keys(db, user)
  access.taught_classes(db, user).map(((class_id, class)) => {
    student_ids = access.seats(db, user, class_id).map(seat => seat.0)
    set_exams = access.exams_in(db, user, class_id).map(((id, exam)) => SetExam {
      id,
      title: exam.setup.title,
      stage: exam.stage,
      deadline: exam.setup.deadline,
      papers_entered: student_ids.count(
        student_id => db.mark_count(user, id, student_id) == exam.setup.questions.size
      ),
      waiting: waiting.count(key => key.0 == id),
    })

    TaughtClass {
      id: class_id,
      name: class.name,
      student_count: student_ids.size,
      exams: set_exams,
    }
  })
}

pub data TakenExam {
  key id: Text,
  title: Text,
  timing: Timing,
  deadline: Moment?,
  score: Score?,
  waiting: Int,
  to_revise: Int,
}

pub data JoinedClass { key id: Text, name: Text, teacher_name: Text, exams: List<TakenExam> }

export query attended(user: User, db: State, now: Now) -> List<JoinedClass> {
  claim succeeds and every class in result { db.has_joined(class.id, user.id) }
  claim succeeds and every id: Text {
    if db.has_joined(id, user.id) and db.classes.has(id) {
      any class in result { class.id == id }
    }
  }

  claim succeeds and every class in result {
    identical(class.exams[..], saved_tiles(db, user, now, class.id))
  }

  access.joined_classes(db, user).map(((class_id, class)) => JoinedClass {
    id: class_id,
    name: class.name,
    teacher_name: account.name_of(db, class.teacher_id),
    exams: taken_exams(db, user, now, class_id),
  })
}

fn taken_exams(db: State, user: User, now: Moment, class_id: Str) -> List<TakenExam> {
  proved require db.has_joined(class_id, user.id)
  claim identical(result[..], saved_tiles(db, user, now, class_id))

  var found = List<TakenExam>()
  for done, (id, exam) in access.exams_in(db, user, class_id) {
    invariant identical(found[..], saved_tiles(db, user, now, class_id)[..done])

    found.push(TakenExam(db, user, now, id, exam))
  }

  found
}

pub spec fn saved_tiles(db: State, user: User, now: Moment, class_id: Str) -> [TakenExam] {
  access.exams_in(db, user, class_id).map(((id, exam)) => saved_tile(db, user.id, now, id, exam))
}

spec fn saved_tile(db: State, student_id: Str, now: Moment, id: Str, exam: Exam) -> TakenExam {
  answers = if db.has_every_mark(id, student_id) {
    papers.saved_answers(db, id, student_id)
  } else {
    []
  }

  TakenExam {
    id,
    title: exam.setup.title,
    timing: exam.timing(now),
    deadline: exam.setup.deadline,
    score: papers.saved_score(db, id, student_id),
    waiting: answers.count(it => it.progress is :waiting),
    to_revise: answers.count(
      it => it.progress is :sent_back and it.mark.units < it.worth * 100 and exam.stage is :open
    ),
  }
}

fn TakenExam.new(db: State, user: User, now: Moment, id: Str, exam: Exam) -> TakenExam {
  proved require db.exams.get(id) == exam and db.may_see_work(user, id, user.id)
  proved require db.takes_exam(id, user.id)
  claim identical(result, saved_tile(db, user.id, now, id, exam))

  paper = papers.paper(db, user, now, id, exam, user.id)
  TakenExam {
    id: paper.exam_id,
    title: paper.title,
    timing: paper.timing,
    deadline: paper.deadline,
    score: paper.score,
    waiting: paper.questions.count(item => item.answer.progress is :waiting),
    to_revise: paper.questions.count(item => item.answer.progress is :sent_back and item.may_send),
  }
}

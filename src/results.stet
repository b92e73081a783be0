// How a whole class did on a test, for its teacher.
import server/backend { User }
import ../share/correction { Correction, Mistake }
import ../share/points { Points }
import ../share/scoring { Answer, Score }
import ./access
import ./papers
import ./roles { Actor }
import ./roster { Student }
import ./setup { Question }
import ./state { State }

// `missed` is how many questions they lost points on, and `sent` how many have a correction.
pub data StudentResult {
  student: Student,
  score: Score? = none,
  missed: Int = 0,
  sent: Int = 0,
  accepted: Int = 0,
  waiting: Int = 0,
}

export query by_student(user: User, db: State, exam_id: Text) -> List<StudentResult> {
  claim succeeds == db.teaches_exam(Actor(user), exam_id)
  claim if succeeds {
    every row in result { row.score == papers.saved_score(db, exam_id, row.student.id) }
  }

  claim if succeeds {
    db.exams.get(exam_id) is some(it)
      and every row in result { row.student.is_seated(db, it.class_id) }
  }

  claim if succeeds {
    every row in result {
      if row.score is some(score) { score.is_in_order() }
    }
  }

  // Everyone on the roster has one row.
  claim if succeeds {
    every id: Text {
      if db.takes_exam(exam_id, id) { result.any(row => row.student.id == id) }
    }
  }

  claim if succeeds { result.all_distinct(row => row.student.id) }

  exam = access.taught_exam(db, user, exam_id)
  roster.students(db, user, exam.class_id).map(student => {
    answers = papers.answers(db, user, exam_id, exam, student.id)
      else return StudentResult { student }
    missed = answers.filter(answer => answer.lost() > 0)
    StudentResult {
      student,
      score: Score(exam.setup.terms, answers),
      missed: missed.size,
      sent: answers.count(answer => answer.progress is not :not_started),
      accepted: missed.count(answer => answer.progress is :accepted),
      waiting: answers.count(answer => answer.progress is :waiting),
    }
  })
}

pub data MistakeCount { key mistake: Mistake, count: Int }

// Only papers whose points are all entered count here. `mistakes` has the kinds that students have
// named, most common first.
pub data QuestionResult {
  question: Question,
  paper_count: Int,
  earned: Points,
  missed: Int,
  accepted: Int,
  mistakes: List<MistakeCount>,
}

export query by_question(user: User, db: State, exam_id: Text) -> List<QuestionResult> {
  exam = access.taught_exam(db, user, exam_id)
  marked = roster.students(db, user, exam.class_id).filter_map(student => {
    some((student.id, try papers.answers(db, user, exam_id, exam, student.id)))
  })

  List.filled_by(exam.setup.questions.size, index => {
    question = exam.setup.questions[index]
    sent = marked.filter_map(paper => db.correction(user, (exam_id, paper.0, question.id)))
    QuestionResult(question, marked.map(paper => paper.1[index]), sent)
  })
}

fn QuestionResult.new(question: Question, answers: [Answer], sent: [Correction]) -> QuestionResult {
  missed = answers.filter(answer => answer.lost() > 0)
  counts = Mistake.all.map(mistake => MistakeCount {
    mistake,
    count: sent.count(it => it.latest.work.mistake == mistake),
  })

  QuestionResult {
    question,
    paper_count: answers.size,
    earned: Points.units(answers.sum(answer => answer.mark.units)),
    missed: missed.size,
    accepted: missed.count(answer => answer.progress is :accepted),
    mistakes: counts.filter(it => it.count > 0).sorted_by(it => -it.count),
  }
}

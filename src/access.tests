import calls { Edit, Seen }
import server/access_test { Customer }
import server/scenarios { TestClient, anonymous }
import server/two_worlds
import ../share/correction { Work }
import ../share/points { Mark }
import ./account { joined, signed_in }
import ./class_list
import ./classes
import ./classroom { Classroom, quiz, sending }
import ./corrections
import ./exams { Stage }
import ./home
import ./listing { NewStudent }
import ./main { play }
import ./marks { Entry }
import ./papers
import ./people { invited }
import ./points_import { Plan, PlannedCell, PlannedColumn, PlannedRow }
import ./points_preview
import ./reminders
import ./results
import ./reviews
import ./roster

with scenarios

// This fails if anyone in one class can see or change what's another's. It finds each export by
// itself, including any that's added later.
test "each route keeps classes apart" {
  set_time_limit(10m)
  access_test.run(play, set_up_class, [
    :shared("/_calls/account/join"),
    :shared("/_calls/reset/*"),
    :shared("/_calls/people/*"),  // Teachers look after the school's accounts together.
    :shared_input("/_calls/roster/join", "code"),
  ])
}

// These list what a role may use after `except`, so that a route that's added later is refused too.
const only_for_admins = """
  /_calls/people/* except /_calls/people/list /_calls/people/invite /_calls/people/withdraw
  """

const only_for_teachers = """
  /_calls/* except /_calls/account/* /_calls/reset/* /_calls/session /_calls/sign_out
  /_calls/home/* /_calls/roster/join /_calls/papers/mine /_calls/corrections/send
  /_calls/reviews/count /_calls/reviews/list
  """

// This is called for each of two classes, on one server. A leak is recognized by `name`.
fn set_up_class(name: Str) -> Customer {
  class = Classroom.named("tess-{name}", "ann-{name}", "bo-{name}", "Algebra {name}")
  (signed_out, admin) = (joined("old-{name}"), signed_in("admin"))
  expect signed_out.post("/_calls/sign_out", "").status() == 204
  (leaver, leaver_id) = invited("left-{name}")
  leaver.send(Server.roster.join(class.code()))

  id = class.hand_back_quiz()
  class.change_setup(id, setup => { setup.title = "Quiz {name}" })
  class.mend_anns(id, 4, 6, 7)
  work = Work { mistake: :slip, explanation: "Wrong {name}", solution: "Right {name}" }
  for question_id in [2, 3] {
    class.ann.send(Server.corrections.send(id, question_id, Seen.of(0), work))
  }

  class.decide(:accepted)
  _ = class.tess.send(Server.reviews.show(id, class.ann_id, 3))
  import_into(class, id, name)

  Customer {
    people: [class.tess, class.ann],
    staff: [copy admin],
    staff_only: ["/_calls/people/set_role", "/_calls/people/set_disabled", "/_calls/stranded/*"],
    refused: [
      (signed_out, "/_calls/account/my_name"),
      (class.tess, only_for_admins),
      (class.tess, "/_calls/stranded/*"),
      (class.ann, only_for_teachers),
    ],
    leavers: [(leaver, admin.new_call(Server.people.set_disabled(leaver_id, true)))],
  }
}

fn import_into(class: Classroom, exam_id: Str, name: Str) {
  (first, second) = ("cy-{name}@example.com", "di-{name}@example.com")
  list = "Name,Email\nCy {name},{first}\nDi {name},{second}"
  to_add = class.tess.send(Server.class_list.preview(class.id, list)).to_add
  _ = class.tess.send(Server.listing.add(class.id, to_add))
  class.import_points(exam_id, "Email,1,2\n{first},3,\nann-{name}@example.com,5,7")
  change = Edit.of(first, "home-{name}@example.com")
  _ = class.tess.send(Server.listing.change_address(class.id, class.student(first).id, change))
  class.tess.send(Server.listing.merge(class.id, Seen.of(class.student(second)), class.bo_id))
}

// The next five play a scene twice, changing only a secret, and fail if any route then sends an
// outsider something different.

test "only teachers can tell what a student's email address is" {
  set_time_limit(5m)
  two_worlds.run(play, worlds => {
    (admin, (bo, _)) = (signed_in("admin"), invited("bo"))
    _ = worlds.secretly_either(
      owner: admin,
      outsiders: [bo, anonymous()],
      () => admin.post_call(Server.people.invite("Ann", "ann@example.com", :student)),
      () => admin.post_call(Server.people.invite("Ann", "amy@example.com", :student)),
    )
  })
}

// An import is refused unless `was` is what she has on question 4, so it could test a guess.
fn plan_for_ann(was: Mark? = 6) -> Plan {
  Plan {
    columns: [PlannedColumn { question_id: 4, number: "4" }],
    rows: [PlannedRow { address: "ann@example.com", cells: [PlannedCell { was, now: 15 }] }],
  }
}

// These calls take several ids that agree, which the search may not find by itself.
fn pry(class: Classroom, exam_id: Str) {
  _ = class.bo.post_call(Server.papers.of_student(exam_id, class.ann_id))
  _ = class.bo.post_call(Server.reviews.show(exam_id, class.ann_id, 3))
  _ = class.bo.post_call(sending(exam_id, 3))
  _ = class.bo.post_call(Server.reminders.send(exam_id, [class.ann_id], "UTC"))
  _ = class.bo.post_call(Server.points_preview.show(exam_id, "Email,4\nann@example.com,0"))
  _ = class.bo.post_call(Server.points_import.save(exam_id, plan_for_ann(was: 0)))
}

test "neither a classmate nor an admin can tell what a student scored" {
  set_time_limit(5m)
  two_worlds.run(play, worlds => {
    class = Classroom()
    id = class.hand_back_quiz()
    entry = Entry { student_id: class.ann_id, question_id: 4, was: 6, now: 0 }
    _ = worlds.secretly_either(
      owner: class.tess,
      outsiders: [class.bo, signed_in("admin")],
      () => class.tess.post_call(Server.marks.enter(id, [entry])),
      () => class.tess.post_call(Server.marks.enter(id, [Entry { ..entry, now: 15 }])),
    )
    pry(class, id)
  })
}

test "neither a classmate nor an admin can tell that a student has sent a correction" {
  set_time_limit(5m)
  two_worlds.run(play, worlds => {
    class = Classroom()
    id = class.hand_back_quiz()
    _ = worlds.secretly(
      owner: class.ann,
      outsiders: [class.bo, signed_in("admin")],
      () => class.ann.post_call(sending(id, 3)),
    )
    pry(class, id)
  })
}

// Joining is left out, since that's meant to show Cy his points.
test "the account with a listed address can't tell what its row scored, before it has joined" {
  set_time_limit(5m)
  two_worlds.run(
    play,
    worlds => {
      (class, cy) = (Classroom(), joined("cy"))
      (id, cy_id) = (class.hand_back_quiz(), class.list("Cy", "cy"))
      class.enter(id, cy_id, [5, 7, 5])
      entry = Entry { student_id: cy_id, question_id: 4, was: none, now: 0 }
      _ = worlds.secretly_either(
        owner: class.tess,
        outsiders: [class.bo, cy],
        () => class.tess.post_call(Server.marks.enter(id, [entry])),
        () => class.tess.post_call(Server.marks.enter(id, [Entry { ..entry, now: 15 }])),
      )
      _ = cy.post_call(Server.papers.of_student(id, cy_id))
    },
    except: ["POST /_calls/roster/join"],
  )
}

test "a student can't tell who else has joined their class" {
  set_time_limit(5m)
  two_worlds.run(play, worlds => {
    (class, cy) = (Classroom(), joined("cy"))
    id = class.hand_back_quiz()
    joining = Server.roster.join(class.code())
    _ = worlds.secretly(owner: cy, outsiders: [class.bo], () => cy.post_call(joining))
    pry(class, id)
  })
}

test "whatever the page keeps for a class's teacher is refused to everyone else" {
  play(() => {
    class = Classroom()
    id = class.hand_back_quiz()
    class.ann.send(sending(id, 2))
    seen = Seen.of(class.tess.send(Server.reviews.list())[0].submission)
    full_marks = Entry { student_id: class.ann_id, question_id: 4, was: 6, now: 15 }
    cy_id = class.list("Cy", "cy")
    cy = class.student("cy@example.com")
    eve = NewStudent { name: "Eve", email: "eve@example.com" }
    for other in [class.ann, class.bo, invited("theo", :teacher).0, signed_in("admin")] {
      replies = [
        other.post_call(Server.classes.change_code(class.id)),
        other.post_call(Server.classes.rename(class.id, Edit.of("Algebra", "Mine"))),
        other.post_call(Server.classes.delete(class.id)),
        other.post_call(Server.roster.show(class.id)),
        other.post_call(Server.roster.rename(class.id, class.bo_id, Edit.of("bo", "Ann"))),
        other.post_call(Server.roster.remove(class.id, class.ann_id)),
        other.post_call(Server.class_list.preview(class.id, "Name,Email\nEve,{eve.email}")),
        other.post_call(Server.listing.add(class.id, [eve])),
        other.post_call(
          Server.listing.change_address(class.id, cy_id, Edit.of(cy.email, eve.email))
        ),
        other.post_call(Server.listing.merge(class.id, Seen.of(cy), class.ann_id)),
        other.post_call(Server.points_preview.show(id, "Email,4\nann@example.com,15")),
        other.post_call(Server.points_import.save(id, plan_for_ann())),
        other.post_call(Server.papers.of_student(id, cy_id)),
        other.post_call(Server.exams.add(class.id, quiz())),
        other.post_call(Server.exams.show(id)),
        other.post_call(Server.exams.update(id, Edit.of(quiz(), quiz()))),
        other.post_call(Server.exams.set_stage(id, Seen.of(Stage.open), :closed)),
        other.post_call(Server.exams.delete(id)),
        other.post_call(Server.marks.sheet(id)),
        other.post_call(Server.marks.enter(id, [full_marks])),
        other.post_call(Server.papers.of_student(id, class.ann_id)),
        other.post_call(Server.results.by_student(id)),
        other.post_call(Server.results.by_question(id)),
        other.post_call(Server.reminders.preview(id)),
        other.post_call(Server.reminders.send(id, [class.ann_id], "UTC")),
        other.post_call(Server.reviews.show(id, class.ann_id, 2)),
        other.post_call(Server.reviews.decide(seen, :accepted, "")),
      ]
      for reply in replies { expect reply.status() == 404 }
      expect other.send(Server.reviews.list()).is_empty()
        and other.send(Server.reviews.count()) == 0
      expect other.send(Server.home.taught()).is_empty()
    }
  })
}

test "a teacher who is made a student loses their classes" {
  play(() => {
    (theo, theo_id) = invited("theo", :teacher)
    class_id = theo.send(Server.classes.start("Biology"))
    signed_in("admin").send(Server.people.set_role(theo_id, :student))
    expect theo.send(Server.home.taught()).is_empty()
    expect theo.send(Server.roster.show(class_id)) fails e and e.kind is :not_found
  })
}

// The privacy proofs leave out the lists of what someone teaches.
test "a classmate who becomes a student's teacher sees none of their work from the old class" {
  play(() => {
    class = Classroom()
    class.ann.send(sending(class.hand_back_quiz(), 2))
    signed_in("admin").send(Server.people.set_role(class.bo_id, :teacher))
    class_id = class.bo.send(Server.classes.start("Biology"))
    class.ann.send(Server.roster.join(class.bo.send(Server.roster.show(class_id)).code))
    id = class.bo.send(Server.exams.add(class_id, quiz()))

    tiles = class.bo.send(Server.home.taught()).flat_map(it => it.exams)
    expect tiles.map(it => (it.papers_entered, it.waiting)) == [(0, 0)]
    expect class.bo.send(Server.reviews.list()).is_empty()
    expect class.bo.send(Server.reviews.count()) == 0
    expect class.bo.send(Server.results.by_student(id)).map(it => it.score is none) == [true]
    expect class.bo.send(Server.results.by_question(id)).all(it => it.mistakes.is_empty())
  })
}

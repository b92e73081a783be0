import calls { Seen }
import tasks
import test_tabs { css }
import server/scenarios { TestClient }
import ./account { signed_in }
import ./classroom { Classroom, sending }
import ./home
import ./main { play }
import ./marks
import ./papers
import ./people { id_of, invited }
import ./reviews
import ./roster

with scenarios

type Leaving = disabled | made_a_student

fn set_tess_away(admin: TestClient, is_away: Bool, how: Leaving = :disabled) {
  id = id_of(admin, "tess")
  admin.send(match how {
    :disabled => Server.people.set_disabled(id, is_away)
    :made_a_student => Server.people.set_role(id, if is_away { :student } else { :teacher })
  })
}

test "a class is listed as stranded just while its teacher is away, and only to admins" {
  how = each(Leaving.all)
  play(() => {
    (class, admin, (tom, tom_id)) = (Classroom(), signed_in("admin"), invited("tom", :teacher))
    expect admin.send(Server.stranded.list()).is_empty()
    set_tess_away(admin, true, how)
    expect admin.send(Server.stranded.list())
      == [StrandedClass { id: class.id, name: "Algebra", teacher_name: "tess" }]
    for other in [tom, class.ann] {
      expect other.send(Server.stranded.list()) fails e and e.kind is :forbidden
      expect other.send(Server.stranded.hand_on(class.id, tom_id)) fails e and e.kind is :forbidden
    }

    expect admin.send(Server.roster.show(class.id)) fails e and e.kind is :not_found
    set_tess_away(admin, false, how)
    expect admin.send(Server.stranded.list()).is_empty()
    expect admin.send(Server.stranded.hand_on(class.id, tom_id)) fails e and e.kind is :not_found
    expect signed_in("tess").send(Server.home.taught()).size == 1
  })
}

test "a class is handed on unchanged, and its old teacher doesn't get it back" {
  (how, heir_name) = (each(Leaving.all), each("tom", "admin"))
  play(() => {
    (class, admin, _) = (Classroom(), signed_in("admin"), invited("tom", :teacher))
    id = class.hand_back_quiz()
    class.ann.send(sending(id, 4))
    before = seen_by(class.tess, class, id)
    set_tess_away(admin, true, how)
    admin.send(Server.stranded.hand_on(class.id, id_of(admin, heir_name)))
    set_tess_away(admin, false, how)

    expect seen_by(signed_in(heir_name), class, id) == before
    expect class.ann.send(Server.home.attended())[0].teacher_name.lower_ascii() == heir_name
    for name in ["tess", "tom", "admin"] {
      reply = signed_in(name).post_call(Server.papers.of_student(id, class.ann_id))
      expect reply.status() == (if name == heir_name { 200 } else { 404 })
    }
  })
}

fn seen_by(teacher: TestClient, class: Classroom, exam_id: Str) -> List<Text> {
  [
    teacher.post_call(Server.home.taught()).body,
    teacher.post_call(Server.roster.show(class.id)).body,
    teacher.post_call(Server.marks.sheet(exam_id)).body,
    teacher.post_call(Server.reviews.show(exam_id, class.ann_id, 4)).body,
  ]
}

test "a class isn't handed to a student, or to a teacher who is disabled or still invited" {
  play(() => {
    (class, admin) = (Classroom(), signed_in("admin"))
    ((_, student_id), (_, disabled_id)) = (invited("cy"), invited("dee", :teacher))
    admin.send(Server.people.set_disabled(disabled_id, true))
    admin.send(Server.people.invite("ivy", "ivy@example.com", :teacher))
    set_tess_away(admin, true)
    for id in [student_id, disabled_id, id_of(admin, "ivy"), id_of(admin, "tess"), "nobody"] {
      expect admin.send(Server.stranded.hand_on(class.id, id)) fails e
        and e.message.starts_with("Choose a teacher or an admin")
    }
  })
}

test "a class isn't handed to one of its students, who could accept their own corrections" {
  play(() => {
    (class, admin) = (Classroom(), signed_in("admin"))
    admin.send(Server.people.set_role(class.bo_id, :teacher))
    set_tess_away(admin, true)
    expect admin.send(Server.stranded.hand_on(class.id, class.bo_id)) fails e
      and e.message == "They're a student in that class, so they can't teach it."
  })
}

test "listed students go with a class, which isn't handed to one of them" {
  play(() => {
    (class, admin, (tom, tom_id)) = (Classroom(), signed_in("admin"), invited("tom", :teacher))
    id = class.hand_back_quiz()
    class.enter(id, class.list("Addy", "ADMIN"), [1, 2, 3, 4])
    set_tess_away(admin, true)
    expect admin.send(Server.stranded.hand_on(class.id, id_of(admin, "admin"))) fails e
      and e.message == "They're a student in that class, so they can't teach it."
    admin.send(Server.stranded.hand_on(class.id, tom_id))
    expect Classroom { ..class, tess: tom }.originals(id) == ["Addy* 10", "ann 23", "bo 36"]
  })
}

test "of two hand-overs and a join at once, one teacher is left, who isn't in the class" {
  play(() => {
    (class, admin, (tom, tom_id)) = (Classroom(), signed_in("admin"), invited("tom", :teacher))
    racing = [
      admin.new_call(Server.stranded.hand_on(class.id, id_of(admin, "admin"))),
      admin.new_call(Server.stranded.hand_on(class.id, tom_id)),
      tom.new_call(Server.roster.join(class.code())),
    ]
    set_tess_away(admin, true)
    simulate(only: [], () => {
      [to_admin, to_tom, tom_joined] =
        tasks.map_index(3, at => racing[at].send().status() == 200) else panic("there are three")
      expect to_admin != to_tom and to_tom != tom_joined
      expect tom.send(Server.home.taught()).is_empty() == to_admin
    })
  })
}

// ## Through the page

test "an admin hands a class to Tom, who carries on with it" with test_tabs {
  set_time_limit(2m)
  play(() => {
    (class, admin, (tom, tom_id)) = (Classroom(), signed_in("admin"), invited("tom", :teacher))
    admin.send(Server.people.invite("ivy", "ivy@example.com", :teacher))
    id = class.hand_back_quiz()
    class.ann.send(sending(id, 4))
    office = admin.open_tab("/people")
    expect office.has_text(css(".stranded"), "There are none.")
    office.click("Manage tess@example.com")
    office.click("Disable")
    expect office.texts(css(".stranded .two-lines")) == ["Algebra tess"]
    expect office.texts(css(".stranded option"))
      == ["Choose someone", "Admin (admin@example.com)", "tom (tom@example.com)"]
    tab = tom.open_tab("/people")
    expect not tab.is_visible("Stranded classes")

    office.type("New teacher", tom_id)
    office.click("Hand on Algebra")
    office.click("Hand it on")
    expect office.is_visible("tom now teaches Algebra")
    expect office.has_text(css(".stranded"), "There are none.")

    tab.visit("/desk")
    tab.click("Accept")
    tab.visit("/tests/{id}")
    tab.click("Download CSV")
    expect tab.downloads()[0].text().replace("\"", "").lines()[1..]
      == ["ann,ann@example.com,23,4,27,40", "bo,bo@example.com,36,0,36,40"]
    expect class.ann.open_tab("/").texts(css("section hgroup p")) == ["tom"]
  })
}

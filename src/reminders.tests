import calls { Edit, ExportCall, Seen }
import tasks
import test_tabs { css, open_blank_tab, open_tab }
import time
import server/scenarios {
  Checkpoint, OutgoingCall, TestClient, becomes_true, checkpoint, power_loss, set_peer, start, wait,
}
import ./account { joined, sign_in_by_form, signed_in }
import ./classroom { Classroom, sending }
import ./exams { Stage }
import ./main { play }
import ./people
import ./setup { Question, Setup }
import ./reviews

with scenarios

// A class of four. Ann has 23, Bo 36 and Cy 30, and only Di's first question is entered.
data Quiz { class: Classroom, id: Text, cy: TestClient, di_id: Text }

fn Quiz.draft() -> Quiz {
  (class, cy, di) = (Classroom(), joined("cy"), joined("di"))
  for student in [cy, di] { student.send(Server.roster.join(class.code())) }
  (id, di_id) = (class.add_quiz(), class.student("di@example.com").id)
  class.change_setup(id, setup => { setup.deadline = moment("2027-03-08T22:00:00Z") })
  class.enter(id, class.ann_id, [5, 7, 5, 6])
  class.enter(id, class.bo_id, [5, 10, 6, 15])
  class.enter(id, class.student("cy@example.com").id, [5, 10, 10, 5])
  class.enter(id, di_id, [5])
  Quiz { class, id, cy, di_id }
}

fn moment(text: Str) -> Moment { time.parse(text) else panic("that isn't a time") }

fn Quiz.new() -> Quiz {
  quiz = Quiz.draft()
  quiz.class.set_stage(quiz.id, :open)
  quiz
}

// Ann's correction of question 4 has been accepted, and Cy's is waiting.
fn Quiz.under_way() -> Quiz {
  quiz = Quiz()
  quiz.class.ann.send(sending(quiz.id, 4))
  quiz.class.decide(:accepted)
  quiz.cy.send(sending(quiz.id, 4))
  quiz
}

fn Quiz.preview(self) -> List<Student> { @class.tess.send(Server.reminders.preview(@id)) }
fn Quiz.names(self) -> List<Text> { @preview().map(it => it.name) }

fn Quiz.pass_deadline(self) {
  @class.change_setup(@id, setup => { setup.deadline = Clock.now() + 1m })
  wait(2m)
}

fn Quiz.set_ann_disabled(self, is_disabled: Bool) {
  signed_in("admin").send(Server.people.set_disabled(@class.ann_id, is_disabled))
}

const not_open = "Students can only be reminded while a test is handed back and not closed."

// ## Who is named

test "those who could gain are named, but only while the test is open" {
  play(() => {
    quiz = Quiz.draft()
    expect quiz.names() fails e and e.message == not_open
    quiz.class.set_stage(quiz.id, :open)
    expect quiz.names() == ["ann", "cy"]
    quiz.class.set_stage(quiz.id, :closed)
    expect quiz.names() fails e and e.message == not_open
  })
}

test "nobody is named who has sent enough, is disabled or has been removed" {
  play(() => {
    quiz = Quiz.under_way()
    expect quiz.names() == ["ann"]
    quiz.set_ann_disabled(true)
    expect quiz.names().is_empty()
    quiz.set_ann_disabled(false)
    expect quiz.names() == ["ann"]
    quiz.class.tess.send(Server.roster.remove(quiz.class.id, quiz.class.ann_id))
    expect quiz.names().is_empty()
  })
}

test "after the deadline, only someone with a correction to revise is named" {
  play(() => {
    quiz = Quiz.under_way()
    quiz.class.decide(:sent_back)
    expect quiz.names() == ["ann", "cy"]
    quiz.pass_deadline()
    expect quiz.names() == ["cy"]
    quiz.cy.send(sending(quiz.id, 4, seen_attempts: 1))
    expect quiz.names().is_empty()
  })
}

test "a listed student isn't named until they've joined, even if they have an account" {
  play(() => {
    (quiz, eve) = (Quiz(), joined("eve"))
    quiz.class.enter(quiz.id, quiz.class.list("Eve Ray", "eve"), [1, 2, 3, 4])
    expect quiz.names() == ["ann", "cy"]
    eve.send(Server.roster.join(quiz.class.code()))
    expect quiz.names() == ["ann", "cy", "Eve Ray"]
  })
}

// ## What's sent

fn Quiz.confirming(self, shown: [Student]) -> ExportCall<Int> {
  Server.reminders.send(@id, shown.map(it => it.id), "America/New_York")
}

// Gives the queue time to empty, and returns all the mail since then, in order of address.
pub fn mail_since(since: Checkpoint) -> List<OutgoingCall> {
  wait(30s)
  since.outgoing_calls("MAIL").sorted_by(it => it.header("to"))
}

// Its address, and then its original, recovered and best scores.
pub fn figures(sent: OutgoingCall) -> Text {
  scores = sent.body.lines().filter_map(line => {
    (before, some(_)) = line.cut_text(" out of ") else return none
    Text(try before.cut_text(": ").1)
  })

  "{sent.header("to")} {scores.join(" ")}"
}

fn Quiz.confirm(self, shown: [Student]) -> List<OutgoingCall> {
  since = checkpoint()
  count = @class.tess.send(@confirming(shown))
  sent = mail_since(since)
  expect sent.size == count
  sent
}

fn Quiz.remind(self) -> List<OutgoingCall> { @confirm(@preview()) }

test "each gets one plain mail, with their name in the class and their own figures" {
  play(() => {
    quiz = Quiz()
    renaming = Server.roster.rename(quiz.class.id, quiz.class.ann_id, Edit.of("ann", "Annie Li"))
    _ = quiz.class.tess.send(renaming)
    sent = quiz.remind()
    expect sent.map(figures) == ["ann@example.com 23 23 31", "cy@example.com 30 30 34"]
    expect sent[0].header("subject") == "Corrections for Quadratics"
    expect sent[0].header("content-type").starts_with("text/plain")
    expect sent[0].body.lines() == [
      "Hello Annie Li,",
      "",
      "You can still earn points back on Quadratics, in Algebra.",
      "",
      "Original score: 23 out of 40",
      "Recovered score: 23 out of 40",
      "Best score still within reach: 31 out of 40",
      "",
      "The deadline is Monday, March 8, 2027 at 5:00 PM EST (America/New_York).",
      "",
      "Open your paper:",
      "https://app.example/papers/{quiz.id}",
    ]

    // A mailbox would hide the second if it had the same id.
    again = quiz.remind()
    expect again.map(it => it.body) == sent.map(it => it.body)
    expect again[0].header("message-id") != sent[0].header("message-id")
  })
}

test "reminders follow a test from its handing back to its closing, and change no score" {
  play(() => {
    quiz = Quiz.under_way()
    class = quiz.class
    expect quiz.remind().map(figures) == ["ann@example.com 23 27 31"]

    class.decide(:sent_back)
    shown = quiz.preview()
    expect shown.map(it => it.name) == ["ann", "cy"]
    for question_id in [2, 3] { class.ann.send(sending(quiz.id, question_id)) }
    class.import_points(quiz.id, "Email,2,3,4\ndi@example.com,5,5,5")
    expect quiz.names() == ["cy", "di"]
    expect quiz.confirm(shown).map(figures) == ["cy@example.com 30 30 34"]

    quiz.pass_deadline()
    late = quiz.remind()
    expect late.map(figures) == ["cy@example.com 30 30 34"]
    expect late[0].body.lines().filter(it => it.contains("deadline"))
      == ["The deadline has passed, so you can only revise what was sent back."]
    quiz.cy.send(sending(quiz.id, 4, seen_attempts: 1))
    expect quiz.confirm(shown).is_empty()

    class.set_stage(quiz.id, :closed)
    expect quiz.confirm(shown) fails e and e.message == not_open
    expect class.tess.send(Server.results.by_student(quiz.id)).map(it => it.score?.recovered)
      == [27, 36, 30, 20]
  })
}

test "a request for a test that isn't handed back is refused" {
  play(() => {
    (quiz, since) = (Quiz.draft(), checkpoint())
    expect quiz.confirm(quiz.everyone()) fails e and e.message == not_open
    expect mail_since(since).is_empty()
  })
}

fn Quiz.everyone(self) -> List<Student> { @class.tess.send(Server.roster.show(@class.id)).students }

test "a made-up list gets no mail to anyone who doesn't qualify, and only one to each who does" {
  play(() => {
    (quiz, other) = (Quiz(), Classroom.named("theo", "fay", "gus", "Biology"))
    _ = other.hand_back_quiz()
    quiz.class.enter(quiz.id, quiz.class.list("Fay", "fay"), [1, 2, 3, 4])
    quiz.set_ann_disabled(true)
    made_up = quiz.everyone() + quiz.everyone() + [other.student("fay@example.com")]
    expect quiz.confirm(made_up).map(figures) == ["cy@example.com 30 30 34"]
  })
}

test "after the deadline, the best score leaves out what it's too late to send" {
  play(() => {
    quiz = Quiz()
    quiz.class.mend_anns(quiz.id, 2, 7, 7.25)
    quiz.class.ann.send(sending(quiz.id, 3))
    quiz.class.decide(:sent_back)
    quiz.pass_deadline()
    expect quiz.remind().map(figures) == ["ann@example.com 23.25 23.25 25"]
  })
}

test "a title with a line break is still sent, and adds no header" {
  play(() => {
    quiz = Quiz.under_way()
    quiz.class.change_setup(quiz.id, setup => { setup.title = "√2\nBcc: bo@example.com" })
    expect quiz.remind().map(it => it.header("subject"))
      == ["Corrections for √2 Bcc: bo@example.com"]
  })
}

// ## When mail goes wrong

const cannot_send = "This site can't send email yet."

test "a site whose mail isn't set up says so, and keeps nothing to send later" {
  missing = each("SMTP", "MAIL_FROM", "SITE_URL")
  play(() => {
    quiz = Quiz()
    (shown, since) = (quiz.preview(), checkpoint())
    start(["{missing}="])
    expect quiz.preview() fails e and e.message == cannot_send
    expect quiz.confirm(shown) fails e and e.message == cannot_send
    start([
      "SMTP={scenarios.mail_relay_address("smtp")}",
      "MAIL_FROM=app@example.com",
      "SITE_URL=https://app.example",
    ])
    expect quiz.names() == ["ann", "cy"] and mail_since(since).is_empty()
  })
}

// Confirms while the relay is down, and returns what arrives once it's back.
fn Quiz.remind_in_outage(self, meanwhile: fn()) -> List<OutgoingCall> {
  set_peer("smtp", :down)
  since = checkpoint()
  expect @class.tess.send(@confirming(@preview())) == 2
  wait(1m)
  meanwhile()
  set_peer("smtp", :ok)
  wait(15m)
  expect not since.was_logged("out of 40")
  mail_since(since)
}

test "a reminder outlasts an outage and a crash, with the figures that it was confirmed with" {
  play(() => {
    quiz = Quiz()
    sent = quiz.remind_in_outage(() => {
      quiz.class.mend_anns(quiz.id, 4, 6, 10)
      power_loss()
      start([])
    })

    expect sent.map(figures) == ["ann@example.com 23 23 31", "cy@example.com 30 30 34"]
  })
}

type Loss = removed | disabled | hidden | deleted

test "a reminder that's held up isn't sent to someone who can no longer open their paper" {
  loss = each(Loss.all)
  play(() => {
    quiz = Quiz()
    Classroom { id, tess, ann_id, .. } = quiz.class
    sent = quiz.remind_in_outage(() => match loss {
      :removed => tess.send(Server.roster.remove(id, ann_id))
      :disabled => quiz.set_ann_disabled(true)
      :hidden => quiz.class.set_stage(quiz.id, :draft)
      :deleted => tess.send(Server.exams.delete(quiz.id))
    })

    expect sent.size == (if loss is :removed | :disabled { 1 } else { 0 })
    expect sent.all(it => figures(it) == "cy@example.com 30 30 34")
  })
}

test "a reminder that races an acceptance and a closing has the figures of one moment" {
  set_time_limit(2m)
  play(() => {
    quiz = Quiz()
    tess = quiz.class.tess
    quiz.class.ann.send(sending(quiz.id, 4))
    waiting = Seen.of(tess.send(Server.reviews.list())[0].submission)
    racing = [
      tess.new_call(quiz.confirming(quiz.preview())),
      tess.new_call(Server.reviews.decide(waiting, :accepted, "")),
      quiz.cy.new_call(sending(quiz.id, 4)),
      tess.new_call(Server.exams.set_stage(quiz.id, Seen.of(Stage.open), :closed)),
    ]
    simulate(only: [], () => {
      since = checkpoint()
      reply = tasks.map_index(4, at => racing[at].send())[0]
      sent = mail_since(since).map(figures)
      if reply.contains(not_open) {
        expect sent.is_empty()
      } else {
        expect reply.status() == 200 and reply.body == "{sent.size}"
        expect sent[0] is "ann@example.com 23 23 31" | "ann@example.com 23 27 31"
        expect sent[1..] is [] | ["cy@example.com 30 30 34"]
      }
    })
  })
}

test "one reminder to a class of 40 sends 40 mails, which mention no deadline" {
  set_time_limit(2m)
  play(() => {
    class = Classroom()
    joining = Server.roster.join(class.code())
    for number in 0..38 { joined("student{number}").send(joining) }
    setup = Setup { title: "Lines", questions: [Question { id: 1, label: "1", worth: 10 }] }
    id = class.tess.send(Server.exams.add(class.id, setup))
    students = class.tess.send(Server.roster.show(class.id)).students
    for student in students { class.enter(id, student.id, [0]) }
    class.set_stage(id, :open)

    (shown, since) = (class.tess.send(Server.reminders.preview(id)), checkpoint())
    expect class.tess.send(Server.reminders.send(id, shown.map(it => it.id), "UTC")) == 40
    sent = mail_since(since)
    expect sent.map(figures) == students.map(it => "{it.email} 0 0 5").sorted()
    expect sent.all(it => not it.body.lower_ascii().contains("deadline"))
  })
}

// ## Through the page

const names_shown = css(".recipients b")

test "the button is there while a test is open, and cancelling sends nothing" with test_tabs {
  set_time_limit(2m)
  play(() => {
    quiz = Quiz.draft()
    (tab, since) = (quiz.class.tess.open_tab("/tests/{quiz.id}?part=results"), checkpoint())
    expect tab.is_visible("Download CSV") and not tab.is_visible("Remind students")
    tab.click("Hand back to students")
    tab.click("Hand it back")
    tab.click("Remind students")
    expect tab.is_visible("Remind 2 students?") and tab.texts(names_shown) == ["ann", "cy"]
    expect tab.texts(css(".recipients small")) == ["ann@example.com", "cy@example.com"]
    expect not tab.has_text(css("dialog"), "haven't joined")
    tab.click("Cancel")
    expect tab.count(css("dialog")) == 0 and mail_since(since).is_empty()

    tab.click("Close corrections")
    expect tab.is_visible("Download CSV") and not tab.is_visible("Remind students")
  })
}

test "a lost reply sends one mail each, in the teacher's zone, whose link opens the paper"
    with test_tabs {
  set_time_limit(2m)
  play(() => {
    quiz = Quiz()
    (tab, since) = (open_blank_tab(), checkpoint())
    tab.set_time_zone("Asia/Tokyo")
    tab.visit("/tests/{quiz.id}")
    sign_in_by_form(tab, "tess", "a-password")
    tab.click("Remind students")
    tab.set_network(:lost_reply(1))
    tab.click("Send reminders")
    expect becomes_true(10s, () => tab.is_visible("2 students were reminded"))
    expect tab.count(css("dialog")) == 0
    sent = mail_since(since)
    expect sent.map(figures) == ["ann@example.com 23 23 31", "cy@example.com 30 30 34"]
    expect sent[0].body.contains("Tuesday, March 9, 2027 at 7:00 AM JST (Asia/Tokyo)")

    link = sent[0].body.lines().last()?.strip_prefix("https://app.example")
    phone = open_tab(link else panic("the last line is a link"), browser: "phone")
    sign_in_by_form(phone, "ann", "a-password")
    expect phone.texts(css("h1")) == ["Quadratics"]
    expect phone.texts(css(".figures b")) == ["23", "+0", "23"]
  })
}

test "the names stay as they were shown, and the teacher is told how many were really reminded"
    with test_tabs {
  set_time_limit(2m)
  play(() => {
    quiz = Quiz.under_way()
    quiz.class.decide(:sent_back)
    (tab, since) = (quiz.class.tess.open_tab("/tests/{quiz.id}"), checkpoint())
    tab.click("Remind students")
    for question_id in [2, 3] { quiz.class.ann.send(sending(quiz.id, question_id)) }
    quiz.class.import_points(quiz.id, "Email,2,3,4\ndi@example.com,5,5,5")
    wait(3s)
    expect tab.texts(names_shown) == ["ann", "cy"]
    tab.click("Send reminders")
    expect tab.is_visible("1 student was reminded")

    quiz.pass_deadline()
    tab.click("Remind students")
    expect tab.is_visible("Remind 1 student?") and tab.texts(names_shown) == ["cy"]
    quiz.cy.send(sending(quiz.id, 4, seen_attempts: 1))
    tab.click("Send reminders")
    expect tab.is_visible("Nobody was reminded, since they no longer qualify")

    quiz.class.enter(quiz.id, quiz.class.list("Eve", "eve"), [1, 2, 3, 4])
    wait(3s)
    tab.click("Remind students")
    expect tab.is_visible("There's nobody to remind") and not tab.is_visible("Send reminders")
    expect tab.has_text(css("dialog"), "Students who haven't joined yet don't get one.")
    expect mail_since(since).map(figures) == ["cy@example.com 30 30 34"]
  })
}

test "the teacher is told that the site can't send email, and not that anyone was reminded"
    with test_tabs {
  set_time_limit(2m)
  play(() => {
    quiz = Quiz()
    tab = quiz.class.tess.open_tab("/tests/{quiz.id}")
    tab.click("Remind students")
    start(["SMTP="])
    tab.click("Send reminders")
    expect tab.has_text(css("dialog"), cannot_send) and not tab.screen().contains("reminded")

    tab.reload()
    tab.click("Remind students")
    expect tab.is_visible(cannot_send) and not tab.is_visible("Send reminders")
  })
}

import tasks
import test_tabs { css }
import server/scenarios { checkpoint, wait }
import ./account { joined }
import ./classroom { Classroom, sending }
import ./home
import ./main { play }
import ./open_sheet { OpenSheet }
import ./papers
import ./people
import ./roster
import ./classes
import ./marks

with scenarios

test "listing sends no mail, makes no account and puts nobody in the class" {
  play(() => {
    (class, di) = (Classroom(), joined("di"))
    (id, since) = (class.hand_back_quiz(), checkpoint())
    people_before = class.tess.send(Server.people.list())
    _ = class.list("Cy", "cy")
    di_id = class.list("Di", "di")
    class.enter(id, di_id, [5, 10, 10, 5])
    wait(1m)
    expect since.outgoing_calls("MAIL cy@example.com").is_empty()
    expect since.outgoing_calls("MAIL di@example.com").is_empty()
    expect class.tess.send(Server.people.list()) == people_before
    expect di.send(Server.home.attended()).is_empty()
    expect di.post_call(Server.papers.mine(id)).status() == 404
    expect di.post_call(Server.papers.of_student(id, di_id)).status() == 404
    expect di.post_call(sending(id, 4)).status() == 404
  })
}

test "a listed student is renamed and marked like anyone, under the same rules" {
  play(() => {
    class = Classroom()
    (id, cy_id) = (class.add_quiz(), class.list("Cy", "cy"))
    _ = class.tess.send(Server.roster.rename(class.id, cy_id, Edit.of("Cy", "Diaz, Cy")))
    expect class.enter(id, cy_id, [6]) fails e and e.message.starts_with("Diaz, Cy can't have 6")
    class.enter(id, cy_id, [5, 7, 5, 6])
    expect class.originals(id) == ["ann -", "bo -", "Diaz, Cy* 23"]
    expect class.change_setup(id, setup => { setup.questions[1].worth = 6 }) fails e
      and e.message == "Diaz, Cy has more than 6 on question 2. Lower that first."
  })
}

test "the account with its address takes a listed row by joining, in that class alone" {
  play(() => {
    class = Classroom()
    biology = Classroom { ..class, id: class.tess.send(Server.classes.start("Biology")) }
    (id, later_id, biology_id) = (class.hand_back_quiz(), class.add_quiz(), biology.add_quiz())
    cy_id = class.list("Diaz, Cy", "CY")
    class.enter(id, cy_id, [5, 7, 5, 6])
    class.enter(later_id, cy_id, [1, 2, 3, 4])
    biology.enter(biology_id, biology.list("Cyril", "cy"), [1, 1, 1, 1])

    (cy, other) = (joined("cy"), joined("cy2"))
    other.send(Server.roster.join(class.code()))
    cy.send(Server.roster.join(class.code()))
    expect class.originals(id) == ["ann 23", "bo 36", "cy2 -", "Diaz, Cy 23"]
    expect class.originals(later_id)[3] == "Diaz, Cy 10"
    expect biology.originals(biology_id) == ["Cyril* 4"]
    expect cy.send(Server.papers.mine(id)).score?.original == 23

    cy.send(sending(id, 4))
    class.decide(:accepted)
    expect cy.send(Server.papers.mine(id)).score?.recovered == 27
  })
}

test "removing a listed student erases their points, while one who had joined gets theirs back" {
  play(() => {
    class = Classroom()
    id = class.hand_back_quiz()
    class.tess.send(Server.roster.remove(class.id, class.bo_id))
    students =
      ["BO", "eve", "tess", "ann"].map(it => NewStudent { name: "New", email: "{it}@example.com" })
    expect class.tess.send(Server.listing.add(class.id, students)) == 1

    eve_id = class.student("eve@example.com").id
    class.enter(id, eve_id, [1, 2, 3, 4])
    class.tess.send(Server.roster.remove(class.id, eve_id))
    for client in [class.bo, joined("eve")] { client.send(Server.roster.join(class.code())) }
    expect class.originals(id) == ["ann 23", "bo 36", "eve -"]
  })
}

test "a student has the teacher's name for their listed row, but their account's if they rejoin" {
  play(() => {
    (class, dee) = (Classroom.of_three(), joined("di"))
    _ = dee.send(Server.account.rename(Edit.of("di", "Dee")))
    (id, listed_id) = (class.add_quiz(), class.list("Di", "di"))
    class.enter(id, listed_id, [5, 10, 10, 5])
    _ = class.tess.send(Server.roster.rename(class.id, listed_id, Edit.of("Di", "Diana Ray")))
    dee.send(Server.roster.join(class.code()))
    expect class.originals(id) == ["ann -", "bo -", "cy -", "Diana Ray 30"]

    class.tess.send(Server.roster.remove(class.id, class.student("di@example.com").id))
    dee.send(Server.roster.join(class.code()))
    expect class.originals(id) == ["ann -", "bo -", "cy -", "Dee 30"]
  })
}

test "a removed student who has no points here can be listed, and takes that row" {
  play(() => {
    class = Classroom()
    id = class.add_quiz()
    class.tess.send(Server.roster.remove(class.id, class.bo_id))
    class.enter(id, class.list("Robert", "bo"), [1, 2, 3, 4])
    class.bo.send(Server.roster.join(class.code()))
    expect class.originals(id) == ["ann -", "Robert 10"]
  })
}

test "a list with a malformed address is refused whole" {
  play(() => {
    class = Classroom()
    students = ["cy@example.com", "di"].map(email => NewStudent { name: "New", email })
    expect class.tess.send(Server.listing.add(class.id, students)) fails e
      and e.message == "“di” isn't an email address."
    expect class.tess.send(Server.roster.show(class.id)).students.size == 2
  })
}

// ## Changing an address

fn readdress(class: Classroom, was: Str, now: Str) {
  _ = class.tess.send(
    Server.listing.change_address(class.id, class.student(was).id, Edit.of(was, now))
  )
}

fn merging(class: Classroom, listed: Str, joined_id: Str) -> calls.ExportCall<()> {
  Server.listing.merge(class.id, Seen.of(class.student(listed)), joined_id)
}

test "a listed row goes to the account with its new address, and not its old one" {
  play(() => {
    class = Classroom()
    id = class.add_quiz()
    class.enter(id, class.list("Di", "di"), [5, 10, 10, 5])
    readdress(class, "di@example.com", "Di@example.com")
    readdress(class, "Di@example.com", " home@example.com ")
    for name in ["di", "home"] { joined(name).send(Server.roster.join(class.code())) }
    expect class.originals(id) == ["ann -", "bo -", "di -", "Di 30"]
    expect readdress(class, "home@example.com", "away@example.com") fails e and e.kind is :not_found
  })
}

test "an address isn't changed to another row's, or to one that a list would leave out" {
  play(() => {
    class = Classroom()
    _ = (class.hand_back_quiz(), class.list("Cy", "cy"), class.list("Di", "di"))
    class.tess.send(Server.roster.remove(class.id, class.bo_id))
    for (address, reason) in [
      ("CY@example.com", "Another student on the roster"),
      ("ann@example.com", "Another student on the roster"),
      ("Tess@example.com", "your own address"),
      ("bo@example.com", "They can rejoin"),
      ("di", "isn't an email address"),
    ] {
      expect readdress(class, "di@example.com", address) fails e and e.message.contains(reason)
    }

    for other_id in [class.student("cy@example.com").id, class.bo_id] {
      expect class.tess.send(merging(class, "di@example.com", other_id)) fails e
        and e.kind is :not_found
    }

    expect class.tess.send(merging(class, "ann@example.com", class.ann_id)) fails e
      and e.kind is :not_found
  })
}

test "merged rows have the listed name, and both rows' points and corrections" {
  play(() => {
    class = Classroom()
    (corrected_id, id) = (class.hand_back_quiz(), class.add_quiz())
    class.ann.send(sending(corrected_id, 4))
    class.decide(:accepted)
    class.enter(id, class.list("Annie", "school"), [5, 10, 10, 5])
    class.tess.send(merging(class, "school@example.com", class.ann_id))
    joined("school").send(Server.roster.join(class.code()))
    expect class.originals(id) == ["Annie 30", "bo -", "school -"]
    expect class.ann.send(Server.papers.mine(corrected_id)).score?.recovered == 27
  })
}

test "rows that both have points on a test aren't merged, even if it's for different questions" {
  play(() => {
    class = Classroom()
    (id, listed_id) = (class.add_quiz(), class.list("Annie", "school"))
    class.enter(id, listed_id, [5, 10, 10])
    class.mend_anns(id, each(1, 4), none, 0)
    before = class.tess.send(Server.marks.sheet(id))
    expect class.tess.send(merging(class, "school@example.com", class.ann_id)) fails e
      and e.message.starts_with("Annie and ann both have points on Quadratics")
    expect class.tess.send(Server.marks.sheet(id)) == before
  })
}

test "of a join and a merge at once, one gets the listed points" {
  play(() => {
    (class, di) = (Classroom(), joined("di"))
    id = class.add_quiz()
    class.enter(id, class.list("Listed", "di"), [5, 10, 10, 5])
    racing = [
      class.tess.new_call(merging(class, "di@example.com", class.ann_id)),
      di.new_call(Server.roster.join(class.code())),
    ]
    simulate(only: [], () => {
      [is_merged, has_joined] =
        tasks.map_index(2, at => racing[at].send().status() / 100 == 2) else panic("there are two")
      expect has_joined
      expect class.originals(id).join(", ")
        == (if is_merged { "bo -, di -, Listed 30" } else { "ann -, bo -, Listed 30" })
    })
  })
}

// ## Through the page

test "Di joins with a home address, and Tess merges her rows" with test_tabs {
  set_time_limit(2m)
  has_clash = each(false, true)
  play(() => {
    class = Classroom()
    (id, _) = (class.hand_back_quiz(), class.list("Di", "di"))
    sheet = OpenSheet(class, id)
    tab = sheet.tab
    expect tab.texts(css("tbody small"))
      == ["ann@example.com", "bo@example.com", "Not joined yet · di@example.com"]
    sheet.click(2, 1)
    sheet.press("5 tab 1 0 tab 1 0 tab 5 enter")
    tab.click("Results")
    expect tab.texts(css("tbody td:first-child"))[2] == "Di Not joined yet · di@example.com"

    di = joined("home")
    di.send(Server.roster.join(class.code()))
    expect di.send(Server.papers.mine(id)).score is none
    if has_clash { class.enter(id, class.student("home@example.com").id, [1]) }
    tab.visit("/classes/{class.id}")
    tab.click("Change the address of Di")
    tab.type("Email", " Home@example.com")
    tab.click("Save address")
    expect class.originals(id) == ["ann 23", "bo 36", "Di* 30", "home -"]
    tab.click("Merge the rows")
    names = tab.texts(css("tbody td:first-child"))
    if has_clash {
      expect tab.has_text(css("dialog"), "Di and home both have points on Quadratics")
      expect names == ["ann", "bo", "Di Not joined yet", "home"]
    } else {
      expect names == ["ann", "bo", "Di"] and di.send(Server.papers.mine(id)).score?.original == 30
    }
  })
}

test "a teacher changes a listed address, and is warned before removing that student"
    with test_tabs {
  play(() => {
    class = Classroom()
    _ = class.list("Eve", "eve")
    tab = class.tess.open_tab("/classes/{class.id}")
    expect not tab.is_visible("Change the address of ann")
    tab.click("Change the address of Eve")
    tab.type("Email", "tess@example.com")
    tab.click("Save address")
    expect tab.is_visible("That's your own address.")
    tab.type("Email", "eve@home.example")
    tab.click("Save address")
    expect tab.texts(css("tbody td:nth-child(2)"))[2] == "eve@home.example"

    tab.click("Remove Eve")
    expect tab.has_text(css("dialog"), "all their points will be erased")
    tab.click(css("dialog button", text: "Remove"))
    expect tab.is_visible("2 students")
  })
}

test "points that are being typed or sent as their student joins aren't lost" with test_tabs {
  play(() => {
    (class, cy) = (Classroom(), joined("cy"))
    (id, _, joining) = (class.add_quiz(), class.list("Cy", "cy"), Server.roster.join(class.code()))
    sheet = OpenSheet(class, id)
    tab = sheet.tab
    sheet.click(2, 1)
    tab.set_network(:late_request(5s))
    sheet.press("4 tab 7")
    cy.send(joining)
    tab.set_network(:ok)
    wait(20s)
    expect tab.is_visible("Cy, question 1: 4") and not tab.is_visible("Not joined yet")
    sheet.press("enter")
    tab.click("Try again")
    expect sheet.saved()[2] == "4|7||"
    expect tab.is_visible("0 of 3 entered · Saved")
  })
}

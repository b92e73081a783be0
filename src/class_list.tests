import test_tabs { BrowserTab, css }
import server/scenarios { checkpoint, wait }
import ./account { joined }
import ./classroom { Classroom }
import ./main { play }
import ./roster
import ./spreadsheet { numbered }

with scenarios

fn list_ending_in(last_address: Str) -> Text {
  "\u{feff}Name,Email,Year\r\nAnnie, ANN@example.com ,9\r\n\"Diaz, Cy\",cy@example.com,9\r\nDi,{last_address},9\r\n"
}

fn choose_file(tab: BrowserTab, contents: [u8]) {
  tab.add_file("list.csv", "text/csv", contents)
  tab.type(css("input[type=file]"), "list.csv")
}

test "a teacher imports a class list from Excel's file, and again to no effect" with test_tabs {
  play(() => {
    class = Classroom()
    (tab, since) = (class.tess.open_tab("/classes/{class.id}"), checkpoint())
    tab.click("Import class list")
    choose_file(tab, list_ending_in("di@example.com"))
    expect tab.texts(css(".stats dd")) == ["2", "1"]
    expect tab.texts(css(".left-out li")) == ["Columns: Year"]
    expect tab.texts(css("tbody td")) == ["Diaz, Cy", "cy@example.com", "Di", "di@example.com"]
    expect class.tess.send(Server.roster.show(class.id)).students.size == 2

    tab.click("Confirm import")
    expect tab.texts(css("tbody td:first-child"))
      == ["ann", "bo", "Di Not joined yet", "Diaz, Cy Not joined yet"]
    wait(1m)
    expect since.outgoing_calls("MAIL").is_empty()

    tab.click("Import class list")
    choose_file(tab, list_ending_in("di@example.com"))
    expect tab.texts(css(".stats dd")) == ["0", "3"] and tab.is_disabled("Confirm import")
  })
}

test "a list can't be confirmed while it has a problem, or once it's been edited" with test_tabs {
  play(() => {
    class = Classroom()
    tab = class.tess.open_tab("/classes/{class.id}/import")
    choose_file(tab, concat(["Name,Email\nZo", [u8(0xeb)], ",zoe@example.com"]))
    expect tab.has_text(css("form"), "save it as “CSV UTF-8”")

    choose_file(tab, list_ending_in("di"))
    expect tab.texts(css(".problems li")) == ["Row 4: “di” isn't an email address."]
    expect tab.is_disabled("Confirm import")

    tab.type("Cells from a spreadsheet", "email\tNAME\ndi@example.com\tDi")
    expect not tab.is_visible("Confirm import")
    tab.click("Preview")
    expect tab.is_enabled("Confirm import")
    expect class.tess.send(Server.roster.show(class.id)).students.size == 2
  })
}

test "the teacher's own address is left out, and so is a removed student who has points"
    with test_tabs {
  play(() => {
    class = Classroom()
    _ = class.hand_back_quiz()
    class.tess.send(Server.roster.remove(class.id, class.bo_id))
    tab = class.tess.open_tab("/classes/{class.id}/import")
    tab.type(
      "Cells from a spreadsheet",
      "Name\tEmail\nBo\tbo@example.com\nEve\teve@example.com\n\tTESS@example.com",
    )
    tab.click("Preview")
    expect tab.texts(css(".stats dd")) == ["1", "0"] and tab.is_enabled("Confirm import")
    expect tab.texts(css(".left-out li")) == [
      "Row 2, bo@example.com: That's the address of a removed student who has points here. They can rejoin with the class code.",
      "Row 4, TESS@example.com: That's your own address.",
    ]
  })
}

fn list_problems(class: Classroom, text: Str) -> List<Text> {
  numbered(class.tess.send(Server.class_list.preview(class.id, text)).review.problems)
}

test "each new student needs a name within the limits, under one heading" {
  play(() => {
    class = Classroom()
    (longest, too_long) = ("é".repeat(100), "é".repeat(101))
    text = "Name,Email\n,ann@example.com\n ,a@b.cd\n{longest},b@b.cd\n{too_long},c@b.cd\n,di"
    expect list_problems(class, text) == [
      "3: It needs a name of up to 100 characters.",
      "5: It needs a name of up to 100 characters.",
      "6: “di” isn't an email address.",
      "6: It needs a name of up to 100 characters.",
    ]

    expect list_problems(class, "Student,Email\nDi,di")
      == ["1: No column is headed Name.", "2: “di” isn't an email address."]
    expect list_problems(class, "Name,Email,name") == ["1: More than one column is headed Name."]
  })
}

test "ditto marks don't give one student another's address, or drop anyone" {
  text = each(
    "Name\tSection\tEmail\nEd\t\"\ted@example.com\nFi\t\"\tfi@example.com",
    "Name\tEmail\tSection\nEd\ted@example.com\t\"\nFi\tfi@example.com\t\"",
  )

  play(() => {
    class = Classroom()
    found = class.tess.send(Server.class_list.preview(class.id, text))
    expect found.review.problems.map(it => it.row) == [2] and found.to_add.is_empty()
  })
}

test "a row that may be several run together counts toward the limit of 200" {
  good = List.filled_by(199, at => "S{at},s{at}@example.com\n").join("")
  text = "Name,Email\n{good}\"a,\nb\",ab@example.com\nLast,last@example.com\n"
  play(() => {
    class = Classroom.of_three()
    expect class.tess.send(Server.class_list.preview(class.id, text)).to_add.size == 199
    expect list_problems(class, text) == [
      "201: The cell “a,\nb” has a line break and a comma, so it may be several rows run together. Look for quotation marks, such as ditto marks.",
      "202: An import can have up to 200 rows under its headings.",
    ]
  })
}

test "someone who joins after the preview stays as they are" {
  play(() => {
    class = Classroom()
    found = class.tess.send(Server.class_list.preview(class.id, list_ending_in("di@example.com")))
    joined("cy").send(Server.roster.join(class.code()))
    expect class.tess.send(Server.listing.add(class.id, found.to_add)) == 1
    expect class.originals(class.add_quiz()) == ["ann -", "bo -", "cy -", "Di* -"]
  })
}

import test_tabs { css }
import server/scenarios { becomes_true }
import ./account { joined }
import ./classroom { Classroom }
import ./main { play }

with scenarios

test "a student joins with the code, however they type it, and the teacher sees them"
    with test_tabs {
  play(() => {
    class = Classroom()
    (teacher, tab) = (class.tess.open_tab("/classes/{class.id}"), joined("al").open_tab("/"))
    tab.type("Class code", "WXYZ-1234")
    tab.click("Join a class")
    expect tab.is_visible("No class has that code. Check it with your teacher.")

    tab.type("Class code", class.code().lower_ascii().replace("-", " "))
    tab.click("Join a class")
    expect tab.is_visible("Algebra")
    expect becomes_true(5s, () => teacher.is_visible("3 students"))
    expect teacher.texts(css("tbody td:nth-child(2)"))
      == ["al@example.com", "ann@example.com", "bo@example.com"]
  })
}

test "nobody joins twice, or joins their own class" {
  play(() => {
    class = Classroom()
    joining = Server.roster.join(class.code())
    expect class.ann.send(joining) fails e and e.message == "You're already in that class."
    expect class.tess.send(joining) fails e
      and e.message == "You can't join a class that you started."
  })
}

test "a student who is removed loses sight of the class" with test_tabs {
  play(() => {
    class = Classroom()
    tab = class.tess.open_tab("/classes/{class.id}")
    tab.click("Remove ann")
    tab.click(css("dialog button", text: "Remove"))
    expect tab.is_visible("1 student")
    expect not class.ann.open_tab("/").is_visible("Algebra")
    expect class.bo.open_tab("/").is_visible("Algebra")
  })
}

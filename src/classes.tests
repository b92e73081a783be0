import test_tabs { css }
import server/scenarios
import ./account { joined }
import ./classroom { Classroom }
import ./roster
import ./main { play }
import ./people { invited }

with scenarios

test "a teacher starts a class, and a student can't" with test_tabs {
  play(() => {
    tab = invited("tess", :teacher).0.open_tab("/")
    tab.type("Class name", "Algebra")
    tab.click("Start a class")
    expect tab.texts(css("h1")) == ["Algebra"]

    ann = joined("ann")
    expect not ann.open_tab("/").is_visible("Start a class")
    expect ann.send(Server.classes.start("Mine")) fails e
      and e.message == "Only a teacher can start a class."
  })
}

test "a teacher renames a class, changes its code, and deletes it" with test_tabs {
  play(() => {
    class = Classroom()
    (tab, old_code) = (class.tess.open_tab("/classes/{class.id}"), class.code())
    tab.type("Class name", "Geometry")
    tab.click("Rename")
    expect class.ann.open_tab("/").is_visible("Geometry")

    tab.click("Change code")
    tab.click("Change it")
    expect tab.texts(css(".class-code")) == [class.code()]
    expect joined("cy").send(Server.roster.join(old_code)) fails e
      and e.message.starts_with("No class has that code.")

    tab.click("Delete class")
    tab.click("Delete")
    expect tab.address() == "/" and not class.ann.open_tab("/").is_visible("Geometry")
  })
}

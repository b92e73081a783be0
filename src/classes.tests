import test_tabs { css }
import server/scenarios
import ./account { joined }
import ./main { play }
import ./people { invited }

with scenarios

test "a teacher starts a class, and a student can't" with test_tabs {
  play(() => {
    tab = invited("tess", :teacher).0.open_tab("/")
    tab.type("Class name", "Algebra")
    tab.click("Start a class")
    expect tab.texts(css("h2")) == ["Algebra"]

    ann = joined("ann")
    expect not ann.open_tab("/").is_visible("Start a class")
    expect ann.send(Server.classes.start("Mine")) fails e
      and e.message == "Only a teacher can start a class."
  })
}

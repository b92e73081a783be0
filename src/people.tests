import test_tabs { css, open_tab }
import server/scenarios { TestClient, anonymous, checkpoint }
import ./account { mailed_code, signed_in }
import ./main { play }
import ./people
import ./reset
import ./roles { Role }

// Returns someone whom the admin has invited, and their account's id.
pub fn invited(name: Str, role: Role = :student) -> (TestClient, Text) {
  (admin, since) = (signed_in("admin"), checkpoint())
  admin.send(Server.people.invite(name, "{name}@example.com", role))
  anonymous().send(Server.reset.set_password(mailed_code(name, since), "a-password"))
  (signed_in(name), id_of(admin, name))
}

pub fn id_of(staff: TestClient, name: Str) -> Text {
  everyone = staff.send(Server.people.list())
  copy (everyone.first_where(it => it.email == "{name}@example.com") else panic("not listed")).id
}

test "an admin invites someone as a teacher, demotes them, and disables them"
    with scenarios, test_tabs {
  play(() => {
    (office, since) = (signed_in("admin").open_tab("/account"), checkpoint())
    office.click("People")
    office.type("Their name", "ann")
    office.type("Their email", "ann@example.com")
    office.type("Their role", "teacher")
    office.click("Invite")
    anonymous().send(Server.reset.set_password(mailed_code("ann", since), "a-password"))

    ann = signed_in("ann")
    expect ann.send(Server.people.list()).size == 2
    office.click("Manage ann@example.com")
    office.click("Make student")
    expect ann.send(Server.people.list()) fails e and e.kind is :forbidden
    office.click("Manage ann@example.com")
    office.click("Disable")
    expect ann.send(Server.people.list()) fails e and e.kind is :signed_out
  })
}

test "a teacher can't give a role, or change their equals or an admin" with scenarios {
  play(() => {
    ((ann, _), _) = (invited("ann", :teacher), invited("bo", :teacher))
    inviting = Server.people.invite("cy", "cy@example.com", :teacher)
    expect ann.send(inviting) fails e and e.kind is :forbidden
    for person in ann.send(Server.people.list()) {
      expect ann.send(Server.people.set_disabled(person.id, true)) fails e and e.kind is :forbidden
    }
  })
}

test "an admin can disable another, even the first, but not themselves" with scenarios {
  play(() => {
    ((ann, ann_id), first) = (invited("ann", :admin), signed_in("admin"))
    ann.send(Server.people.set_disabled(id_of(ann, "admin"), true))
    expect first.send(Server.people.list()) fails e and e.kind is :signed_out
    expect ann.send(Server.people.set_disabled(ann_id, true)) fails e and e.kind is :forbidden
  })
}

test "only an admin disables or enables a student" with scenarios, test_tabs {
  play(() => {
    ((tess, _), (_, ann_id), (_, bo_id)) =
      (invited("tess", :teacher), invited("ann"), invited("bo"))
    office = signed_in("admin").open_tab("/people")
    office.click("Manage bo@example.com")
    office.click("Disable")
    expect tess.send(Server.people.set_disabled(bo_id, false)) fails e and e.kind is :forbidden
    expect tess.send(Server.people.set_disabled(ann_id, true)) fails e and e.kind is :forbidden
    expect anonymous().send(Server.account.sign_in("bo@example.com", "a-password")) fails _

    tess.send(Server.people.invite("cy", "cy@example.com", :student))
    tab = tess.open_tab("/people")
    expect tab.count(css("tbody button[aria-haspopup]")) == 1
    tab.click("Manage cy@example.com")
    expect tab.texts(css("[role=menuitem]")) == ["Withdraw invitation"]

    office.click("Manage bo@example.com")
    office.click("Enable")
    expect signed_in("bo").send(Server.account.my_name()) == "bo"
  })
}

test "a teacher can't enable someone by withdrawing their invitation" with scenarios {
  play(() => {
    ((tess, _), admin) = (invited("tess", :teacher), signed_in("admin"))
    inviting = Server.people.invite("cy", "cy@example.com", :student)
    tess.send(inviting)
    id = id_of(admin, "cy")
    admin.send(Server.people.set_disabled(id, true))
    expect tess.send(Server.people.withdraw(id)) fails e and e.kind is :forbidden
    expect tess.post_call(inviting).status() == 409
    admin.send(Server.people.set_disabled(id, false))
    tess.send(Server.people.withdraw(id))
  })
}

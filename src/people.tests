import test_tabs { css, open_tab }
import server/scenarios { TestClient, anonymous, checkpoint }
import ./account { joined, mailed_code, signed_in }
import ./classes
import ./classroom { Classroom, gatsby }
import ./logs
import ./main { play }
import ./people
import ./reset
import ./roles { Role }
import ./screens { glance }

// Returns someone whom the admin has invited, and their account's id.
pub fn invited(name: Str, role: Role = :student) -> (TestClient, Text) {
  (admin, since) = (signed_in("admin"), checkpoint())
  admin.send(Server.people.invite(name, "{name.lower_ascii()}@example.com", role))
  anonymous().send(Server.reset.set_password(mailed_code(name, since), "a-password"))
  (signed_in(name), id_of(admin, name))
}

fn id_of(staff: TestClient, name: Str) -> Text {
  address = "{name.lower_ascii()}@example.com"
  everyone = staff.send(Server.people.list())
  copy (everyone.first_where(it => it.email.lower_ascii() == address) else panic("not listed")).id
}

test "an admin invites someone as an admin, demotes them, and disables them"
    with scenarios, test_tabs {
  play(() => {
    (office, since) = (signed_in("admin").open_tab("/"), checkpoint())
    office.click("People")
    office.type("Their name", "ann")
    office.type("Their email", "ann@example.com")
    office.type("Their role", "admin")
    office.click("Invite")
    anonymous().send(Server.reset.set_password(mailed_code("ann", since), "a-password"))

    ann = signed_in("ann")
    expect ann.send(Server.people.list()).size == 2
    office.click("Make ann@example.com student")
    expect ann.send(Server.people.list()) fails e and e.kind is :forbidden
    office.click("Disable ann@example.com")
    expect ann.send(Server.people.list()) fails e and e.kind is :signed_out
  })
}

test "only an admin lists people, invites them, gives roles or disables anyone" with scenarios {
  play(() => {
    ((ann, ann_id), (_, bo_id)) = (invited("ann", each(Role.student, Role.teacher)), invited("bo"))
    inviting = Server.people.invite("cy", "cy@example.com", :student)
    expect ann.send(inviting) fails e and e.kind is :forbidden
    expect ann.send(Server.people.list()) fails e and e.kind is :forbidden
    expect ann.send(Server.people.set_role(ann_id, :admin)) fails e and e.kind is :forbidden
    expect ann.send(Server.people.set_role(bo_id, :teacher)) fails e and e.kind is :forbidden
    expect ann.send(Server.people.set_disabled(bo_id, true)) fails e and e.kind is :forbidden
  })
}

test "an admin can disable another, even the first, but not themselves" with scenarios {
  play(() => {
    ((ann, ann_id), first) = (invited("ann", :admin), signed_in("admin"))
    ann.send(Server.people.set_disabled(id_of(ann, "admin"), true))
    expect first.send(Server.people.list()) fails e and e.kind is :signed_out
    expect ann.send(Server.people.set_disabled(ann_id, true)) fails e and e.kind is :forbidden
  })
}

test "a disabled student still counts, and a class carries on while its teacher is a student"
    with scenarios, test_tabs {
  play(() => {
    (room, admin) = (Classroom(), signed_in("admin"))
    _ = (room.enroll("Ann", [(1, 100)]), room.enroll("Bo", [(1, 5)]))
    admin.send(Server.people.set_disabled(id_of(admin, "Bo"), true))
    expect glance(room.teacher_tab(), ".safe-page, .bookmarks li")
      == ["Through page 5", "Bo page 5"]

    admin.send(Server.people.set_disabled(id_of(admin, "Bo"), false))
    bo = signed_in("Bo")
    bo.send(Server.logs.add(room.id, 6, 30))
    expect glance(room.teacher_tab(), ".safe-page") == ["Through page 30"]

    admin.send(Server.people.set_role(id_of(admin, "Tess"), :student))
    expect glance(room.teacher_tab(), "h1")
      == ["That class has been deleted, or isn't one of yours."]
    bo.send(Server.logs.add(room.id, 31, 40))
    admin.send(Server.people.set_role(id_of(admin, "Tess"), :teacher))
    expect glance(room.teacher_tab(), ".safe-page") == ["Through page 40"]
  })
}

test "deleting someone who was invited ends their link and their role, and frees their address"
    with scenarios, test_tabs {
  play(() => {
    (admin, since) = (signed_in("admin"), checkpoint())
    admin.send(Server.people.invite("Tom", "tom@example.com", :teacher))
    (code, office) = (mailed_code("Tom", since), admin.open_tab("/people"))
    expect office.is_visible("Teacher, invited")
    office.click("Delete tom@example.com")
    expect office.count(css("tbody tr")) == 1 and not office.screen().contains("tom@example.com")

    expect anonymous().send(Server.reset.set_password(code, "a-password")) fails e
      and e.kind is :invalid
    expect anonymous().send(Server.account.sign_in("tom@example.com", "a-password")) fails _
    expect joined("tom").send(Server.classes.start(gatsby())) fails e
      and e.message == "Only a teacher can start a class."
  })
}

import calls { ExportCall }
import test_tabs { open_tab }
import server/scenarios { TestClient, anonymous, checkpoint, consistently, kill, start }
import ./account { mailed_code, signed_in }
import ./main { play }
import ./people
import ./reset
import ./roles { Role }

// Returns someone whom the admin has invited, and their account's id.
pub fn invited(name: Str, role: Role = :passenger) -> (TestClient, Text) {
  admin = signed_in("admin")
  anonymous().send(accepting(invite_by(admin, name, role)))
  (signed_in(name), id_of(admin, name))
}

fn id_of(staff: TestClient, name: Str) -> Text {
  everyone = staff.send(Server.people.list())
  copy (everyone.first_where(it => it.email == "{name}@example.com") else panic("not listed")).id
}

// Returns the code in the link that's mailed to them.
fn invite_by(sender: TestClient, name: Str, role: Role) -> Text {
  since = checkpoint()
  sender.send(Server.people.invite(name, "{name}@example.com", role))
  mailed_code(name, since)
}

fn accepting(code: Str) -> ExportCall<()> { Server.reset.set_password(code, "a-password") }

fn expect_dead_link(code: Str) {
  expect anonymous().send(accepting(code)) fails e and e.code == "bad-link"
}

fn names_in_people() -> List<Text> {
  signed_in("admin").send(Server.people.list()).map(person => person.name).sorted()
}

test "an admin invites a controller, makes them a planner, and disables them"
    with scenarios, test_tabs {
  play(() => {
    (office, since) = (signed_in("admin").open_tab("/"), checkpoint())
    office.click("People")
    office.type("Their name", "ann")
    office.type("Their email", "ann@example.com")
    office.type("Their role", "controller")
    office.click("Invite")
    anonymous().send(Server.reset.set_password(mailed_code("ann", since), "a-password"))

    ann = signed_in("ann")
    expect ann.send(Server.account.viewer())?.role == :controller
    office.click("Change ann@example.com")
    office.click("Make planner")
    expect ann.send(Server.account.viewer())?.role == :planner
    office.click("Change ann@example.com")
    office.click("Disable")
    expect ann.send(Server.people.list()) fails e and e.kind is :signed_out
  })
}

test "only an admin sees the accounts, invites someone or gives a role" with scenarios {
  play(() => {
    (ann, ann_id) = invited("ann", each(Role.passenger, Role.controller, Role.planner))
    (_, bo_id) = invited("bo")
    expect ann.send(Server.people.list()) fails e and e.kind is :forbidden
    inviting = Server.people.invite("cy", "cy@example.com", :passenger)
    expect ann.send(inviting) fails e and e.kind is :forbidden
    expect ann.send(Server.people.set_role(ann_id, :admin)) fails e and e.kind is :forbidden
    expect ann.send(Server.people.set_disabled(bo_id, true)) fails e and e.kind is :forbidden
  })
}

test "an admin can disable another, even the first, but not themselves" with scenarios {
  play(() => {
    ((ann, ann_id), first) = (invited("ann", :admin), signed_in("admin"))
    ann.send(Server.people.set_disabled(id_of(ann, "admin"), true))
    expect first.send(Server.people.list()) fails e and e.kind is :signed_out
    expect ann.send(Server.people.set_disabled(ann_id, true)) fails e and e.kind is :forbidden
  })
}

test "disabling an admin withdraws the invitations that nobody has accepted, for good"
    with scenarios {
  play(() => {
    (admin, (bo, bo_id)) = (signed_in("admin"), invited("bo", :admin))
    link = invite_by(bo, "cy", :admin)
    anonymous().send(accepting(invite_by(bo, "di", :controller)))
    admin.send(Server.people.set_disabled(bo_id, true))
    expect_dead_link(link)
    expect names_in_people() == ["Admin", "bo", "di"]
    expect signed_in("di").send(Server.account.viewer())?.role == :controller

    since = checkpoint()
    anonymous().send(Server.reset.send_link("cy@example.com"))
    expect consistently(30s, () => since.outgoing_calls("MAIL").is_empty())

    admin.send(Server.people.set_disabled(bo_id, false))
    expect_dead_link(link)
    anonymous().send(accepting(invite_by(admin, "cy", :planner)))
    expect signed_in("cy").send(Server.account.viewer())?.role == :planner
  })
}

test "an invitation belongs to whoever sent it last, even after a restart" with scenarios {
  play(() => {
    (admin, (bo, bo_id)) = (signed_in("admin"), invited("bo", :admin))
    role = each(Role.controller, Role.admin)
    eds_link = invite_by(bo, "ed", role)
    _ = invite_by(bo, "fay", role)
    fays_link = invite_by(admin, "fay", role)
    kill()
    start([])
    admin.send(Server.people.set_role(bo_id, :planner))
    expect_dead_link(eds_link)
    anonymous().send(accepting(fays_link))
    expect signed_in("fay").send(Server.account.viewer())?.role == role
  })
}

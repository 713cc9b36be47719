import tasks
import test_tabs
import server/scenarios { TestClient, anonymous, checkpoint, consistently, kill, start }
import ./account
import ./helpers/accounts { accepting, id_of, invite_by, invited, mailed_code, signed_in }
import ./main { play }
import ./people
import ./reset
import ./roles { Role }

fn expect_dead_link(code: Str) {
  expect anonymous().send(accepting(code)) fails e and e.code == "bad-link"
}

fn names_in_people(admin: TestClient) -> List<Text> {
  admin.send(Server.people.list()).map(person => person.name).sorted()
}

test "an admin invites a controller, makes them a planner, and disables them"
    with scenarios, test_tabs {
  play(() => {
    (office, since) = (signed_in("admin").open_tab("/"), checkpoint())
    office.click("People")
    office.type("Their name", "ann")
    office.type("Their email", "ann@example.com")
    office.type("Their role", "controller")
    office.click("Invite")
    anonymous().send(Server.reset.set_password(mailed_code("ann", since), "a-password"))

    ann = signed_in("ann")
    expect ann.send(Server.account.viewer())?.role == :controller
    office.click("Change ann@example.com")
    office.click("Make planner")
    expect ann.send(Server.account.viewer())?.role == :planner
    office.click("Change ann@example.com")
    office.click("Disable")
    expect ann.send(Server.people.list()) fails e and e.kind is :signed_out
  })
}

test "only an admin sees the accounts, invites someone or gives a role" with scenarios {
  play(() => {
    (ann, ann_id) = invited("ann", each(Role.passenger, Role.controller, Role.planner))
    (_, bo_id) = invited("bo")
    expect ann.send(Server.people.list()) fails e and e.kind is :forbidden
    inviting = Server.people.invite("cy", "cy@example.com", :passenger)
    expect ann.send(inviting) fails e and e.kind is :forbidden
    expect ann.send(Server.people.set_role(ann_id, :admin)) fails e and e.kind is :forbidden
    expect ann.send(Server.people.set_disabled(bo_id, true)) fails e and e.kind is :forbidden
  })
}

test "an admin can disable another, even the first, but not themselves" with scenarios {
  play(() => {
    ((ann, ann_id), first) = (invited("ann", :admin), signed_in("admin"))
    ann.send(Server.people.set_disabled(id_of(ann, "admin"), true))
    expect first.send(Server.people.list()) fails e and e.kind is :signed_out
    expect ann.send(Server.people.set_disabled(ann_id, true)) fails e and e.kind is :forbidden
  })
}

test "disabling an admin withdraws the invitations that nobody has accepted, for good"
    with scenarios {
  play(() => {
    (admin, (bo, bo_id)) = (signed_in("admin"), invited("bo", :admin))
    link = invite_by(bo, "cy", :admin)
    anonymous().send(accepting(invite_by(bo, "di", :controller)))
    admin.send(Server.people.set_disabled(bo_id, true))
    expect_dead_link(link)
    expect names_in_people(admin) == ["Admin", "bo", "di"]
    expect signed_in("di").send(Server.account.viewer())?.role == :controller

    since = checkpoint()
    anonymous().send(Server.reset.send_link("cy@example.com"))
    expect consistently(30s, () => since.outgoing_calls("MAIL").is_empty())

    admin.send(Server.people.set_disabled(bo_id, false))
    expect_dead_link(link)
    anonymous().send(accepting(invite_by(admin, "cy", :planner)))
    expect signed_in("cy").send(Server.account.viewer())?.role == :planner
  })
}

test "an invitation belongs to whoever sent it last, even after a restart" with scenarios {
  play(() => {
    (admin, (bo, bo_id)) = (signed_in("admin"), invited("bo", :admin))
    role = each(Role.controller, Role.admin)
    eds_link = invite_by(bo, "ed", role)
    _ = invite_by(bo, "fay", role)
    fays_link = invite_by(admin, "fay", role)
    kill()
    start([])
    admin.send(Server.people.set_role(bo_id, :planner))
    expect_dead_link(eds_link)
    anonymous().send(accepting(fays_link))
    expect signed_in("fay").send(Server.account.viewer())?.role == role
  })
}

type Sender = bo | cy
type Guest = di | ed

type Step =
  | invite(Sender, Guest, Role)
  | accept(Guest)
  | withdraw(Guest)
  | set_role(Sender, Role)
  | set_disabled(Sender, Bool)

data Link { sender: Sender, code: Text }

// The test keeps its own list of the links that should work, and of those that have ended.
test "whatever admins do, a link works just while its last sender has stayed an active admin" (
  steps: [Step; 8],
) with scenarios {
  set_time_limit(3m)
  play(() => {
    for sender in Sender.all { _ = invited(sender.name, :admin) }
    admin = signed_in("admin")
    var open = Map<Guest, Link>(), accepted = Set<Guest>(), ended = List<Text>()
    for sender in Sender.all {
      guest = Guest.all[Int(sender)]
      open[guest] = Link { sender, code: invite_by(signed_in(sender.name), guest.name, :admin) }
    }

    for step in steps {
      match step {
        :invite(sender, guest, role) => {
          if accepted.has(guest) or not is_active_admin(admin, sender) { continue }
          if open.get(guest) is some(earlier) { ended.push(earlier.code) }
          open[guest] = Link { sender, code: invite_by(signed_in(sender.name), guest.name, role) }
        }
        :accept(guest) => {
          anonymous().send(accepting((open.swap_remove(guest) else continue).code))
          _ = accepted.add(guest)
        }
        :withdraw(guest) => {
          ended.push((open.swap_remove(guest) else continue).code)
          admin.send(Server.people.withdraw(id_of(admin, guest.name)))
        }
        :set_role(who, role) => admin.send(Server.people.set_role(id_of(admin, who.name), role))
        :set_disabled(who, is_disabled) => {
          admin.send(Server.people.set_disabled(id_of(admin, who.name), is_disabled))
        }
      }

      for guest, link in copy open {
        if is_active_admin(admin, link.sender) { continue }
        ended.push(link.code)
        _ = open.swap_remove(guest)
      }

      guests = Guest.all.filter(it => open.has(it) or accepted.has(it)).map(it => Text(it.name))
      expect names_in_people(admin) == ["Admin", "bo", "cy"] + guests
    }

    for code in ended { expect_dead_link(code) }
    for _, link in open { anonymous().send(accepting(link.code)) }
  })
}

fn is_active_admin(admin: TestClient, sender: Sender) -> Bool {
  admin.send(Server.people.list())
    .any(it => it.name == sender.name and it.role == :admin and not it.is_disabled)
}

test "an invitation that's sent or accepted as its sender leaves is never left open"
    with scenarios {
  set_time_limit(2m)
  play(() => {
    (admin, (bo, bo_id)) = (signed_in("admin"), invited("bo", :admin))
    calls = [
      admin.new_call(
        each(Server.people.set_disabled(bo_id, true), Server.people.set_role(bo_id, :planner))
      ),
      anonymous().new_call(accepting(invite_by(bo, "cy", :admin))),
      bo.new_call(Server.people.invite("di", "di@example.com", :admin)),
    ]

    order: [Int; 3] = each([0, 1, 2], [1, 2, 0], [2, 0, 1])
    statuses = simulate(only: [], () => tasks.map(order, at => (at, calls[at].send().status())))
    expect statuses.has((0, 200))
    expect not admin.send(Server.people.list()).any(person => person.is_invited)
    expect names_in_people(admin).has("cy") == statuses.has((1, 200))
  })
}

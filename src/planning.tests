import tasks
import server/scenarios { anonymous }
import ./helpers/accounts { controller, invited, signed_in }
import ./helpers/networks { add_test_lines, deleting, renaming, rerouting, saved_plan }
import ./helpers/reporting { blocking, clearing }
import ./helpers/running { line_id, open_problems, stop_id, what_runs }
import ./main { play }
import ./roles { Role }
import ./sample { planned }
import ./service

with scenarios

fn line_numbers() -> List<Text> {
  anonymous().send(Server.service.current()).lines.map(line => line.number)
}

test "a planner adds, changes and deletes a line" {
  play(() => {
    (pia, _) = invited("pia", :planner)
    id = pia.send(Server.planning.add_line(planned("4", "*Eira, Kamppi, *Töölö")))
    expect saved_plan("4") == planned("4", "*Eira, Kamppi, *Töölö")
    _ = pia.send(rerouting("4", "*Eira, *Kamppi"))
    expect saved_plan("4") == planned("4", "*Eira, *Kamppi")
    pia.send(deleting("4"))
    expect line_numbers() == []
    expect pia.send(Server.planning.plan(id)) fails e and e.message == "That line has been deleted."
  })
}

test "a script gets the lines at a stop as one text" {
  play(() => {
    add_test_lines()
    reply = signed_in("admin").post_call(Server.planning.all_stops())
    expect reply.contains(`"name":"Hakaniemi","lines":"1, 2","turning_lines":"1"}`)
    expect reply.contains(`"name":"Meilahti","lines":"10","turning_lines":""}`)
  })
}

test "lines share a stop however its name is typed, and renaming it renames it on both" {
  play(() => {
    (pia, _) = invited("pia", :planner)
    _ = pia.send(Server.planning.add_line(planned("4", "*Eira, *Töölön halli")))
    _ = pia.send(Server.planning.add_line(planned("5", "*TÖÖLÖN  HALLI , *Kamppi")))
    expect saved_plan("5") == planned("5", "*Töölön halli, *Kamppi")

    stop = stop_id("Töölön halli")
    expect pia.send(Server.planning.rename_stop(stop, Edit.of("Töölön halli", "eira"))) fails e
      and e.message.starts_with("Another stop is called eira.")
    _ = pia.send(Server.planning.rename_stop(stop, Edit.of("Töölön halli", "Halli")))
    expect saved_plan("4") == planned("4", "*Eira, *Halli")
    expect saved_plan("5") == planned("5", "*Halli, *Kamppi")
  })
}

test "a name that was pasted with unseen characters is the same stop, and shares its blockages" {
  play(() => {
    add_test_lines()
    admin = signed_in("admin")
    admin.send(blocking("Meilahti", "Haaga"))
    pasted: Str =
      each("\u{202a}Haaga\u{202c}", "\u{2066}Haaga\u{2069}", "Haaga\u{fe0f}", "Haaga\u{7f}")
    _ = admin.send(Server.planning.add_line(planned("11", "*Meilahti, *{pasted}")))
    expect what_runs() == ["1 Eira–Käpylä", "2 Arabia–Töölö"]
  })
}

test "a name with another kind of hyphen is the same stop, and shares its blockages" {
  play(() => {
    admin = signed_in("admin")
    _ = admin.send(Server.planning.add_line(planned("4", "*Itä-Pasila, *Eira")))
    _ = admin.send(Server.planning.add_line(planned("5", "*Itä – Pasila, *Eira")))
    expect what_runs() == ["4 Itä-Pasila–Eira", "5 Itä-Pasila–Eira"]
    admin.send(blocking("Itä-Pasila", "Eira"))
    expect what_runs() == []

    expect admin.send(Server.planning.add_line(planned("6", "*Itä-Pasila, *Itä–Pasila"))) fails e
      and e.message == "Itä–Pasila is listed twice. A line calls at each stop once."
    expect admin.send(renaming("Eira", "Itä–Pasila")) fails e
      and e.message.starts_with("Another stop is called Itä–Pasila.")

    _ = admin.send(renaming("Itä-Pasila", "Itä–Pasila"))
    expect saved_plan("4") == planned("4", "*Itä–Pasila, *Eira")
  })
}

test "the kind of apostrophe doesn't tell stops apart, but an accent or a missing hyphen does" {
  play(() => {
    admin = signed_in("admin")
    _ = admin.send(Server.planning.add_line(planned("4", "*King's, Sörnäinen, *Itä-Pasila")))
    _ = admin.send(Server.planning.add_line(planned("5", "*King’s, Sornainen, *Itä Pasila")))
    expect saved_plan("5") == planned("5", "*King's, Sornainen, *Itä Pasila")
  })
}

fn ending_at(stop_id: Text) -> Plan {
  var plan = planned("5", "*Eira, *Töölö")
  plan.stops[1] = PlannedStop { stop_id, can_turn: true }
  plan
}

test "a line that makes no sense is refused, with the reason" {
  play(() => {
    admin = signed_in("admin")
    _ = admin.send(Server.planning.add_line(planned("4H", "*Eira, *Kamppi")))
    too_long = List.filled_by(101, i => "*Stop {i}").join(", ")
    mistakes: List<(Plan, Text)> = [
      (planned("4h", "*Eira, *Töölö"), "There's already a line 4h."),
      (planned("5", "*Eira"), "A line needs at least two stops."),
      (planned("5", too_long), "A line can have up to 100 stops."),
      (
        planned("5", "*Eira, Töölö, *EIRA"),
        "EIRA is listed twice. A line calls at each stop once.",
      ),
      (planned("5", "Eira, *Töölö"), "The line ends at Eira, so mark that as a turning point."),
      (planned("5", "*Eira, Töölö"), "The line ends at Töölö, so mark that as a turning point."),
      (planned("5", "*Töölö, *\u{ad}"), "Every stop needs a name."),
      (ending_at("no-such-id"), "There's no such stop."),
      (ending_at(stop_id("Eira")), "Eira is listed twice. A line calls at each stop once."),
    ]

    for (plan, reason) in mistakes {
      expect admin.send(Server.planning.add_line(plan)) fails e and e.message == reason
    }

    expect line_numbers() == ["4H"]
  })
}

test "a line can be renumbered, but not to another line's number" {
  play(() => {
    add_test_lines()
    (admin, id) = (signed_in("admin"), line_id("10"))
    seen = admin.send(Server.planning.plan(id))
    expect admin.send(Server.planning.update_line(id, Edit.of(seen, Plan {
      ..seen,
      number: "2",
    }))) fails e and e.message == "There's already a line 2."

    _ = admin.send(Server.planning.update_line(id, Edit.of(seen, Plan { ..seen, number: "1H" })))
    expect line_numbers() == ["1", "1H", "2"]
  })
}

test "a line isn't changed or deleted from a screen that's out of date" {
  play(() => {
    add_test_lines()
    admin = signed_in("admin")
    (late_edit, late_delete) = (rerouting("10", "*Töölö, *Haaga"), deleting("10"))
    _ = admin.send(rerouting("10", "*Töölö, *Meilahti"))
    expect admin.send(late_edit) fails e and e.code == "changed_elsewhere"
    expect admin.send(late_delete) fails e and e.code == "changed_elsewhere"
  })
}

test "a blocked stretch stays on its lines, though the rest of them can be changed" {
  play(() => {
    add_test_lines()
    admin = signed_in("admin")
    admin.send(blocking("Meilahti", "Haaga"))
    reason = "Meilahti–Haaga is blocked, so it has to stay on the line until that's cleared."
    for route in ["*Töölö, *Haaga", "*Töölö, Meilahti, Ruskeasuo, *Haaga", "*Töölö, *Meilahti"] {
      expect admin.send(rerouting("10", route)) fails e and e.message == reason
    }

    expect admin.send(deleting("10")) fails e and e.message == reason

    _ = admin.send(rerouting("10", "*Haaga, *Meilahti, *Töölö"))
    _ = admin.send(Server.planning.rename_stop(stop_id("Haaga"), Edit.of("Haaga", "Huopalahti")))
    _ = admin.send(Server.planning.add_line(planned("11", "*Meilahti, *Huopalahti")))
    expect what_runs() == ["1 Eira–Käpylä", "2 Arabia–Töölö", "10 Meilahti–Töölö"]

    _ = admin.send(clearing(open_problems()[0]))
    admin.send(deleting("10"))
  })
}

test "of three planners who add the same number at once, one succeeds" {
  play(() => {
    simulate(only: [], () => {
      planners = ["pia", "pekka", "paula"].map(name => invited(name, :planner).0)
      adding = Server.planning.add_line(planned("4", "*Eira, *Kamppi"))
      replies = tasks.map(planners, planner => planner.post_call(adding))
      expect replies.count(reply => reply.status() == 200) == 1
      expect line_numbers() == ["4"]
    })
  })
}

test "a stretch that's reported as it's edited off its line is either closed or gone, and not both" {
  play(() => {
    add_test_lines()
    (kaisa, pia) = (controller("kaisa"), invited("pia", :planner).0)
    reporting = blocking("Meilahti", "Haaga")
    editing = rerouting("10", "*Töölö, Meilahti, Ruskeasuo, *Haaga")
    controller_is_first = each(true, false)
    statuses = simulate(
      only: [],
      () => tasks.map([controller_is_first, not controller_is_first], is_controller => {
        if is_controller {
          kaisa.post_call(reporting).status()
        } else {
          pia.post_call(editing).status()
        }
      }),
    )

    is_reported = statuses[if controller_is_first { 0 } else { 1 }] < 300
    expect statuses.count(status => status < 300) == 1 and statuses.has(400)
    expect open_problems().size == if is_reported { 1 } else { 0 }
    expect what_runs().has("10 Töölö–Haaga") == (not is_reported)
  })
}

test "only a planner changes the lines and stops" {
  play(() => {
    add_test_lines()
    (outsider, _) = invited("ann", each(Role.passenger, Role.controller))
    reason = "Only a planner can change the lines and stops."
    adding = Server.planning.add_line(planned("4", "*Eira, *Kamppi"))
    expect outsider.send(adding) fails e and e.message == reason
    expect outsider.send(renaming("Eira", "Ullanlinna")) fails e and e.message == reason
    expect outsider.send(rerouting("10", "*Töölö, *Haaga")) fails e and e.message == reason
    expect outsider.send(deleting("10")) fails e and e.message == reason
    expect anonymous().send(adding) fails e and e.kind is :signed_out
  })
}

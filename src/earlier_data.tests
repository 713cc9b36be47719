// Scenes that start on data which an earlier release could save, and this one can't.
import test_tabs { css }
import server/members
import server/password_reset
import server/rules
import server/saved_state
import server/scenarios { Checkpoint, anonymous }
import server/store
import ../share/problems { Details }
import ../share/stops { StopName }
import ../share/track { Stretch }
import ./account
import ./helpers/accounts { accepting, id_of, invited, mailed_code, signed_in }
import ./helpers/editor { add_stops }
import ./helpers/networks { deleting, renaming, rerouting, saved_plan }
import ./helpers/reporting { blocking }
import ./helpers/rows { line_through }
import ./helpers/running { line_id, open_problems, what_runs }
import ./main { play_after }
import ./people
import ./planning
import ./sample { planned }
import ./state { Line, ReportV1, Stop }

with scenarios, test_tabs

data EarlierEntry { report: ReportV1, clearer_id: Text, cleared_at: Moment }

// The earlier tables, without the rules.
type EarlierState {
  stops: store.Table<Text, Stop> = store.Table(),
  lines: store.Table<Text, Line> = store.Table(),
  reports: store.Table<Text, ReportV1> = store.Table(),
  history: store.Table<Text, EarlierEntry> = store.Table(),
}

EarlierState is store.Tables

EarlierState is saved_state.Stored {
  keeps_members = true
  keeps_jobs = true

  fn rules(_before: EarlierState, _after: EarlierState, edit _tx: saved_state.Tx) {}
}

const earlier = saved_state.Database<EarlierState>.new()

const stop_names: List<(Text, StopName)> = [
  ("hyphen", "Itä-Pasila"), ("dash", "Itä–Pasila"), ("eira", "Eira"), ("kallio", "Kallio"),
]

// Lines 4 and 5 each have one of the twins, and line 6 has both. Line 4 is blocked.
fn save_earlier_data() {
  with saved_state.Store = earlier.open(state.store_options) {
    earlier.change(rules.no_caller(), (db, tx) => {
      for (id, name) in stop_names { db.stops.insert(id, Stop { name }) }
      db.lines.insert("four", line_through("4", ["hyphen", "eira"]))
      db.lines.insert("five", line_through("5", ["dash", "eira"]))
      db.lines.insert("six", line_through("6", ["hyphen", "kallio", "dash"]))
      report = ReportV1 {
        stretch: Stretch { from: "hyphen", to: "eira" },
        details: Details { cause: :snow, message: "Walk.", expected_until: tx.now + 1h },
        reporter_id: "",
        reported_at: tx.now - 2h,
      }

      db.reports.insert("open", report)
      db.history.insert("cleared", EarlierEntry { report, clearer_id: "", cleared_at: tx.now - 1h })

      _ = password_reset.invite(edit tx, "cy@example.com", members.allowed_by_app(), earlier)
    })

    earlier.close()
  }
}

fn stop_ids_on(number: Str) -> List<Text> {
  signed_in("admin").send(Server.planning.plan(line_id(number))).stops.filter_map(it => it.stop_id)
}

test "a report and a history from before reports had several stretches open as they were" {
  play_after(save_earlier_data, () => {
    tab = signed_in("admin").open_tab("/control")
    expect tab.texts(css(".closure h3, .problem > *")) == [
      "Itä-Pasila–Eira",
      "Snow or ice",
      "Walk.",
      "Since 7:00 AM · Expected to clear by 10:00 AM",
    ]

    tab.click("Clear Snow or ice at Itä-Pasila–Eira")
    tab.click("Clear it")
    tab.visit("/history?sort=minutes")
    expect tab.texts(css("tbody td:is(:nth-child(1), :nth-child(3), :nth-child(4))")) == [
      "Itä-Pasila–Eira",
      "Mar 1, 2027, 7:00 AM",
      "1h",
      "Itä-Pasila–Eira",
      "Mar 1, 2027, 7:00 AM",
      "2h",
    ]
  })
}

test "twins that were saved stay apart, and their lines can be edited and reported on" {
  play_after(save_earlier_data, () => {
    expect saved_plan("4") == planned("4", "*Itä-Pasila, *Eira")
    expect open_problems().map(it => it.stretches) == [[Stretch { from: "hyphen", to: "eira" }]]
    expect what_runs() == ["5 Itä–Pasila–Eira", "6 Itä-Pasila–Itä–Pasila"]

    admin = signed_in("admin")
    for number in ["5", "6"] {
      (plan, ids) = (saved_plan(number), stop_ids_on(number))
      tab = admin.open_tab("/planning/lines/{line_id(number)}")
      tab.click("teal")
      tab.click("Save the line")
      expect saved_plan(number) == planning.Plan { ..plan, color: :teal }
      expect stop_ids_on(number) == ids
    }

    // A script may send only the names.
    _ = admin.send(rerouting("6", "*Itä–Pasila, *Kallio, *Itä-Pasila"))
    expect stop_ids_on("6") == ["dash", "kallio", "hyphen"]

    admin.send(blocking("Itä–Pasila", "Eira"))
    admin.send(blocking("Itä–Pasila", "Kallio"))
    expect what_runs() == ["6 Kallio–Itä-Pasila"]
  })
}

test "a planner gets the twin that they spell, and so can swap one for the other" {
  play_after(save_earlier_data, () => {
    (name, id): (Str, Text) = each(("Itä-Pasila", "hyphen"), ("itä–pasila", "dash"))
    tab = signed_in("admin").open_tab("/planning/lines/five")
    tab.click("Remove Itä–Pasila")
    add_stops(tab, "{name}, Käpylä")
    tab.click("Trams can turn at Käpylä")
    tab.click("Save the line")
    expect stop_ids_on("5")[..2] == ["eira", id]
  })
}

test "no other line can list both twins, and a line that has both can't list one twice" {
  play_after(save_earlier_data, () => {
    admin = signed_in("admin")
    var both = admin.send(Server.planning.plan("six"))
    both.number = "7"
    for call in [
      admin.new_call(Server.planning.add_line(both)),
      admin.new_call(rerouting("5", "*Itä–Pasila, Eira, *Itä-Pasila")),
      admin.new_call(rerouting("6", "*Itä-Pasila, Itä–Pasila, *itä–pasila")),
    ] {
      expect call.send().contains("is listed twice")
    }
  })
}

test "a twin that no line has any longer doesn't come back by its spelling" {
  play_after(save_earlier_data, () => {
    admin = signed_in("admin")
    for number in ["5", "6"] { admin.send(deleting(number)) }
    _ = admin.send(Server.planning.add_line(planned("7", "*Itä–Pasila, *Eira")))
    expect stop_ids_on("7") == ["hyphen", "eira"] and what_runs() == []

    tab = admin.open_tab("/planning/new")
    add_stops(tab, "Itä–Pasila")
    expect tab.texts(css(".planned-stop > div > *")) == ["Itä-Pasila", "Lines 4, 7"]
  })
}

test "a twin can be respelled or renamed, but not back to the name that it gave up" {
  play_after(save_earlier_data, () => {
    admin = signed_in("admin")
    expect admin.send(renaming("Itä–Pasila", "Itä-Pasila")) fails e
      and e.message.starts_with("Another stop is called")
    _ = admin.send(renaming("Itä–Pasila", "ITÄ–PASILA"))
    _ = admin.send(renaming("ITÄ–PASILA", "Messukeskus"))
    expect admin.send(renaming("Messukeskus", "Itä–Pasila")) fails e
      and e.message.starts_with("Another stop is called")
  })
}

test "an invitation whose sender isn't known outlasts every admin who could have sent it" {
  play_after(save_earlier_data, () => {
    link = mailed_code("cy", Checkpoint {})  // It's mailed as the server starts.
    (bo, _) = invited("bo", :admin)
    bo.send(Server.people.set_disabled(id_of(bo, "admin"), true))
    anonymous().send(accepting(link))
    expect signed_in("cy").send(Server.account.viewer())?.role == :passenger
  })
}

// A planner's unsaved work, while stops are renamed.
import test_tabs { BrowserTab, css }
import server/scenarios { wait }
import ../../share/lines { LineNumber }
import ../../share/stops { StopName }
import ../helpers/accounts { controller, invited, signed_in }
import ../helpers/editor { add_stops, edit_line, listed_stops, move_stop }
import ../helpers/networks { add_test_lines, deleting, load_sample, renaming, saved_plan }
import ../helpers/reporting { blocking }
import ../helpers/running { sections_on, what_runs }
import ../main { play }
import ../planning
import ../sample { planned }

with scenarios, test_tabs

test "a planner unticks a stop, goes and renames it, and comes back to save" {
  play(() => {
    load_sample()
    tab = edit_line("1")
    tab.click("Trams can turn at Lasipalatsi")
    tab.click("Planning")
    tab.click("Stops")
    tab.type(css("input[type=search]"), "Lasi")
    wait(1s)
    tab.click("Rename Lasipalatsi")
    tab.type("Name", "Mannerheimintie")
    tab.click(css("dialog button.primary"))
    tab.click("Lines")
    tab.click("Edit line 1")
    expect listed_stops(tab)[4..7] == ["Ylioppilastalo", "Mannerheimintie", "Sammonkatu"]
    expect not tab.is_checked("Trams can turn at Mannerheimintie")

    tab.click("Save the line")
    admin = signed_in("admin")
    admin.send(blocking("Erottaja", "Ylioppilastalo"))
    expect sections_on("1") == ["Ooppera–Käpylä"]
    known = admin.send(Server.planning.stops_in_use())
    expect known.first_where(it => it.name == "Mannerheimintie")?.turning_lines.joined()
      == "2, 4, 10"
  })
}

type Change = add_before | move | remove | tick

test "a change at a stop is saved through its rename, whether or not the editor stays open" {
  set_time_limit(2m)
  play(() => {
    load_sample()
    (tab, before) = (edit_line("1"), saved_plan("1"))
    change: Change = each(:add_before, :move, :remove, :tick)
    match change {
      :add_before => {
        add_stops(tab, "Iso Roobertinkatu")
        move_stop(tab, "Iso Roobertinkatu", "up", places: 16)
      }
      :move => move_stop(tab, "Erottaja", "up")
      :remove => tab.click("Remove Erottaja")
      :tick => tab.click("Trams can turn at Erottaja")
    }

    (admin, is_away) = (signed_in("admin"), each(false, true))
    if is_away { tab.click("Planning") }
    _ = admin.send(renaming("Erottaja", "Bulevardi"))
    wait(2s)
    if is_away { tab.click("Edit line 1") }
    tab.click("Save the line")
    start = match change {
      :add_before => "*Eira, Viiskulma, Fredrikinkatu, Iso Roobertinkatu, Bulevardi"
      :move => "*Eira, Viiskulma, Bulevardi, Fredrikinkatu"
      :remove => "*Eira, Viiskulma, Fredrikinkatu"
      :tick => "*Eira, Viiskulma, Fredrikinkatu, *Bulevardi"
    }

    expect saved_plan("1").stops == planned("1", start).stops + before.stops[4..]
    if change is :tick {
      admin.send(blocking("Bulevardi", "Ylioppilastalo"))
      expect sections_on("1") == ["Eira–Bulevardi", "Lasipalatsi–Käpylä"]
    }
  })
}

test "a planner's change is kept beside an admin's, who then renames its stop" {
  play(() => {
    load_sample()
    (tab, admin, is_away) = (edit_line("1"), signed_in("admin"), each(false, true))
    tab.click("Trams can turn at Lasipalatsi")
    other = admin.open_tab(tab.address())
    if is_away { tab.click("Planning") }
    other.click("Trams can turn at Sammonkatu")
    other.click("Save the line")
    _ = admin.send(renaming("Lasipalatsi", "Mannerheimintie"))
    wait(2s)
    if is_away { tab.click("Edit line 1") }

    // The first press only points out the other change.
    tab.click("Save the line")
    if tab.address() != "/planning" { tab.click("Save the line") }
    expect saved_plan("1").stops[5..7] == planned("1", "Mannerheimintie, *Sammonkatu").stops
    admin.send(blocking("Erottaja", "Ylioppilastalo"))
    expect sections_on("1") == ["Sammonkatu–Käpylä"]
  })
}

test "a stop that's renamed while it's in a new line's list is still that stop, and still blocked" {
  play(() => {
    add_test_lines()
    controller("kaisa").send(blocking("Meilahti", "Haaga"))
    tab = invited("pia", :planner).0.open_tab("/planning/new")
    tab.type("Number", "11")
    add_stops(tab, "Meilahti, Haaga")
    tab.click("Trams can turn at Haaga")
    _ = signed_in("admin").send(renaming("Haaga", "Huopalahti"))
    wait(2s)
    names = listed_stops(tab)
    tab.click("Save the line")
    expect what_runs() == ["1 Eira–Käpylä", "2 Arabia–Töölö"]
    expect names == ["Meilahti", "Huopalahti"]
    expect saved_plan("11") == planned("11", "*Meilahti, *Huopalahti")
  })
}

test "a planner's change to a stop that's been renamed is saved at the first press" {
  play(() => {
    add_test_lines()
    tab = edit_line("10")
    tab.click("Trams can turn at Meilahti")
    _ = signed_in("admin").send(renaming("Meilahti", "Sairaala"))
    wait(2s)
    tab.click("Save the line")
    expect saved_plan("10") == planned("10", "*Töölö, *Sairaala, *Haaga")
  })
}

test "a new stop that another line saves first is still shared with it after a rename" {
  play(() => {
    add_test_lines()
    (tab, admin) = (edit_line("10"), signed_in("admin"))
    add_stops(tab, "Pasila")
    tab.click("Trams can turn at Pasila")
    tab.click("Planning")
    _ = admin.send(Server.planning.add_line(planned("7", "*Haaga, *PASILA")))
    _ = admin.send(renaming("PASILA", "Tripla"))
    wait(2s)
    tab.click("Edit line 10")
    tab.click("Save the line")
    admin.send(blocking("Haaga", "Tripla"))
    expect sections_on("10") == ["Töölö–Haaga"]
  })
}

test "a renamed stop can't be added again, and its old name makes a new stop" {
  play(() => {
    add_test_lines()
    tab = edit_line("10")
    add_stops(tab, "Kamppi")
    _ = signed_in("admin").send(renaming("Kamppi", "Narinkka"))
    wait(2s)
    add_stops(tab, "Narinkka")
    expect tab.is_visible("Narinkka is already on this line.")
    add_stops(tab, "Kamppi")
    expect tab.texts(css(".planned-stop small"))[3] == "Lines 1, 2"
    tab.click("Trams can turn at Kamppi")
    tab.click("Save the line")
    expect saved_plan("10") == planned("10", "*Töölö, Meilahti, *Haaga, Narinkka, *Kamppi")
    expect saved_plan("1").stops[2].name == "Narinkka"
  })
}

// ## A model, which knows each stop by a number and keeps its name apart

// Line 10 begins with the first three. Then come one from other lines, one that's hidden, and one
// that's new.
const first_names: List<Text> = ["Töölö", "Meilahti", "Haaga", "Kamppi", "Kumpula", "Pasila"]

type Which = Int where 0 <= it <= 5

type Step =
  | tick(row: Which)
  | move_up(row: Which)
  | remove(row: Which)
  | add(stop: Which)
  | rename(stop: Which, is_away: Bool)

data Row { stop: Int, can_turn: Bool }

type Model {
  names: List<Text> = first_names,
  rows: List<Row> = [
    Row { stop: 0, can_turn: true },
    Row { stop: 1, can_turn: false },
    Row { stop: 2, can_turn: true },
  ],
  spare_name: Text = "Tilkka",  // Each rename takes the name that the last one gave up.
  renames: Int = 0,
}

fn Model.route(self) -> Text {
  @rows.map(row => "{if row.can_turn { "*" } else { "" }}{@names[row.stop]}").join(", ")
}

fn Model.take_step(edit self, tab: BrowserTab, step: Step) {
  match step {
    :tick(which) => {
      at = which % @rows.size
      tab.click("Trams can turn at {@names[@rows[at].stop]}")
      @rows[at].can_turn = not @rows[at].can_turn
    }
    :move_up(which) => {
      at = 1 + which % (@rows.size - 1)
      move_stop(tab, @names[@rows[at].stop], "up")
      @rows.swap(at - 1, at)
    }
    :remove(which) => {
      if @rows.size == 2 { return }
      row = @rows.remove(which % @rows.size)
      tab.click("Remove {@names[row.stop]}")
    }
    :add(stop) => {
      add_stops(tab, @names[stop])
      if @rows.all(row => row.stop != stop) { @rows.push(Row { stop, can_turn: false }) }
      tab.type("Next stop", "")
      tab.press("escape")
    }
    :rename(stop, is_away) => {
      if is_away { tab.click("Planning") }

      // A stop has to be on a line before anyone is offered its rename.
      admin = signed_in("admin")
      @renames += 1
      detour =
        planned(LineNumber.of("X{@renames}") else panic("too many"), "*Eira, *{@names[stop]}")
      _ = admin.send(Server.planning.add_line(detour))
      [old_name, new_name] =
        [@names[stop], @spare_name].filter_map(it => StopName.of(it)) else return
      _ = admin.send(renaming(old_name, new_name))
      (@names[stop], @spare_name) = (new_name, old_name)
      wait(2s)
      if is_away { tab.click("Edit line 10") }
    }
  }
}

test "whatever is edited and renamed, the line is saved as it was edited" (steps: [Step; 6]) {
  set_time_limit(5m)
  play(() => {
    add_test_lines()
    admin = signed_in("admin")
    _ = admin.send(Server.planning.add_line(planned("7", "*Eira, *Kumpula")))
    admin.send(deleting("7"))
    tab = edit_line("10")
    var model = Model {}
    for step in steps {
      model.take_step(tab, step)
      expect listed_stops(tab) == model.rows.map(row => model.names[row.stop])
    }

    for end in [0, model.rows.size - 1] {
      if not model.rows[end].can_turn { model.take_step(tab, :tick(end)) }
    }

    tab.click("Save the line")
    expect saved_plan("10") == planned("10", model.route())
  })
}

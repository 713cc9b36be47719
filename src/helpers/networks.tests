// The networks that scenes start from, and a planner's calls.
import calls { Edit, ExportCall, Seen }
import server/scenarios { anonymous }
import ../../share/lines { LineNumber }
import ../../share/stops { StopName }
import ../planning { Plan, PlannedStop }
import ../sample { planned }
import ../service
import ./accounts { signed_in }
import ./running { line_id, stop_id }

// Adds the network that most scenes use. Lines 1 and 2 share the track from Kamppi to Sörnäinen,
// in opposite directions, and only line 1 can turn at Hakaniemi.
pub fn add_test_lines() {
  admin = signed_in("admin")
  for plan in [
    planned("1", "*Eira, Erottaja, *Kamppi, Kaisaniemi, *Hakaniemi, Sörnäinen, Vallila, *Käpylä"),
    planned("2", "*Arabia, *Sörnäinen, Hakaniemi, Kaisaniemi, *Kamppi, *Töölö"),
    planned("10", "*Töölö, Meilahti, *Haaga"),
  ] {
    _ = admin.send(Server.planning.add_line(plan))
  }
}

pub fn load_sample() { signed_in("admin").send(Server.sample.load()) }

// The call that gives a line these stops, from an editor that's up to date.
pub fn rerouting(number: LineNumber, route: Str) -> ExportCall<Plan> {
  id = line_id(number)
  seen = signed_in("admin").send(Server.planning.plan(id))
  Server.planning.update_line(id, Edit.of(seen, planned(number, route)))
}

// A saved line as `planned` writes it, which is with its stops' names in place of their ids.
pub fn saved_plan(number: Str) -> Plan {
  plan = signed_in("admin").send(Server.planning.plan(line_id(number)))
  names = anonymous().send(Server.service.current()).stop_names
  stops = plan.stops.map(stop => PlannedStop {
    name: StopName.of(names.get(stop.stop_id else "") else ""),
    can_turn: stop.can_turn,
  })

  Plan { ..plan, stops }
}

pub fn deleting(number: Str) -> ExportCall<()> {
  id = line_id(number)
  Server.planning.delete_line(id, Seen.of(signed_in("admin").send(Server.planning.plan(id))))
}

pub fn renaming(name: StopName, new_name: StopName) -> ExportCall<StopName> {
  Server.planning.rename_stop(stop_id(name), Edit.of(name, new_name))
}

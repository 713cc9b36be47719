// A controller's calls, and the two reports that many scenes start from.
import calls { Edit, ExportCall, Seen }
import server/scenarios { TestClient }
import ../../share/problems { Cause, Details, Problem }
import ../../share/track { Stretch }
import ../clearings { Clearing }
import ../reports
import ./accounts { controller, signed_in }
import ./clock { on, wait_until }
import ./networks { load_sample }
import ./running { open_problems, stop_id }

// The stretches that lead through these stops.
pub fn along(names: [Str]) -> List<Stretch> {
  ids = names.map(name => stop_id(name))
  List.filled_by(ids.size - 1, at => Stretch { from: ids[at], to: ids[at + 1] })
}

pub fn blocking(
  from: Str,
  to: Str,
  cause: Cause = :parked_car,
  until: Moment? = none,
) -> ExportCall<()> {
  Server.reports.add(along([from, to]), Details { cause, expected_until: until })
}

pub fn reporting_all(stretches: List<Stretch>) -> ExportCall<()> {
  Server.reports.add(stretches, Details { cause: :event })
}

pub fn clearing(problem: Problem) -> ExportCall<List<Int>> {
  Server.reports.clear(Seen.of(problem), problem.stretches)
}

pub fn announcing(stops: [Str], starts_at: Moment, until: Moment? = none) -> ExportCall<()> {
  Server.reports.add(along(stops), Details { cause: :works, starts_at, expected_until: until })
}

pub fn moving(problem: Problem, starts_at: Moment?, until: Moment?) -> ExportCall<Details> {
  moved = Details { ..problem.details, starts_at, expected_until: until }
  Server.reports.update(problem.id, Edit.of(problem.details, moved))
}

pub fn cancelling(problem: Problem) -> ExportCall<()> {
  Server.reports.cancel(Seen.of(problem), problem.stretches)
}

pub fn starting(problem: Problem) -> ExportCall<()> { Server.reports.start_now(Seen.of(problem)) }

pub fn clear_at(who: TestClient, clock: Str, cause: Cause = :parked_car) {
  problem = open_problems().first_where(it => it.details.cause == cause) else panic("it isn't open")
  wait_until(on(:monday, clock))
  _ = who.send(clearing(problem))
}

pub fn just_cleared() -> List<Clearing> { signed_in("admin").send(Server.clearings.recent()) }

pub fn undoing_newest() -> ExportCall<()> { Server.clearings.undo(just_cleared()[0].id) }

// Loads the sample, and has Kaisa report a parked car, which cuts lines 1, 3 and 6. Returns her.
pub fn report_car() -> TestClient {
  load_sample()
  kaisa = controller("kaisa")
  kaisa.send(Server.reports.add(along(["Erottaja", "Ylioppilastalo"]), Details {
    cause: :parked_car,
    message: "Tow truck on its way",
    expected_until: on(:monday, "10:00"),
  }))

  kaisa
}

pub const works_stops: [Str] = ["Hakaniemi", "Haapaniemi", "Käenkuja", "Sörnäinen"]

// Loads the sample, and has Kaisa announce street works on line 6, for Saturday from 8:00 to 18:00.
pub fn announce_works() {
  load_sample()
  controller("kaisa").send(announcing(works_stops, on(:saturday, "08:00"), on(:saturday, "18:00")))
}

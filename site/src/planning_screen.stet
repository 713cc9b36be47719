// The planner's lists of lines and stops.
import editing { Draft }
import fields
import icons { Icon }
import extra/data_table { DataTable, Query }
import widgets/dialog { Dialog }
import widgets/tabs { Panel, Tabs }
import ../../share/network { Network }
import ../../src/planning { StopUse }
import ../../src/sample
import ../../src/service
import ./layout { Field, Shell }
import ./line_parts { LineBadge }
import ./stop_finder { StopFinder }

table Tab | label: Str {
  lines   | "Lines"
  stops   | "Stops"
}

view PlanningScreen(edit tab: Tab = :lines) at "/planning" in Shell {
  live network = await Server.service.current()
  live stops = await Server.planning.stops_in_use()

  <title>"Planning"</title>
  <main class="flow">
    <header>
      <h1>"Planning"</h1>
      <a class="button primary" href="/planning/new"><Icon name={icons.plus}/>"Add a line"</a>
    </header>
    if @network.lines.is_empty() {
      <div class="empty">
        <p>"There are no lines yet. Add the first, or try the app with a sample of Helsinki's."</p>
        <button on.click={await Server.sample.load()}>"Load the sample"</button>
      </div>
    } else {
      <Tabs id="lists" aria-label="Lists" items={Tab.all} selected={@tab} on.select={@tab = value}>
        view label(it) { {it.label} }
      </Tabs>
      <Panel id="lists">
        match @tab {
          :lines => <LineList network={@network}/>
          :stops => <StopTable stops={@stops}/>
        }
      </Panel>
    }
  </main>
}

view LineList(network: Network) {
  <ul class="list">
    for line in network.lines {
      turning_points = line.stops.filter(it => it.can_turn).map(it => network.stop_name(it.stop_id))
      <li>
        <LineBadge line={line}/>
        <div>
          <strong>{network.section_name(line, line.whole())}</strong>
          <small>"{line.stops.size} stops · Turns at {turning_points.join(", ")}"</small>
        </div>
        <a class="button" href="/planning/lines/{line.id}" aria-label="Edit line {line.number}">
          "Edit"
        </a>
      </li>
    }
  </ul>
}

// The table's search knows no other spellings. So if what was typed is one, the row has that too.
data StopRow { stop: StopUse, also_spelled: Text }

StopRow is fields.Fields

view StopTable(stops: List<StopUse>) {
  var query = Query {}
  live finder = StopFinder(stops, stop => stop.name)
  live found_ids = Set.of(@finder.matching(@query.search).map(stop => stop.id))
  live rows = stops.map(stop => StopRow {
    stop,
    also_spelled: if @found_ids.has(stop.id) { @query.search } else { "" },
  })

  live columns = [
    data_table.column("stop.name", "Stop", also_shows: ["also_spelled"]),
    data_table.column("stop.lines", "Lines", sortable: false),
    data_table.column("stop.turning_lines", "Turning point for", sortable: false),
    data_table.actions_column("Rename"),
  ]
  live table = data_table.table(
    @rows,
    row => row.stop.id,
    @columns,
    @query,
    default_sort: "stop.name",
    on.query: @query = value,
  )
  var renaming_id = ""

  <DataTable table={@table} label="Stops">
    view cell(row, field) {
      if field == "actions" {
        <button
          class="ghost icon"
          aria-label="Rename {row.stop.name}"
          on.click={@renaming_id = row.stop.id}
        >
          <Icon name={icons.pencil}/>
        </button>
      } else {
        {@table.cell_text(row, field)}
      }
    }
  </DataTable>
  if stops.first_where(it => it.id == @renaming_id) is some(stop) {
    <RenameDialog stop={stop} on.close={@renaming_id = ""}/>
  }
}

view RenameDialog(stop: StopUse, on.close) {
  var draft = Draft.of(stop.name)

  <Dialog aria-label="Rename a stop" on.close={on.close()}>
    <form
      edits={edit @draft}
      key={stop.id}
      on.submit={
        await Server.planning.rename_stop(stop.id, form)
        await on.close()
      }
    >
      <h2>"Rename {stop.name}"</h2>
      <Field label="Name" value={edit @draft} required autofocus/>
      <p class="muted">"The name changes on every line, and any reports stay in force."</p>
      <footer>
        <button type="button" on.click={on.close()}>"Cancel"</button>
        <button class="primary">"Rename"</button>
      </footer>
    </form>
  </Dialog>
}

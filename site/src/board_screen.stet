// The first screen, which shows what runs on every line.
import icons { Icon }
import router
import ../../share/network { Network }
import ../../src/saved_stops
import ../../src/service
import ./layout { Shell }
import ./line_parts { LineHeader }
import ./my_stops { MyStops }
import ./problem_parts { Announcements, Closures }
import ./stop_search { StopSearch }
import ./strip { Legend, Strip }

view BoardScreen() at "/" in Shell {
  live network = await Server.service.current()
  live saved_ids = await Server.saved_stops.mine()
  live disrupted = @network.lines.count(line => line.status() != :normal)

  <main class="flow">
    <div class="hero" class.disrupted={@disrupted > 0}>
      <h1>{headline(@disrupted, @network.lines.size)}</h1>
      <Icon name={if @disrupted > 0 { icons.triangle_alert } else { icons.tram_front }}/>
      if not @network.lines.is_empty() {
        <p>"Pick your stop to see how far you can ride."</p>
        <StopSearch
          network={@network}
          label="Find your stop"
          on.pick={router.push("/stops/{value}")}
        />
      }
    </div>
    <MyStops network={@network} saved_ids={@saved_ids else []}/>
    if not @network.problems.is_empty() {
      <section>
        <h2>"Blocked track"</h2>
        <Closures network={@network} problems={@network.problems}/>
        <StopsWithoutTrams network={@network}/>
      </section>
    }
    <Announcements network={@network} problems={@network.coming}/>
    if @network.lines.is_empty() {
      <p class="empty">"No tram lines have been added yet."</p>
    } else {
      <section>
        <header><h2>"Lines"</h2><Legend/></header>
        for line in @network.lines.sorted_by(line => line.status() == :normal) {
          <article class="card line-card">
            <LineHeader network={@network} line={line}/>
            <Strip network={@network} line={line}/>
          </article>
        }
      </section>
    }
  </main>
}

fn headline(disrupted: Int, total: Int) -> Text {
  match disrupted {
    0 if total == 0 => "What still runs"
    0 => "All trams are running normally"
    1 => "1 of {total.with_noun("line", "lines")} is disrupted"
    else => "{disrupted} of {total} lines are disrupted"
  }
}

view StopsWithoutTrams(network: Network) {
  live stop_ids = network.stops_without_trams()

  if not @stop_ids.is_empty() {
    <div class="stranded">
      <strong>"No trams at {@stop_ids.size.with_noun("stop", "stops")}"</strong>
      for id in @stop_ids { <a href="/stops/{id}">{network.stop_name(id)}</a> }
    </div>
  }
}

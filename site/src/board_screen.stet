// The first screen, which shows what runs on every line.
import icons { Icon }
import router
import ../../share/network { Network, in_board_order }
import ../../src/saved_stops
import ../../src/service
import ./layout { Shell }
import ./line_parts { LineHeader }
import ./links { link }
import ./looking_ahead { ForecastBar, LookAhead, title }
import ./my_stops { MyStops }
import ./problem_parts { Closures }
import ./stop_search { StopSearch }
import ./strip { Legend, Strip }

view BoardScreen(at: Moment? = none) at "/" in Shell {
  live network = await Server.service.forecast(at)
  live saved_ids = await Server.saved_stops.mine()
  live disrupted = @network.lines.count(line => line.status() != :normal)

  <title>{title(@network, "What Still Runs")}</title>
  <main class="flow">
    <ForecastBar network={@network} asked={at} here={:board}/>
    <div class="hero" class.disrupted={@disrupted > 0}>
      <h1>
        if @network.forecast_for is not none { "Forecast: " }
        {headline(@disrupted, @network.lines.size)}
      </h1>
      <Icon name={if @disrupted > 0 { icons.triangle_alert } else { icons.tram_front }}/>
      if not @network.lines.is_empty() {
        <p>"Pick your stop to see how far you can ride."</p>
        <StopSearch
          network={@network}
          label="Find your stop"
          on.pick={router.push(link(:stop(value), @network.forecast_for))}
        />
      }
    </div>
    <MyStops network={@network} saved_ids={@saved_ids else []}/>
    if not @network.problems.is_empty() {
      <section>
        <h2>"Blocked track"</h2>
        <Closures network={@network} problems={@network.problems}/>
        <StopsWithoutTrams network={@network}/>
      </section>
    }
    if @network.lines.is_empty() {
      <p class="empty">"No tram lines have been added yet."</p>
    } else {
      <LookAhead network={@network} coming={@network.coming} here={:board}/>
      <section>
        <header><h2>"Lines"</h2><Legend/></header>
        for line in in_board_order(@network.lines) {
          <article class="card line-card">
            <LineHeader network={@network} line={line}/>
            <Strip network={@network} line={line}/>
          </article>
        }
      </section>
    }
  </main>
}

fn headline(disrupted: Int, total: Int) -> Text {
  match disrupted {
    0 if total == 0 => "What still runs"
    0 => "All trams are running normally"
    1 => "1 of {total.with_noun("line", "lines")} is disrupted"
    else => "{disrupted} of {total} lines are disrupted"
  }
}

view StopsWithoutTrams(network: Network) {
  live stop_ids = network.stops_without_trams()

  if not @stop_ids.is_empty() {
    <div class="stranded">
      <strong>"No trams at {@stop_ids.size.with_noun("stop", "stops")}"</strong>
      for id in @stop_ids {
        <a href={link(:stop(id), network.forecast_for)}>{network.stop_name(id)}</a>
      }
    </div>
  }
}

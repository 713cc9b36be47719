// How anyone picks a later time, and how a screen says that it's a forecast for one.
import icons { Icon }
import router
import ../../share/network { Network }
import ../../share/problems { Problem }
import ./links { Screen, link }
import ./problem_parts { ComingUp, ProblemText }
import ./times { full_time }

// `asked` is the time in the address.
pub view ForecastBar(network: Network, asked: Moment?, here: Screen) {
  if network.forecast_for is some(at) {
    <div class="forecast-bar" role="status">
      <Icon name={icons.calendar_clock}/>
      <p><strong>"Forecast for {full_time(at)}"</strong>" This isn't what runs now."</p>
      <a class="button small" href={link(here, none)}>"Back to now"</a>
    </div>
  } else if asked is some(at) {
    <p class="alert" role="status">"{full_time(at)} has passed, so this is what runs now."</p>
  }
}

// The closures that are coming, and a field for any other time. Each leads to this screen's
// forecast.
pub view LookAhead(network: Network, coming: [Problem], here: Screen) {
  fn show(at: Moment) { router.push(link(here, at)) }

  <ComingUp network={network} problems={coming}>
    view body(problem) {
      <ProblemText network={network} problem={problem}/>
      <ForecastLink problem={problem} screen={here}/>
    }
  </ComingUp>
  <form class="row look-ahead" data-never-store="" on.submit={show(form)}>
    <label>
      "Look ahead to" <input type="datetime-local" name="at" value={network.forecast_for} required/>
    </label>
    <button>"See the forecast"</button>
  </form>
}

pub view ForecastLink(problem: Problem, screen: Screen) {
  <a class="forecast-link" href={link(screen, problem.start())}>"See what will run then"</a>
}

pub fn title(network: Network, name: Str) -> Text {
  if network.forecast_for is none { name } else { "Forecast · {name}" }
}

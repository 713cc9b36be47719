// The addresses of the passengers' screens. A forecast's have its time, so that they can be shared.

pub type Screen =
  | board
  | line(id: Text)
  | stop(id: Text)
  | trip(id: Text, to: Text)
  | sign_in(stop_id: Text?)

pub fn link(screen: Screen, forecast_for: Moment?) -> Href {
  plain: Href = match screen {
    :board => "/"
    :line(id) => "/lines/{id}"
    :stop(id) => "/stops/{id}"
    :trip(id, to) => "/stops/{id}?to={to}"
    :sign_in(some(id)) => "/sign-in?stop={id}"
    :sign_in(none) => "/sign-in"
  }

  moment = forecast_for else return plain
  at: Text = "{moment}"
  if screen is :trip(..) | :sign_in(some(_)) { "{plain}&at={at}" } else { "{plain}?at={at}" }
}

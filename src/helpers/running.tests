// What passengers are sent, now or as a forecast.
import server/scenarios { anonymous }
import ../../share/network { Network }
import ../../share/problems { Problem }
import ../service

pub fn line_id(number: Str) -> Text {
  lines = anonymous().send(Server.service.current()).lines
  lines.first_where(line => line.number == number)?.id else panic("there's no such line")
}

pub fn stop_id(name: Str) -> Text {
  for id, stop_name in anonymous().send(Server.service.current()).stop_names {
    if stop_name == name { return id }
  }

  panic("there's no such stop")
}

// Every running section, as in "1 Eira–Kamppi".
pub fn what_runs() -> List<Text> { sections_of(anonymous().send(Server.service.current())) }

pub fn sections_of(network: Network) -> List<Text> {
  network.lines.flat_map(
    line => line.sections.map(it => "{line.number} {network.section_name(line, it)}")
  )
}

pub fn forecast_for(at: Moment?) -> Network { anonymous().send(Server.service.forecast(at)) }

pub fn open_problems() -> List<Problem> { anonymous().send(Server.service.current()).problems }

pub fn coming() -> List<Problem> { anonymous().send(Server.service.current()).coming }

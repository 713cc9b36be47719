// What passengers are sent, now or as a forecast.
import server/scenarios { anonymous }
import ../../share/network { Network }
import ../../share/problems { Problem }
import ../service

pub fn line_id(number: Str) -> Text {
  lines = anonymous().send(Server.service.current()).lines
  lines.first_where(line => line.number == number)?.id else panic("there's no such line")
}

pub fn stop_id(name: Str) -> Text {
  for id, stop_name in anonymous().send(Server.service.current()).stop_names {
    if stop_name == name { return id }
  }

  panic("there's no such stop")
}

// Every running section, as in "1 Eira–Kamppi".
pub fn what_runs() -> List<Text> {
  network = anonymous().send(Server.service.current())
  network.lines.flat_map(
    line => line.sections.map(it => "{line.number} {network.section_name(line, it)}")
  )
}

// One line's running sections, as in "Eira–Kamppi". With `at`, they're from the forecast.
pub fn sections_on(number: Str, at: Moment? = none) -> List<Text> {
  network = if at is none { anonymous().send(Server.service.current()) } else { forecast_for(at) }
  line = network.lines.first_where(it => it.number == number) else panic("there's no such line")
  line.sections.map(it => network.section_name(line, it))
}

pub fn forecast_for(at: Moment?) -> Network { anonymous().send(Server.service.forecast(at)) }

pub fn open_problems() -> List<Problem> { anonymous().send(Server.service.current()).problems }

pub fn coming() -> List<Problem> { anonymous().send(Server.service.current()).coming }

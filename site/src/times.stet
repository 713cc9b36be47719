// The page's clock, and how times are written. They're in the device's time zone.
import locale
import ../../share/network { Network }

// An estimate can pass while nothing changes on the server, so the page keeps the time itself.
pub var now = Clock.now()

task keep_time {
  loop {
    await sleep(15s)
    @now = Clock.now()
  }
}

// Leaves out the date if it's today, but not in a forecast, where it could be taken for that day's.
pub fn short_time(network: Network, at: Moment, today: Moment) -> Text {
  if network.forecast_for is none and locale.local_date(at) == locale.local_date(today) {
    locale.moment_time(at)
  } else {
    locale.date_time(at)
  }
}

pub fn full_time(at: Moment) -> Text {
  day = locale.local_date(at) else return locale.date_time(at)
  "{locale.date(day, :short_weekday)}, {locale.date_time(at)}"
}

// The scenes' clock. A scene starts on a Monday, just after 9:00.
import time
import server/scenarios { wait }

pub type Day = monday | tuesday | wednesday | thursday | friday | saturday | sunday

// A time in the scene's first week, such as `on(:saturday, "08:00")`.
pub fn on(day: Day, clock: Str) -> Moment {
  time.parse("2027-03-0{Int(day) + 1}T{clock}:00Z") else panic("that isn't a time")
}

pub fn wait_until(moment: Moment) { wait(moment - Clock.now()) }

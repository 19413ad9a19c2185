// The date where the planner is.
import locale
import time

pub fn today() -> time.Date {
  now = Clock.now()
  locale.local_date(now) else time.date(now)
}

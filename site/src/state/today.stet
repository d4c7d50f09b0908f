// Today's date on the player's own calendar, counted as in rules/calendar.stet.
import locale
import time
import ./screens

// The day that the title screen goes by.
pub var day = current_day()

// This keeps looking, since a timer that's set for midnight is late if the device has slept.
task watch_calendar {
  run while screens.current == :title

  loop {
    @day = current_day()
    await sleep(1s)
  }
}

pub fn current_day() -> Int {
  now = Clock.now()
  (locale.local_date(now) else time.date(now)).day_number()
}

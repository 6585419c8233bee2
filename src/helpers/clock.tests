// How days and hours pass in a scene. `wait` is only for seconds and minutes, since an open tab
// reads the clock every second of it.
import time { Date }
import server/scenarios { checkpoint, move_clock }

// Sets every clock to that time of day in UTC, and runs no timers, as when a device has slept. The
// server takes the next day to have come from 10:00, when that begins at UTC+14.
pub fn jump_to(day: Date, at: Duration = 9h) {
  now = Moment.epoch() + Duration.from_ms(checkpoint().at)
  move_clock(day.start_of_day() + at - now)
}

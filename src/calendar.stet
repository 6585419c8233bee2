// Each writer's page goes by their own device's date. The server doesn't know their time zone, so
// it accepts as today any date that's today somewhere on Earth.
import time

pub fn earliest_today(now: Moment) -> time.Date { time.date(now - 12h) }
pub fn latest_today(now: Moment) -> time.Date { time.date(now + 14h) }

// Today's date on this device, and days in words. Days are numbers, from `Date.day_number`.
import locale
import tab
import time { Date, DayNumber }

pub var today: DayNumber = read_clock()

// The date changes at midnight, and also with no warning, as when the device wakes from sleep.
task follow_the_clock {
  restart on tab.visible  // A browser slows a hidden tab's timers.

  loop {
    catch_up()
    await sleep(1s)
  }
}

pub fn catch_up() { @today = read_clock() }

fn read_clock() -> DayNumber {
  now = Clock.now()
  (locale.local_date(now) else time.date(now)).day_number()
}

pub fn date(day: Int) -> Date { Date.from_day_number(day) }

// Such as "Mar 4".
pub fn month_and_day(day: Int) -> Text { locale.date(date(day), :month_and_day) }

// Such as "Mar 4", or "Mar 4, 2028" if that isn't this year.
pub fn short(day: Int) -> Text {
  if date(day).year == date(@today).year { month_and_day(day) } else { locale.date(date(day)) }
}

// Such as "Thu, Mar 4, 2027".
pub fn long(day: Int) -> Text {
  "{locale.date(date(day), :short_weekday)}, {locale.date(date(day))}"
}

pub fn count(days: Int) -> Text { days.with_noun("day", "days") }

pub fn from_now(days: Int) -> Text {
  match days {
    -1 => "yesterday"
    0 => "today"
    1 => "tomorrow"
    else => if days > 0 { "in {days} days" } else { "{-days} days ago" }
  }
}

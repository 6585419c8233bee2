// Turns drawn as bars on a calendar, with a line for today and another where time runs out.
import ../../share/outlook { Outlook, Rung }
import ./days
import ./rung_row { dates, tone }

// The days at a calendar's two edges.
pub data Scale { first: Int, last: Int } where first < last

// A date that's further than this from a ladder's turns is left off, so as not to squash them.
const reach_days = 90

pub fn Scale.around(rungs: [Rung], landmarks: [Int]) -> Scale {
  first_turn = rungs.map(rung => rung.starts).min() else 0
  last_turn = rungs.map(rung => rung.ends).max() else 0
  var first = first_turn, last = last_turn
  for day in landmarks {
    if first_turn - reach_days <= day <= last_turn + reach_days {
      (first, last) = (min(first, day), max(last, day))
    }
  }

  Scale { first: first - 1, last: last + 3 }
}

// How far across the calendar a day is, in percent. One that's beyond an edge is at that edge.
fn Scale.place(self, day: F64) -> F64 {
  (100.0 * (day - F64(@first)) / F64(@last - @first)).clamp(0.0, 100.0)
}

// Up to seven Mondays, evenly spaced, that leave room for their labels.
fn Scale.ticks(self) -> List<Int> {
  first_monday = days.date(@first + 6).monday().day_number()
  step = 7 * (@last - @first).ceil_div(49)
  List.filled_by(7, i => first_monday + i * step).filter(day => @place(F64(day)) < 90.0)
}

pub view Axis(scale: Scale) {
  <div class="axis" aria-hidden="true">
    for day in scale.ticks() {
      <span style.left="{scale.place(F64(day))}%">{days.month_and_day(day)}</span>
    }
  </div>
}

// All that this shows is also given in words, so screen readers skip it.
pub view Track(scale: Scale, rungs: List<Rung>, ahead: Outlook, has_labels: Bool = false) {
  // The line is half a day late, so that a turn which starts on the last useful date is before it.
  live stale_from = scale.place(F64(ahead.last_useful) + 0.5)

  <div class="track" aria-hidden="true">
    if @stale_from < 100.0 {
      <div class="stale-zone" style.left="{@stale_from.round_to(1)}%"></div>
    }
    if scale.first <= ahead.today <= scale.last {
      <div class="today" style.left="{scale.place(F64(ahead.today)).round_to(1)}%"></div>
    }
    for i, rung in rungs key i {
      // An editor who is overdue still has the story, so their bar runs on to today.
      ends = if rung.standing is :overdue { ahead.today } else { rung.ends }
      if rung.standing is :skipped or ends <= scale.first or rung.starts >= scale.last { continue }
      (left, right) = (scale.place(F64(rung.starts)), scale.place(F64(ends)))
      <div
        class="bar {tone(rung.standing)}"
        style.left="{left.round_to(1)}%"
        style.width="{(right - left).round_to(1)}%"
        data-tip="{rung.editor.name}, {rung.editor.outlet}: {dates(rung)}"
      >
        if has_labels { <span>{rung.editor.outlet}</span> }
      </div>
    }
  </div>
}

pub view Legend() {
  <p class="legend" aria-hidden="true">
    <span><i class="today"></i>"Today"</span>
    <span><i class="bar tone-out"></i>"Out now"</span>
    <span><i class="bar tone-overdue"></i>"Overdue"</span>
    <span><i class="bar tone-in-time"></i>"In time"</span>
    <span><i class="bar tone-tight"></i>"Tight"</span>
    <span><i class="stale-zone"></i>"Stale"</span>
  </p>
}

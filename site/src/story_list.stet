// Several stories, each with its whole ladder laid along one calendar.
import ../../share/outlook { Outlook }
import ./advice { StatusBadge }
import ./days
import ./timeline { Axis, Scale, Track }

pub data Summary { key id: Text, subject: Text, ahead: Outlook }

// The day of its sale, or else its last useful date.
pub fn Summary.closing_day(self) -> Int {
  if @ahead.status() is :sold and @ahead.holder() is some(buyer) {
    buyer.ends
  } else {
    @ahead.last_useful
  }
}

pub view StoryList(heading: Str, summaries: List<Summary>, has_calendar: Bool = true) {
  live scale = Scale { first: days.today - 7, last: days.today + 42 }

  if summaries.is_empty() { return }
  <div class="card stories" role="group" aria-label={heading}>
    <div class="line">
      <h2>{heading}</h2>
      if has_calendar { <div class="dates"><Axis scale={@scale}/></div> }
    </div>
    <ul class.is-long={summaries.size > 100}>
      for summary in summaries {
        ahead = summary.ahead
        <li class="line">
          <StoryFacts summary={summary}/>
          if has_calendar {
            <Track scale={@scale} rungs={ahead.rungs()} ahead={ahead} has_labels/>
          } else {
            <p class="last-note">{ahead.last_entry()?.note else ""}</p>
          }
        </li>
      }
    </ul>
  </div>
}

view StoryFacts(summary: Summary) {
  <div class="story">
    <a href="/stories/{summary.id}">{summary.subject}</a>
    <p class="step">
      <StatusBadge status={summary.ahead.status()}/><span>{advice.headline(summary.ahead)}</span>
    </p>
    <small class="muted">{prospects(summary)}</small>
  </div>
}

fn prospects(summary: Summary) -> Text {
  (ahead, day) = (summary.ahead, summary.closing_day())
  if ahead.status() is :sold { return "Sold on {days.long(day)}" }
  if day < ahead.today { return "Last useful on {days.long(day)}" }

  time_left = "Last useful {days.from_now(day - ahead.today)}"
  if ahead.editors_left() == 0 { return time_left }
  "{time_left} · time to try {ahead.tries_left()} of {ahead.editors_left()} waiting"
}

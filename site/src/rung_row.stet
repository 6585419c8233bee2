// One editor's place on a ladder.
import icons { Icon }
import ../../share/outlook { Outlook, Rung, Standing }
import ./days
import ./timeline { Scale, Track }

pub table tone(standing: Standing) -> Literal {
  :ended(:sold) or :late_yes => "tone-sold"
  :ended(_) or :skipped      => "tone-past"
  :out                       => "tone-out"
  :overdue                   => "tone-overdue"
  :in_time                   => "tone-in-time"
  :tight                     => "tone-tight"
  :too_late                  => "tone-too-late"
}

// A late yes has no number, since it isn't a pitch.
pub view RungRow(rung: Rung, number: Int?, ahead: Outlook, scale: Scale, children: view()) {
  <div class="rung {tone(rung.standing)}">
    <div class="rails">
      <span>
        if number is some(place) { {place} } else { <Icon name={icons.check}/> }
      </span>
    </div>
    <div class="who two-lines">
      <strong>{rung.editor.name}</strong>
      <small>
        <cite>{rung.editor.outlet}</cite>" · usually {days.count(rung.editor.wait_days)}"
        if rung.limit is some(limit) {
          ", "
          <b>"{if rung.has_own_limit { "own limit" } else { "limit" }} {days.count(limit)}"</b>
        }
      </small>
      if rung.deadline is some(day) {
        <small class="deadline">
          <b>"Deadline {days.short(day)}"</b>
          if rung.first_deadline is some(first) and first != day {
            ", at first {days.short(first)}"
          }
        </small>
      }
      if not rung.note.is_blank() { <q>{rung.note}</q> }
    </div>
    <div class="when two-lines">
      <span>{dates(rung)}</span>
      <small>{verdict(rung, ahead)}</small>
    </div>
    <div class="calendar"><Track scale={scale} rungs={[rung]} ahead={ahead}/></div>
    <div class="tools">children()</div>
  </div>
}

pub fn dates(rung: Rung) -> Text {
  if rung.standing is :skipped { return "Skipped" }
  if rung.starts == rung.ends { return days.short(rung.starts) }
  "{days.short(rung.starts)} – {days.short(rung.ends)}"
}

fn verdict(rung: Rung, ahead: Outlook) -> Text {
  took = if rung.ends == rung.starts {
    "the same day"
  } else {
    "after {days.count(rung.ends - rung.starts)}"
  }

  match rung.standing {
    :ended(:refused) => "Refused {took}"
    :ended(:withdrawn) => "Withdrawn {took}"
    :ended(:sold) => "Sold {took}"
    :late_yes => "Sold on a late yes"
    :out => "Answer due {days.from_now(rung.ends - ahead.today)}"
    :overdue => "{days.count(ahead.today - rung.ends)} overdue"
    :in_time => "In time"
    :tight => "Tight: may answer too late"
    :too_late => "{days.count(rung.starts - ahead.last_useful)} too late"
    :skipped => "Not taking pitches"
  }
}

// A story's outlook in words.
import ../../share/outlook { Outlook, Rung, Status }
import ./days

pub view StatusBadge(status: Status) {
  (words, color) = badge(status)

  <span class="badge {color}">{words}</span>
}

table badge(status: Status) -> (Literal, Literal) {
  :overdue       => ("Answer overdue", "warning")
  :times_up      => ("Time's up", "warning")
  :stale_but_out => ("Stale, still out", "danger")
  :ready         => ("Ready to pitch", "primary")
  :needs_editors => ("Needs editors", "warning")
  :out           => ("Awaiting answer", "")
  :sold          => ("Sold", "success")
  :stale         => ("Stale", "")
}

pub fn headline(ahead: Outlook) -> Text {
  if ahead.holder() is some(holder) {
    verb = if ahead.status() is :sold { "Sold to" } else { "With" }
    return "{verb} {holder.editor.name} at {holder.editor.outlet}"
  }

  if ahead.status() is :stale { return "Time has run out" }
  next = ahead.next() else return "Choose who to try"
  "Pitch {next.editor.name} at {next.editor.outlet}"
}

pub fn detail(ahead: Outlook) -> Text {
  due = ahead.holder()?.ends else ahead.today
  match ahead.status() {
    :needs_editors => "Add editors from the book to the ladder below."
    :ready => timing(ahead, "Send it")
    :out => {
      warning = if due > ahead.last_useful { ", after the last useful date" } else { "" }
      "An answer is due {days.from_now(due - ahead.today)}{warning}. {timing(ahead, "If none comes, move on")}"
    }
    :overdue => "An answer was due {days.from_now(due - ahead.today)}. {timing(ahead, "Nudge them, or move on")}"
    :times_up => {
      choice = "Give them more time, or withdraw it"
      rest = if ahead.next() is none { "{choice}." } else { timing(ahead, choice) }
      "Their deadline was {days.from_now(due - ahead.today)}. {rest}"
    }
    :stale_but_out => "Its last useful date has passed. Withdraw it, or log their answer."
    :stale =>
      "If the story finds a new peg, edit its last useful date and carry on down the ladder."
    :sold => "It took {ahead.tried.size.with_noun("pitch", "pitches")}."
  }
}

// Says how long the writer can put off `step` at no cost.
fn timing(ahead: Outlook, step: Str) -> Text {
  next = ahead.next() else return "Nobody else is waiting for it."
  last_day = ahead.move_on_by() else return withdrawal(ahead, next)
  if ahead.tight() is some(tight) {
    return "{step} {by_day(last_day, ahead)}. {tight_warning(tight)}"
  }

  kept = match ahead.tries_left() {
    1 => "{next.editor.name}"
    2 => "both tries"
    else => "all {ahead.tries_left()} tries"
  }

  "{step} {by_day(last_day, ahead)} to leave time for {kept}."
}

// For an open pitch that leaves no try.
fn withdrawal(ahead: Outlook, next: Rung) -> Text {
  last_day = ahead.withdraw_by() else ahead.last_useful
  is_early = ahead.holder()?.deadline is some(deadline) and last_day < deadline
  early = if is_early { ", which is before the deadline that you gave" } else { "" }
  warning = if ahead.withdraw_by() is none { " {tight_warning(next)}" } else { "" }
  "To try {next.editor.name}, you'd have to withdraw it {by_day(last_day, ahead)}{early}.{warning}"
}

fn tight_warning(rung: Rung) -> Text {
  if rung.limit is none { return "{rung.editor.name} would usually answer too late." }
  "{rung.editor.name}'s limit runs past the last useful date."
}

fn by_day(day: Int, ahead: Outlook) -> Text {
  if day == ahead.today { "today" } else { "by {days.short(day)}" }
}

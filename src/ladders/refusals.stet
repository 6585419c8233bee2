// Why a change to a ladder is refused, in a writer's words.
part of ladders

const has_moved_on = "This story has moved on since you saw it. Take another look."
const rung_has_changed = "This rung has changed since you opened it. Cancel, and take another look."

fn check_has_come(day: Day, now: Moment, field: Str = "day") {
  if day > calendar.latest_today(now) { fail bad_day("That day hasn't come yet.", field: field) }
}

fn check_is_useful(day: Day, last_useful: Day, field: Str = "day") {
  if day > last_useful {
    fail bad_day(
      "The story's last useful date is {spoken(last_useful)}. Move that first.",
      field: field,
    )
  }
}

fn explain(obstacle: Obstacle) -> CallError {
  match obstacle {
    :still_out => calls.invalid("Another editor has this story. Log their answer, or withdraw it.")
    :already_sold => calls.invalid("This story has been sold.")
    :not_out => calls.invalid("No editor is considering this story.")
    :never_pitched => calls.invalid("You haven't pitched this story to that editor.")
    :before_last_ending(day) => bad_day("The last editor had this story until {spoken(day)}.")
    :before_pitch(day) => bad_day("You didn't pitch it until {spoken(day)}.")
    :deadline_before_pitch(day) =>
      calls.invalid("A deadline can't be before the day sent, {spoken(day)}.", field: "deadline")
    :same_deadline => bad_day("That's already the deadline.")
    :too_many_deadlines => calls.invalid("A pitch has room for {max_new_deadlines} new deadlines.")
    :already_on_ladder => calls.invalid("That editor is already on this ladder.")
    :not_waiting => calls.invalid("That editor is no longer waiting for this story.")
    :ladder_is_full => calls.invalid("A ladder has room for {max_rungs} editors.")
    :nothing_to_undo => calls.invalid("Nothing has been logged for this story.")
  }
}

fn explain_clash(clash: Clash) -> CallError {
  match clash {
    :not_on_rung => calls.invalid("That rung has no such day or note.")
    :sent_before_last_ending(day) =>
      bad_day("The editor before had this story until {spoken(day)}.", field: "sent_on")
    :sent_after_deadline(day) =>
      bad_day("It can't be sent after a deadline that you gave, {spoken(day)}.", field: "sent_on")
    :ends_before_sent(day) => bad_day("It can't end before the day sent, {spoken(day)}.")
    :ends_after_next_pitch(day) => bad_day("You sent the next pitch on {spoken(day)}.")
    :ends_after_late_yes(day) => bad_day("You sold it on a late yes on {spoken(day)}.")
    :sold_before_last_ending(day) => explain(:before_last_ending(day))
  }
}

fn bad_day(message: Str, field: Str = "day") -> CallError { calls.invalid(message, field: field) }
fn spoken(day: Day) -> Text { zone.format("%B %-d, %Y", day.start_of_day()) }

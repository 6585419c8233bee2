// Ranking the editors for a story, setting their limits, and logging and correcting what happens.
import calls { CallError, Edit, Seen }
import time
import zone
import server/backend { Tx, User }
import server/private_rows { Private }
import ../share/correction { Clash, Details }
import ../share/editor { Editor }
import ../share/ladder { Ladder, Obstacle, max_rungs }
import ../share/pitch { Day, Ending, LateYes, Limit, Pitch, max_new_deadlines }
import ../share/story { OpenedRung, Position }
import ./access
import ./access { saved_story }
import ./calendar
import ./state { State, Story }

// ## Ranking

export mutation add(user: User, edit db: State, id: Text, editor_id: Text) {
  claim if old saved_ladder(db, user, id) is some(was) {
    fits = was.rung_count() < 50 and not was.is_sold() and not was.has(editor_id)
    succeeds == (fits and old db.editors.row(editor_id)?.takes_pitches == true)
  }

  claim if succeeds and old saved_ladder(db, user, id) is some(was) {
    saved_ladder(db, user, id) == Ladder { ..was, waiting: was.waiting + [editor_id] }
  }

  // State.rules goes by this.
  claim if succeeds {
    old saved_ladder(db, user, id) is some(was)
      and saved_ladder(db, user, id) is some(now)
      and now.holder_is_waiting() == was.holder_is_waiting()
  }

  claim only_ladder_differs(old db, db, user, id)

  var ladder = access.own_story(db, user, id).ladder
  entry = db.editors.get(editor_id) else fail calls.not_found("That editor isn't in the book.")
  if not entry.takes_pitches { fail calls.invalid("{entry.name} isn't taking pitches.") }
  ladder.add(editor_id) catch obstacle { fail explain(obstacle) }
  save_ladder(edit db, user, id, ladder)
}

export mutation remove(user: User, edit db: State, id: Text, editor_id: Text) {
  claim if old saved_ladder(db, user, id) is some(was) {
    succeeds
      and saved_ladder(db, user, id) is some(now)
      and identical(now.pitches, was.pitches)
      and now.late_yes == was.late_yes
      and now.waiting == was.waiting_except(editor_id)
      and now.keeps_limits_except(editor_id, was)
  }

  claim only_ladder_differs(old db, db, user, id)

  var ladder = access.own_story(db, user, id).ladder
  ladder.remove(editor_id)
  save_ladder(edit db, user, id, ladder)
}

export mutation move(user: User, edit db: State, id: Text, editor_id: Text, above: Text?) {
  claim if old saved_ladder(db, user, id) is some(was) {
    succeeds
      and saved_ladder(db, user, id) is some(now)
      and identical(now.pitches, was.pitches)
      and now.late_yes == was.late_yes
      and now.waiting.size == was.waiting.size
      and now.waiting_except(editor_id) == was.waiting_except(editor_id)
      and now.keeps_limits(was)
  }

  claim if old saved_ladder(db, user, id) is some(was) and saved_ladder(db, user, id) is some(now) {
    if not was.waiting.has(editor_id) or above == editor_id {
      now.waiting == was.waiting
    } else if above is some(lower) and was.waiting.has(lower) {
      any i in 1..now.waiting.size { now.waiting[i - 1] == editor_id and now.waiting[i] == lower }
    } else {
      now.waiting.last() == editor_id
    }
  }

  // State.rules goes by these two.
  claim if succeeds {
    old saved_ladder(db, user, id) is some(was)
      and saved_ladder(db, user, id) is some(now)
      and now.holder_is_waiting() == was.holder_is_waiting()
      and now.last_logged() == was.last_logged()
  }

  claim only_ladder_differs(old db, db, user, id)

  var ladder = access.own_story(db, user, id).ladder
  ladder.move(editor_id, above)
  save_ladder(edit db, user, id, ladder)
}

// ## Limits

// What a limit's form edits. With no days, there's no limit.
pub data LimitSetting { days: Limit? }

export mutation set_story_limit(
  user: User,
  edit db: State,
  id: Text,
  change: Edit<LimitSetting>,
) -> LimitSetting {
  claim if old saved_ladder(db, user, id) is some(was) {
    if typed_over(was.story_limit, change) is some(typed) {
      succeeds and saved_ladder(db, user, id) == Ladder { ..was, story_limit: typed.days }
    } else {
      fails
    }
  }

  claim only_ladder_differs(old db, db, user, id)

  var ladder = access.own_story(db, user, id).ladder
  setting = change.over(LimitSetting { days: ladder.story_limit })
  ladder.story_limit = setting.days
  save_ladder(edit db, user, id, ladder)
  setting
}

export mutation set_own_limit(
  user: User,
  edit db: State,
  id: Text,
  editor_id: Text,
  change: Edit<LimitSetting>,
) -> LimitSetting {
  claim if old saved_ladder(db, user, id) is some(was) {
    if was.waiting.has(editor_id)
        and typed_over(was.own_limits.get(editor_id), change) is some(typed) {
      succeeds
        and saved_ladder(db, user, id) is some(now)
        and now.own_limits.get(editor_id) == typed.days
        and now.keeps_limits_except(editor_id, was)
        and identical(now.pitches, was.pitches)
        and now.late_yes == was.late_yes
        and now.waiting == was.waiting
    } else {
      fails
    }
  }

  claim only_ladder_differs(old db, db, user, id)

  var ladder = access.own_story(db, user, id).ladder
  setting = change.over(LimitSetting { days: ladder.own_limits.get(editor_id) })
  ladder.set_own_limit(editor_id, setting.days) catch obstacle { fail explain(obstacle) }
  save_ladder(edit db, user, id, ladder)
  setting
}

// ## Logging

export mutation log_pitch(
  user: User,
  edit db: State,
  edit tx: Tx,
  seen: Seen<Position>,
  editor_id: Text,
  day: Day,
  deadline: Day?,
) {
  spec id = seen.value.story_id
  claim if old saved_story(db, user, id) is some(was) {
    succeeds
      == (is_current(seen.value, was.ladder)
        and passes_nobody_over(editor_id, was.ladder, db)
        and day <= was.idea.last_useful
        and (deadline else day) >= day
        and day <= calendar.latest_today(tx.now)
        and was.ladder.late_yes is none
        and every pitch in was.ladder.pitches { pitch.is_back_by(day) })
  }

  // It goes to the editor whom the writer's screen named, at the publication that the book gives.
  claim if succeeds {
    db.editors.row(editor_id) is some(listed)
      and old saved_ladder(db, user, id) is some(was)
      and saved_ladder(db, user, id) is some(now)
      and now.pitches
        == was.pitches + [
          Pitch {
            editor_id,
            sent_on: day,
            outlet: listed.outlet,
            own_limit: was.own_limits.get(editor_id),
            sent_deadline: deadline,
          },
        ]
      and now.late_yes is none
      and now.waiting == was.waiting_except(editor_id)
      and now.keeps_limits_except(editor_id, was)
  }

  claim only_ladder_differs(old db, db, user, id)

  saved = access.own_story(db, user, seen.value.story_id)
  check_is_current(seen, saved.ladder)
  entry = entry_to_pitch(editor_id, saved.ladder, db)
  check_has_come(day, tx.now)
  check_is_useful(day, saved.idea.last_useful)

  var ladder = saved.ladder
  ladder.send(editor_id, entry.outlet, day, deadline: deadline) catch obstacle {
    fail explain(obstacle)
  }

  save_ladder(edit db, user, seen.value.story_id, ladder)
}

// This has no date of its own, so today's and the last useful date make no difference.
export mutation log_deadline(user: User, edit db: State, seen: Seen<Position>, day: Day) {
  spec id = seen.value.story_id
  claim if old saved_ladder(db, user, id) is some(was) {
    succeeds
      == (is_current(seen.value, was)
        and was.open_pitch() is some(open)
        and open.sent_on <= day
        and open.deadline() != day
        and open.new_deadlines.size < 10)
  }

  claim if succeeds {
    old saved_ladder(db, user, id) is some(was)
      and saved_ladder(db, user, id) is some(now)
      and now.adds_deadline(day, was)
      and now.holder_is_waiting() == was.holder_is_waiting()
      and now.last_logged() == was.last_logged()
  }

  claim only_ladder_differs(old db, db, user, id)

  var ladder = access.own_story(db, user, seen.value.story_id).ladder
  check_is_current(seen, ladder)
  ladder.give_until(day) catch obstacle { fail explain(obstacle) }
  save_ladder(edit db, user, seen.value.story_id, ladder)
}

// Logs a refusal, a withdrawal or a sale. Any of them may come after the story has gone stale.
export mutation log_ending(
  user: User,
  edit db: State,
  edit tx: Tx,
  seen: Seen<Position>,
  ending: Ending,
) {
  spec id = seen.value.story_id
  claim if old saved_ladder(db, user, id) is some(was) {
    succeeds
      == (is_current(seen.value, was)
        and was.open_pitch() is some(open)
        and open.sent_on <= ending.day <= calendar.latest_today(tx.now))
  }

  // It ends the pitch that the writer's screen showed.
  claim if succeeds {
    seen.value.last_pitch is some(shown)
      and old saved_ladder(db, user, id) is some(was)
      and saved_ladder(db, user, id) is some(now)
      and now.pitches == was.pitches[..seen.value.pitch_count - 1] + [Pitch { ..shown, ending }]
      and now.late_yes is none
      and now.waiting == was.waiting
      and now.keeps_limits(was)
  }

  claim only_ladder_differs(old db, db, user, id)

  var ladder = access.own_story(db, user, seen.value.story_id).ladder
  check_is_current(seen, ladder)
  check_has_come(ending.day, tx.now)
  ladder.end_pitch(ending) catch obstacle { fail explain(obstacle) }
  save_ladder(edit db, user, seen.value.story_id, ladder)
}

// This isn't a pitch, so the last useful date, the book and the ladder's size make no difference.
export mutation log_late_yes(
  user: User,
  edit db: State,
  edit tx: Tx,
  seen: Seen<Position>,
  sale: LateYes,
) {
  spec id = seen.value.story_id
  claim if old saved_ladder(db, user, id) is some(was) {
    succeeds
      == (is_current(seen.value, was)
        and was.late_yes is none
        and sale.day <= calendar.latest_today(tx.now)
        and (any pitch in was.pitches { pitch.editor_id == sale.editor_id })
        and every pitch in was.pitches { pitch.is_back_by(sale.day) })
  }

  claim if succeeds {
    old saved_ladder(db, user, id) is some(was)
      and saved_ladder(db, user, id) is some(now)
      and now.late_yes == sale
      and identical(now.pitches, was.pitches)
      and now.waiting == was.waiting_except(sale.editor_id)
      and now.keeps_limits_except(sale.editor_id, was)
      and not now.holder_is_waiting()
  }

  claim only_ladder_differs(old db, db, user, id)

  var ladder = access.own_story(db, user, seen.value.story_id).ladder
  check_is_current(seen, ladder)
  check_has_come(sale.day, tx.now)
  ladder.sell_late(sale) catch obstacle { fail explain(obstacle) }
  save_ladder(edit db, user, seen.value.story_id, ladder)
}

export mutation undo(user: User, edit db: State, seen: Seen<Position>) {
  spec id = seen.value.story_id
  claim if old saved_ladder(db, user, id) is some(was) {
    succeeds == (is_current(seen.value, was) and not was.pitches.is_empty())
  }

  // It takes back the entry that the writer's screen showed.
  claim if succeeds
      and seen.value.last_pitch is some(shown)
      and old saved_ladder(db, user, id) is some(was) {
    earlier = was.pitches[..seen.value.pitch_count - 1]
    saved_ladder(db, user, id) is some(now)
      and now.late_yes is none
      and (if seen.value.late_yes is not none {
        identical(now.pitches, was.pitches) and now.waiting == was.waiting and now.keeps_limits(was)
      } else if shown.ending is none and shown.new_deadlines.last() is some(deadline) {
        was.adds_deadline(deadline, now)
      } else if shown.ending is none {
        now.pitches == earlier
          and now.waiting == [shown.editor_id] + was.waiting_except(shown.editor_id)
          and now.own_limits.get(shown.editor_id) == shown.own_limit
          and now.keeps_limits_except(shown.editor_id, was)
      } else {
        now.pitches == earlier + [Pitch { ..shown, ending: none }]
          and now.waiting == was.waiting_except(shown.editor_id)
          and now.keeps_limits_except(shown.editor_id, was)
      })
  }

  // State.rules goes by these two.
  claim if succeeds {
    old saved_ladder(db, user, id) is some(was)
      and saved_ladder(db, user, id) is some(now)
      and (was.holder_is_waiting() or not now.holder_is_waiting())
      and (if now.last_logged() is some(day) {
        was.last_logged() is some(before) and day <= before
      } else {
        true
      })
  }

  claim only_ladder_differs(old db, db, user, id)

  var ladder = access.own_story(db, user, seen.value.story_id).ladder
  check_is_current(seen, ladder)
  ladder.undo() catch obstacle { fail explain(obstacle) }
  save_ladder(edit db, user, seen.value.story_id, ladder)
}

// ## Correcting

export mutation correct(
  user: User,
  edit db: State,
  edit tx: Tx,
  seen: Seen<OpenedRung>,
  details: Details,
) {
  spec id = seen.value.story_id
  claim if old saved_story(db, user, id) is some(was) {
    succeeds == may_correct(was, seen.value, details, calendar.latest_today(tx.now))
  }

  claim if succeeds {
    old saved_ladder(db, user, id) is some(was)
      and saved_ladder(db, user, id) is some(now)
      and correction.is_corrected(now, was, seen.value.place, details)
  }

  claim if succeeds {
    old saved_ladder(db, user, id) is some(was)
      and saved_ladder(db, user, id) is some(now)
      and keeps_the_rules(now, was, calendar.latest_today(tx.now))
  }

  claim if fails { identical(db.stories, old db.stories) }
  claim only_ladder_differs(old db, db, user, id)

  saved = access.own_story(db, user, seen.value.story_id)
  save_ladder(edit db, user, seen.value.story_id, corrected_ladder(saved, seen, details, tx.now))
}

fn corrected_ladder(saved: Story, seen: Seen<OpenedRung>, details: Details, now: Moment) -> Ladder {
  claim succeeds == may_correct(saved, seen.value, details, calendar.latest_today(now))
  claim if succeeds {
    correction.is_corrected(result, saved.ladder, seen.value.place, details)
  }

  claim if succeeds {
    keeps_the_rules(result, saved.ladder, calendar.latest_today(now))
  }

  current = OpenedRung(seen.value.story_id, seen.value.place, saved.ladder, saved.revisions)
  seen.check_unchanged(current, message: rung_has_changed)

  // A day that's left alone stands, even if the last useful date or the clock has gone back since.
  was = current.logged?.details()
  if details.sent_on is some(sent_on) and sent_on != was?.sent_on {
    check_has_come(sent_on, now, field: "sent_on")
    check_is_useful(sent_on, saved.idea.last_useful, field: "sent_on")
  }

  if details.day is some(day) and day != was?.day { check_has_come(day, now) }

  var ladder = copy saved.ladder
  correction.correct(edit ladder, current.place, details) catch clash { fail explain_clash(clash) }
  ladder
}

// ## For claims

spec fn saved_ladder(db: State, user: User, id: Str) -> Ladder? {
  saved_story(db, user, id)?.ladder
}

// The ladder's revisions follow it.
spec fn only_ladder_differs(before: State, after: State, user: User, id: Str) -> Bool {
  (was, now) = (saved_story(before, user, id), saved_story(after, user, id))
  after.stories.differs_only_at(before.stories, id)
    and now?.idea == was?.idea
    and (if (was, now) is (some(first), some(then)) {
      then.revisions.counts_changes(first.revisions, first.ladder, then.ladder)
    } else {
      true
    })
}

// Whether a form's rung is still as it opened, and its details are allowed.
spec fn may_correct(saved: Story, opened: OpenedRung, details: Details, today: time.Date) -> Bool {
  opaque

  was = opened.logged?.details()
  opened.logged == correction.logged_at(saved.ladder, opened.place)
    and opened.revision == saved.revisions.at(opened.place)
    and correction.fits(saved.ladder, opened.place, details)
    and is_kept_or_by(details.sent_on, was?.sent_on, today)
    and is_kept_or_by(details.sent_on, was?.sent_on, saved.idea.last_useful)
    and is_kept_or_by(details.day, was?.day, today)
}

// What State.rules needs to know of a corrected ladder.
spec fn keeps_the_rules(now: Ladder, was: Ladder, today: time.Date) -> Bool {
  now.rung_count() == was.rung_count()
    and now.holder_is_waiting() == was.holder_is_waiting()
    and was.last_logged() is some(before)
    and now.last_logged() is some(day)
    and (day <= before or day <= today)
}

// Whether a day has been left alone, or else is no later than `latest`.
spec fn is_kept_or_by(day: Day?, saved: Day?, latest: time.Date) -> Bool {
  day == saved or (day is some(changed) and changed <= latest)
}

// What the writer typed, unless their form began from some other limit than this.
spec fn typed_over(saved: Limit?, change: Edit<LimitSetting>) -> LimitSetting? {
  some(change.over(LimitSetting { days: saved }) catch _ { return none })
}

// Whether a screen shows the ladder's last entry.
spec fn is_current(seen: Position, ladder: Ladder) -> Bool {
  seen.pitch_count == ladder.pitches.size
    and seen.last_pitch == ladder.pitches.last()
    and seen.late_yes == ladder.late_yes
}

// Whether an editor in the book is waiting, with nobody above them who is taking pitches.
spec fn passes_nobody_over(editor_id: Str, ladder: Ladder, db: State) -> Bool {
  db.editors.row(editor_id) is not none and any i, id in ladder.waiting {
    id == editor_id and every higher in 0..i {
      db.editors.row(ladder.waiting[higher])?.takes_pitches != true
    }
  }
}

// ## Helpers

fn save_ladder(edit db: State, user: User, id: Str, take ladder: Ladder) {
  claim succeeds == (old saved_story(db, user, id) is not none)
  claim if succeeds { identical(saved_ladder(db, user, id), some(ladder)) }
  claim if old saved_story(db, user, id) is some(was) {
    revisions = was.revisions.after(was.ladder, ladder)
    identical(db.stories.row(id), some(Private(user.id, Story { ..was, ladder, revisions })))
  }

  claim only_ladder_differs(old db, db, user, id)

  saved = access.own_story(db, user, id)
  revisions = saved.revisions.after(saved.ladder, ladder)
  db.stories.put(id, Private(user.id, Story { ..saved, ladder, revisions }))
}

const has_moved_on = "This story has moved on since you saw it. Take another look."
const rung_has_changed = "This rung has changed since you opened it. Cancel, and take another look."

// Refuses a screen that's out of date, which could log an answer against the wrong editor.
fn check_is_current(seen: Seen<Position>, ladder: Ladder) {
  claim succeeds == is_current(seen.value, ladder)

  seen.check_unchanged(Position(seen.value.story_id, ladder), message: has_moved_on)
}

// The editor's entry, unless it isn't their turn.
fn entry_to_pitch(editor_id: Str, ladder: Ladder, db: State) -> Editor {
  claim succeeds == passes_nobody_over(editor_id, ladder, db)
  claim if succeeds { result == db.editors.row(editor_id) }

  book = db.editors.all().to_map()
  if ladder.may_pitch(editor_id, book) and book.get(editor_id) is some(entry) { return entry }
  if ladder.next_editor(book) is none { fail calls.invalid("Add an editor to the ladder first.") }
  fail calls.invalid(has_moved_on)
}

fn check_has_come(day: Day, now: Moment, field: Str = "day") {
  if day > calendar.latest_today(now) { fail bad_day("That day hasn't come yet.", field: field) }
}

fn check_is_useful(day: Day, last_useful: Day, field: Str = "day") {
  if day > last_useful {
    fail bad_day(
      "The story's last useful date is {spoken(last_useful)}. Move that first.",
      field: field,
    )
  }
}

fn explain(obstacle: Obstacle) -> CallError {
  match obstacle {
    :still_out => calls.invalid("Another editor has this story. Log their answer, or withdraw it.")
    :already_sold => calls.invalid("This story has been sold.")
    :not_out => calls.invalid("No editor is considering this story.")
    :never_pitched => calls.invalid("You haven't pitched this story to that editor.")
    :before_last_ending(day) => bad_day("The last editor had this story until {spoken(day)}.")
    :before_pitch(day) => bad_day("You didn't pitch it until {spoken(day)}.")
    :deadline_before_pitch(day) =>
      calls.invalid("A deadline can't be before the day sent, {spoken(day)}.", field: "deadline")
    :same_deadline => bad_day("That's already the deadline.")
    :too_many_deadlines => calls.invalid("A pitch has room for {max_new_deadlines} new deadlines.")
    :already_on_ladder => calls.invalid("That editor is already on this ladder.")
    :not_waiting => calls.invalid("That editor is no longer waiting for this story.")
    :ladder_is_full => calls.invalid("A ladder has room for {max_rungs} editors.")
    :nothing_to_undo => calls.invalid("Nothing has been logged for this story.")
  }
}

fn explain_clash(clash: Clash) -> CallError {
  match clash {
    :not_on_rung => calls.invalid("That rung has no such day or note.")
    :sent_before_last_ending(day) =>
      bad_day("The editor before had this story until {spoken(day)}.", field: "sent_on")
    :sent_after_deadline(day) =>
      bad_day("It can't be sent after a deadline that you gave, {spoken(day)}.", field: "sent_on")
    :ends_before_sent(day) => bad_day("It can't end before the day sent, {spoken(day)}.")
    :ends_after_next_pitch(day) => bad_day("You sent the next pitch on {spoken(day)}.")
    :ends_after_late_yes(day) => bad_day("You sold it on a late yes on {spoken(day)}.")
    :sold_before_last_ending(day) => explain(:before_last_ending(day))
  }
}

fn bad_day(message: Str, field: Str = "day") -> CallError { calls.invalid(message, field: field) }
fn spoken(day: Day) -> Text { zone.format("%B %-d, %Y", day.start_of_day()) }

// Ranking the editors for a story, and logging what happens to it.
import calls { CallError, Seen }
import zone
import server/backend { Tx, User }
import server/private_rows { Private }
import ../share/ladder { Ladder, Obstacle, max_rungs }
import ../share/pitch { Day, Ending }
import ../share/story { Position }
import ./access
import ./calendar
import ./state { State }

// ## Ranking

export mutation add(user: User, edit db: State, id: Text, editor_id: Text) {
  editor = db.editors.get(editor_id)
  change_ladder(edit db, user, id, ladder => {
    entry = editor else fail calls.not_found("That editor isn't in the book.")
    if not entry.takes_pitches { fail calls.invalid("{entry.name} isn't taking pitches.") }
    ladder.add(editor_id) catch obstacle { fail explain(obstacle) }
  })
}

export mutation remove(user: User, edit db: State, id: Text, editor_id: Text) {
  change_ladder(edit db, user, id, ladder => ladder.remove(editor_id))
}

export mutation move(user: User, edit db: State, id: Text, editor_id: Text, above: Text?) {
  change_ladder(edit db, user, id, ladder => ladder.move(editor_id, above))
}

// ## Logging

export mutation log_pitch(user: User, edit db: State, edit tx: Tx, seen: Seen<Position>, day: Day) {
  position = current_position(db, user, seen)
  last_useful = copy access.own_story(db, user, position.story_id).idea.last_useful
  editor_id = position.next_editor_id else fail calls.invalid("Add an editor to the ladder first.")
  check_has_come(day, tx.now)
  if day > last_useful {
    fail bad_day("The story's last useful date is {spoken(last_useful)}. Move that first.")
  }

  change_ladder(edit db, user, position.story_id, ladder => {
    ladder.send(editor_id, day) catch obstacle { fail explain(obstacle) }
  })
}

// Logs a refusal, a withdrawal or a sale. Any of them may come after the story has gone stale.
export mutation log_ending(
  user: User,
  edit db: State,
  edit tx: Tx,
  seen: Seen<Position>,
  ending: Ending,
) {
  position = current_position(db, user, seen)
  check_has_come(ending.day, tx.now)
  change_ladder(edit db, user, position.story_id, ladder => {
    ladder.end_pitch(ending) catch obstacle { fail explain(obstacle) }
  })
}

export mutation undo(user: User, edit db: State, seen: Seen<Position>) {
  position = current_position(db, user, seen)
  change_ladder(edit db, user, position.story_id, ladder => {
    ladder.undo() catch obstacle { fail explain(obstacle) }
  })
}

// ## Helpers

fn change_ladder(edit db: State, user: User, id: Str, change: fn(edit Ladder) fails CallError) {
  var saved = access.own_story(db, user, id)
  change(edit saved.ladder)
  db.stories.put(id, Private(user.id, saved))
}

// Refuses a screen that's out of date, which could log an answer against the wrong editor.
fn current_position(db: State, user: User, seen: Seen<Position>) -> Position {
  id = seen.value.story_id
  position = Position(id, access.own_story(db, user, id).ladder, db.editors.all().to_map())
  seen.check_unchanged(
    position,
    message: "This story has moved on since you saw it. Take another look.",
  )
  position
}

fn check_has_come(day: Day, now: Moment) {
  if day > calendar.latest_today(now) { fail bad_day("That day hasn't come yet.") }
}

fn explain(obstacle: Obstacle) -> CallError {
  match obstacle {
    :still_out => calls.invalid("Another editor has this story. Log their answer, or withdraw it.")
    :already_sold => calls.invalid("This story has been sold.")
    :not_out => calls.invalid("No editor is considering this story.")
    :before_last_ending(day) => bad_day("The last editor had this story until {spoken(day)}.")
    :before_pitch(day) => bad_day("You didn't pitch it until {spoken(day)}.")
    :already_on_ladder => calls.invalid("That editor is already on this ladder.")
    :ladder_is_full => calls.invalid("A ladder has room for {max_rungs} editors.")
    :nothing_to_undo => calls.invalid("Nothing has been logged for this story.")
  }
}

fn bad_day(message: Str) -> CallError { calls.invalid(message, field: "day") }
fn spoken(day: Day) -> Text { zone.format("%B %-d", day.start_of_day()) }

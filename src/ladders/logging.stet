// Logging each kind of entry, and undoing the last one.
part of ladders

// Whether a screen shows the ladder's last entry.
spec fn is_current(seen: Position, ladder: Ladder) -> Bool {
  seen.pitch_count == ladder.pitches.size
    and seen.last_pitch == ladder.pitches.last()
    and seen.late_yes == ladder.late_yes
}

// Refuses a screen that's out of date, which could log an answer against the wrong editor.
fn check_is_current(seen: Seen<Position>, ladder: Ladder) {
  claim succeeds == is_current(seen.value, ladder)

  seen.check_unchanged(Position(seen.value.story_id, ladder), message: has_moved_on)
}

export mutation log_pitch(
  user: User,
  edit db: State,
  edit tx: Tx,
  seen: Seen<Position>,
  editor_id: Text,
  day: Day,
  deadline: Day?,
) {
  spec id = seen.value.story_id
  claim if old saved_story(db, user, id) is some(was) {
    succeeds
      == (is_current(seen.value, was.ladder)
        and passes_nobody_over(editor_id, was.ladder, db)
        and day <= was.idea.last_useful
        and (deadline else day) >= day
        and day <= calendar.latest_today(tx.now)
        and was.ladder.late_yes is none
        and every pitch in was.ladder.pitches { pitch.is_back_by(day) })
  }

  // It goes to the editor whom the writer's screen named, at the publication that the book gives.
  claim if succeeds {
    db.editors.row(editor_id) is some(listed)
      and old saved_ladder(db, user, id) is some(was)
      and saved_ladder(db, user, id) is some(now)
      and now.pitches
        == was.pitches + [
          Pitch {
            editor_id,
            sent_on: day,
            outlet: listed.outlet,
            own_limit: was.own_limits.get(editor_id),
            sent_deadline: deadline,
          },
        ]
      and now.late_yes is none
      and now.waiting == was.waiting_except(editor_id)
      and now.keeps_limits_except(editor_id, was)
  }

  claim only_ladder_differs(old db, db, user, id)
  claim if succeeds {
    keeps_the_rules(old db, db, user, id, today: calendar.latest_today(tx.now))
  }

  saved = access.own_story(db, user, seen.value.story_id)
  check_is_current(seen, saved.ladder)
  listed = editor_to_pitch(editor_id, saved.ladder, db)
  check_has_come(day, tx.now)
  check_is_useful(day, saved.idea.last_useful)

  var ladder = saved.ladder
  ladder.send(editor_id, listed.outlet, day, deadline: deadline) catch obstacle {
    fail explain(obstacle)
  }

  save_ladder(edit db, user, seen.value.story_id, ladder)
}

// Whether an editor in the book is waiting, with nobody above them who is taking pitches.
spec fn passes_nobody_over(editor_id: Str, ladder: Ladder, db: State) -> Bool {
  db.editors.row(editor_id) is not none and any i, id in ladder.waiting {
    id == editor_id and every higher in 0..i {
      db.editors.row(ladder.waiting[higher])?.takes_pitches != true
    }
  }
}

// The editor as the book has them, unless it isn't their turn.
fn editor_to_pitch(editor_id: Str, ladder: Ladder, db: State) -> Editor {
  claim succeeds == passes_nobody_over(editor_id, ladder, db)
  claim if succeeds { result == db.editors.row(editor_id) }

  book = db.editors.all().to_map()
  if ladder.may_pitch(editor_id, book) and book.get(editor_id) is some(listed) { return listed }
  if ladder.next_editor(book) is none { fail calls.invalid("Add an editor to the ladder first.") }
  fail calls.invalid(has_moved_on)
}

// This has no date of its own, so today's and the last useful date make no difference.
export mutation log_deadline(user: User, edit db: State, seen: Seen<Position>, day: Day) {
  spec id = seen.value.story_id
  claim if old saved_ladder(db, user, id) is some(was) {
    succeeds
      == (is_current(seen.value, was)
        and was.open_pitch() is some(open)
        and open.sent_on <= day
        and open.deadline() != day
        and open.new_deadlines.size < 10)
  }

  claim if succeeds {
    old saved_ladder(db, user, id) is some(was)
      and saved_ladder(db, user, id) is some(now)
      and now.adds_deadline(day, was)
  }

  claim only_ladder_differs(old db, db, user, id)
  claim if succeeds { keeps_the_rules(old db, db, user, id, today: none) }

  var ladder = access.own_story(db, user, seen.value.story_id).ladder
  check_is_current(seen, ladder)
  ladder.give_until(day) catch obstacle { fail explain(obstacle) }
  save_ladder(edit db, user, seen.value.story_id, ladder)
}

// Logs a refusal, a withdrawal or a sale. Any of them may come after the story has gone stale.
export mutation log_ending(
  user: User,
  edit db: State,
  edit tx: Tx,
  seen: Seen<Position>,
  ending: Ending,
) {
  spec id = seen.value.story_id
  claim if old saved_ladder(db, user, id) is some(was) {
    succeeds
      == (is_current(seen.value, was)
        and was.open_pitch() is some(open)
        and open.sent_on <= ending.day <= calendar.latest_today(tx.now))
  }

  // It ends the pitch that the writer's screen showed.
  claim if succeeds {
    seen.value.last_pitch is some(shown)
      and old saved_ladder(db, user, id) is some(was)
      and saved_ladder(db, user, id) is some(now)
      and now.pitches == was.pitches[..seen.value.pitch_count - 1] + [Pitch { ..shown, ending }]
      and now.late_yes is none
      and now.waiting == was.waiting
      and now.keeps_limits(was)
  }

  claim only_ladder_differs(old db, db, user, id)
  claim if succeeds {
    keeps_the_rules(old db, db, user, id, today: calendar.latest_today(tx.now))
  }

  var ladder = access.own_story(db, user, seen.value.story_id).ladder
  check_is_current(seen, ladder)
  check_has_come(ending.day, tx.now)
  ladder.end_pitch(ending) catch obstacle { fail explain(obstacle) }
  save_ladder(edit db, user, seen.value.story_id, ladder)
}

// This isn't a pitch, so the last useful date, the book and the ladder's size make no difference.
export mutation log_late_yes(
  user: User,
  edit db: State,
  edit tx: Tx,
  seen: Seen<Position>,
  sale: LateYes,
) {
  spec id = seen.value.story_id
  claim if old saved_ladder(db, user, id) is some(was) {
    succeeds
      == (is_current(seen.value, was)
        and was.late_yes is none
        and sale.day <= calendar.latest_today(tx.now)
        and (any pitch in was.pitches { pitch.editor_id == sale.editor_id })
        and every pitch in was.pitches { pitch.is_back_by(sale.day) })
  }

  claim if succeeds {
    old saved_ladder(db, user, id) is some(was)
      and saved_ladder(db, user, id) is some(now)
      and now.late_yes == sale
      and identical(now.pitches, was.pitches)
      and now.waiting == was.waiting_except(sale.editor_id)
      and now.keeps_limits_except(sale.editor_id, was)
  }

  claim only_ladder_differs(old db, db, user, id)
  claim if succeeds {
    keeps_the_rules(old db, db, user, id, today: calendar.latest_today(tx.now))
  }

  var ladder = access.own_story(db, user, seen.value.story_id).ladder
  check_is_current(seen, ladder)
  check_has_come(sale.day, tx.now)
  ladder.sell_late(sale) catch obstacle { fail explain(obstacle) }
  save_ladder(edit db, user, seen.value.story_id, ladder)
}

export mutation undo(user: User, edit db: State, seen: Seen<Position>) {
  spec id = seen.value.story_id
  claim if old saved_ladder(db, user, id) is some(was) {
    succeeds == (is_current(seen.value, was) and not was.pitches.is_empty())
  }

  // It takes back the entry that the writer's screen showed.
  claim if succeeds
      and seen.value.last_pitch is some(shown)
      and old saved_ladder(db, user, id) is some(was) {
    earlier = was.pitches[..seen.value.pitch_count - 1]
    saved_ladder(db, user, id) is some(now)
      and now.late_yes is none
      and (if seen.value.late_yes is not none {
        identical(now.pitches, was.pitches) and now.waiting == was.waiting and now.keeps_limits(was)
      } else if shown.ending is none and shown.new_deadlines.last() is some(deadline) {
        was.adds_deadline(deadline, now)
      } else if shown.ending is none {
        now.pitches == earlier
          and now.waiting == [shown.editor_id] + was.waiting_except(shown.editor_id)
          and now.own_limits.get(shown.editor_id) == shown.own_limit
          and now.keeps_limits_except(shown.editor_id, was)
      } else {
        now.pitches == earlier + [Pitch { ..shown, ending: none }]
          and now.waiting == was.waiting_except(shown.editor_id)
          and now.keeps_limits_except(shown.editor_id, was)
      })
  }

  claim only_ladder_differs(old db, db, user, id)
  claim if succeeds { keeps_the_rules(old db, db, user, id, today: none) }

  var ladder = access.own_story(db, user, seen.value.story_id).ladder
  check_is_current(seen, ladder)
  ladder.undo() catch obstacle { fail explain(obstacle) }
  save_ladder(edit db, user, seen.value.story_id, ladder)
}

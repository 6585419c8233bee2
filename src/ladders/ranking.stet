// Adding, removing and moving the editors who are waiting for a story.
part of ladders

export mutation add(user: User, edit db: State, id: Text, editor_id: Text) {
  claim if old saved_ladder(db, user, id) is some(was) {
    fits = was.rung_count() < 50 and not was.is_sold() and not was.has(editor_id)
    succeeds == (fits and old db.editors.row(editor_id)?.takes_pitches == true)
  }

  claim if succeeds and old saved_ladder(db, user, id) is some(was) {
    saved_ladder(db, user, id) == Ladder { ..was, waiting: was.waiting + [editor_id] }
  }

  // State.rules goes by this.
  claim if succeeds {
    old saved_ladder(db, user, id) is some(was)
      and saved_ladder(db, user, id) is some(now)
      and now.holder_is_waiting() == was.holder_is_waiting()
  }

  claim only_ladder_differs(old db, db, user, id)

  var ladder = access.own_story(db, user, id).ladder
  entry = db.editors.get(editor_id) else fail calls.not_found("That editor isn't in the book.")
  if not entry.takes_pitches { fail calls.invalid("{entry.name} isn't taking pitches.") }
  ladder.add(editor_id) catch obstacle { fail explain(obstacle) }
  save_ladder(edit db, user, id, ladder)
}

export mutation remove(user: User, edit db: State, id: Text, editor_id: Text) {
  claim if old saved_ladder(db, user, id) is some(was) {
    succeeds
      and saved_ladder(db, user, id) is some(now)
      and identical(now.pitches, was.pitches)
      and now.late_yes == was.late_yes
      and now.waiting == was.waiting_except(editor_id)
      and now.keeps_limits_except(editor_id, was)
  }

  claim only_ladder_differs(old db, db, user, id)

  var ladder = access.own_story(db, user, id).ladder
  ladder.remove(editor_id)
  save_ladder(edit db, user, id, ladder)
}

export mutation move(user: User, edit db: State, id: Text, editor_id: Text, above: Text?) {
  claim if old saved_ladder(db, user, id) is some(was) {
    succeeds
      and saved_ladder(db, user, id) is some(now)
      and identical(now.pitches, was.pitches)
      and now.late_yes == was.late_yes
      and now.waiting.size == was.waiting.size
      and now.waiting_except(editor_id) == was.waiting_except(editor_id)
      and now.keeps_limits(was)
  }

  claim if old saved_ladder(db, user, id) is some(was) and saved_ladder(db, user, id) is some(now) {
    if not was.waiting.has(editor_id) or above == editor_id {
      now.waiting == was.waiting
    } else if above is some(lower) and was.waiting.has(lower) {
      any i in 1..now.waiting.size { now.waiting[i - 1] == editor_id and now.waiting[i] == lower }
    } else {
      now.waiting.last() == editor_id
    }
  }

  // State.rules goes by these two.
  claim if succeeds {
    old saved_ladder(db, user, id) is some(was)
      and saved_ladder(db, user, id) is some(now)
      and now.holder_is_waiting() == was.holder_is_waiting()
      and now.last_logged() == was.last_logged()
  }

  claim only_ladder_differs(old db, db, user, id)

  var ladder = access.own_story(db, user, id).ladder
  ladder.move(editor_id, above)
  save_ladder(edit db, user, id, ladder)
}

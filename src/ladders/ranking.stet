// Adding, removing and moving the editors who are waiting for a story.
part of ladders

export mutation add(user: User, edit db: State, id: Text, editor_id: Text) {
  claim if old saved_ladder(db, user, id) is some(was) {
    fits = was.rung_count() < 50 and not was.is_sold() and not was.has(editor_id)
    succeeds == (fits and old db.editors.row(editor_id)?.takes_pitches == true)
  }

  claim if succeeds and old saved_ladder(db, user, id) is some(was) {
    saved_ladder(db, user, id) == Ladder { ..was, waiting: was.waiting + [editor_id] }
  }

  claim only_ladder_differs(old db, db, user, id)
  claim if succeeds { keeps_the_rules(old db, db, user, id, today: none) }

  var ladder = access.own_story(db, user, id).ladder
  listed = db.editors.get(editor_id) else fail calls.not_found("That editor isn't in the book.")
  if not listed.takes_pitches { fail calls.invalid("{listed.name} isn't taking pitches.") }
  ladder.add(editor_id) catch obstacle { fail explain(obstacle) }
  save_ladder(edit db, user, id, ladder)
}

export mutation remove(user: User, edit db: State, id: Text, editor_id: Text) {
  claim if old saved_ladder(db, user, id) is some(was) {
    succeeds
      and saved_ladder(db, user, id) is some(now)
      and identical(now.pitches, was.pitches)
      and now.late_yes == was.late_yes
      and now.waiting == was.waiting_except(editor_id)
      and now.keeps_limits_except(editor_id, was)
  }

  claim only_ladder_differs(old db, db, user, id)
  claim if succeeds { keeps_the_rules(old db, db, user, id, today: none) }

  var ladder = access.own_story(db, user, id).ladder
  ladder.remove(editor_id)
  save_ladder(edit db, user, id, ladder)
}

export mutation move(user: User, edit db: State, id: Text, editor_id: Text, above: Text?) {
  claim if old saved_ladder(db, user, id) is some(was) {
    succeeds
      and saved_ladder(db, user, id) is some(now)
      and identical(now.pitches, was.pitches)
      and now.late_yes == was.late_yes
      and now.waiting.size == was.waiting.size
      and now.waiting_except(editor_id) == was.waiting_except(editor_id)
      and now.keeps_limits(was)
  }

  claim if old saved_ladder(db, user, id) is some(was) and saved_ladder(db, user, id) is some(now) {
    if not was.waiting.has(editor_id) or above == editor_id {
      now.waiting == was.waiting
    } else if above is some(lower) and was.waiting.has(lower) {
      any i in 1..now.waiting.size { now.waiting[i - 1] == editor_id and now.waiting[i] == lower }
    } else {
      now.waiting.last() == editor_id
    }
  }

  claim only_ladder_differs(old db, db, user, id)
  claim if succeeds { keeps_the_rules(old db, db, user, id, today: none) }

  var ladder = access.own_story(db, user, id).ladder
  ladder.move(editor_id, above)
  save_ladder(edit db, user, id, ladder)
}

// These tests break each rule in `State.rules` on purpose. The mutations never do, so nothing else
// would notice if a rule were weakened or removed.

import ../share/samples { bees, ended, mara, march, sent }

fn story_by(writer: Str) -> Private<Story> { Private(writer, Story { idea: bees() }) }

// Returns whether the rules let `user_id` make this edit. Mara is in the book, and Ann has a story.
fn is_allowed(
  user_id: Str,
  role: Int = 0,
  saved: Ladder = Ladder {},
  make_edit: fn(edit State),
) -> Bool {
  var before = State {}
  before.editors.insert("mara", mara)
  before.stories.insert("bees", Private("ann", Story { idea: bees(), ladder: saved }))
  var after = copy before, tx = saved_state.fake_tx(user_id, march(2).start_of_day(), role)
  make_edit(edit after)
  saved_state.run_rules(before, after, edit tx)
  tx.broken_rule is none  // It's an Error, whose text() is the rule's message, or else its name.
}

test "only a coordinator can set someone else's name" {
  expect is_allowed("ann", current => current.names.put("ann", "Ann"))
  expect not is_allowed("bo", current => current.names.put("ann", "Ann"))
  expect is_allowed("bo", Role.coordinator.rank(), current => current.names.put("ann", "Ann"))
}

test "only a coordinator changes the book" {
  (id, slower) = (each("mara", "new"), Editor { ..mara, wait_days: 30 })
  expect is_allowed("cora", Role.coordinator.rank(), current => current.editors.put(id, slower))
  expect not is_allowed("ann", current => current.editors.put(id, slower))
}

test "an editor is never removed" {
  expect not is_allowed("admin", Role.admin.rank(), current => current.editors.remove("mara"))
}

test "no edit to the book moves an old pitch" {
  (first_moved_from, stays) = each<(editor.Name?, Bool)>((mara.outlet, true), (none, false))
  moved = Editor { ..mara, outlet: "The Courier", first_moved_from }
  expect is_allowed("cora", Role.coordinator.rank(), current => current.editors.put("mara", moved))
    == stays
}

test "only its writer adds, changes or deletes a story" {
  expect is_allowed("ann", current => current.stories.put("new", story_by("ann")))
  expect is_allowed("ann", current => current.stories.remove("bees"))

  rank = each(Role.writer, Role.admin).rank()
  expect not is_allowed("bo", rank, current => current.stories.put("new", story_by("ann")))
  expect not is_allowed("bo", rank, current => current.stories.put("bees", story_by("bo")))
  expect not is_allowed("bo", rank, current => current.stories.remove("bees"))
}

test "no writer's stories grow past their limit" {
  (writer, added, fits) = each(("ann", 1_999, true), ("ann", 2_000, false), ("bo", 2_000, true))
  is_saved = is_allowed(writer, current => {
    for number in 0..added { current.stories.put("story {number}", story_by(writer)) }
  })

  expect is_saved == fits
}

test "no ladder grows past its limit" {
  (id, (count, fits)) = (each("bees", "new"), each((49, true), (50, false)))
  waiting = ladder.Ranking.of(List.filled_by(count, i => "editor {i}")) else never
  row = Private("ann", Story {
    idea: bees(),
    ladder: Ladder { pitches: [sent("mara", 2)], waiting },
  })

  expect is_allowed("ann", current => current.stories.put(id, row)) == fits
}

test "no editor waits for a story that they have" {
  (logged, may_wait) = each(
    (sent("mara", 1), false),
    (sent("mara", 1, ended(:refused, 1)), true),
    (sent("noor", 1), true),
  )
  ranked = Ladder { pitches: [logged], waiting: ["otto", "mara"] }
  row = Private("ann", Story { idea: bees(), ladder: ranked })
  expect is_allowed("ann", current => current.stories.put("bees", row)) == may_wait
}

test "nothing is logged for a day that hasn't come" {
  (logged, has_come) = each(
    (sent("mara", 2, ended(:sold, 2)), true),
    (sent("mara", 2, ended(:sold, 3)), false),
    (sent("mara", 3), false),
  )
  row = Private("ann", Story { idea: bees(), ladder: Ladder { pitches: [logged] } })
  expect is_allowed("ann", current => current.stories.put("bees", row)) == has_come
}

test "a log that's ahead of the clock can go back, but no further ahead" {
  ahead = Ladder { pitches: [sent("mara", 4, ended(:refused, 5))] }
  (logged, is_earlier) = each((sent("mara", 4), true), (sent("mara", 4, ended(:refused, 6)), false))
  row = Private("ann", Story { idea: bees(), ladder: Ladder { pitches: [logged] } })
  expect is_allowed("ann", saved: ahead, current => current.stories.put("bees", row)) == is_earlier
}

// These call the server directly, as anyone could.
import calls { ExportCall }
import tasks
import server/scenarios
import ../share/editor { Editor }
import ../share/pitch { Outcome, Remark }
import ../share/samples { bees, ended, from_to, mara, march, noor, sent, yes_from }
import ../share/story { Idea }
import ./account { joined, signed_in }
import ./helpers/book { change_entry, fill_book }
import ./helpers/clock { jump_to }
import ./helpers/test_story { TestStory, limit_change }
import ./main { play }
import ./stories

with scenarios

test "each step that's out of order is refused, with its reason" {
  play(() => {
    (ids, ann) = (fill_book(), joined("ann"))
    mine = TestStory(ann, [ids.mara, ids.noor, ids.otto])
    jump_to(march(5))
    expect mine.end(ended(:sold, 2)) fails e and e.message == "No editor is considering this story."
    expect ann.send(Server.ladders.undo(mine.seen())) fails e
      and e.message.contains("Nothing has been logged")
    expect mine.pitch(march(6)) fails e and e.message == "That day hasn't come yet."

    mine.pitch(march(2))
    expect mine.pitch(march(3)) fails e and e.message.contains("Another editor has this story")
    expect mine.end(ended(:refused, 1)) fails e
      and e.message == "You didn't pitch it until March 2, 2027."
    expect mine.end(ended(:refused, 6)) fails e and e.message == "That day hasn't come yet."

    mine.end(ended(:refused, 4))
    expect mine.pitch(march(3)) fails e and e.message.contains("had this story until March 4")
    mine.pitch(march(4))
    mine.end(ended(:sold, 5))
    expect mine.pitch(march(5)) fails e and e.message == "This story has been sold."
    expect mine.ladder().pitches == [
      sent(ids.mara, 2, ended(:refused, 4)),
      sent(ids.noor, 4, ended(:sold, 5), at: noor.outlet),
    ]
  })
}

test "a stale story can get an answer, but not a new pitch" {
  play(() => {
    ids = fill_book()
    mine = TestStory(joined("ann"), [ids.mara, ids.noor], Idea { ..bees(), last_useful: march(2) })
    jump_to(march(3))
    mine.pitch(march(2))
    mine.end(ended(:refused, 3))
    expect mine.pitch(march(3)) fails e and e.message.contains("last useful date is March 2")
  })
}

test "a deadline may be any day from the one sent, even after the last useful date" {
  deadline = each(march(2), march(25))
  play(() => {
    ids = fill_book()
    mine = TestStory(joined("ann"), [ids.mara])
    jump_to(march(5))
    expect mine.pitch(march(2), deadline: march(1)) fails e
      and e.message == "A deadline can't be before the day sent, March 2, 2027."
    mine.pitch(march(2), deadline: deadline)
    expect mine.ladder().open_pitch()?.deadline() == deadline
  })
}

test "a late yes is accepted once, for a story that's free, from its last entry to today" {
  play(() => {
    ids = fill_book()
    mine = TestStory(joined("ann"), [ids.mara, ids.noor, ids.otto])
    jump_to(march(10))
    mine.pitch(march(1))
    mine.end(ended(:withdrawn, 9))
    mine.pitch(march(9))
    expect mine.sell_late(yes_from(ids.mara, 10)) fails e and e.message.contains("withdraw it")

    mine.end(ended(:withdrawn, 10))
    expect mine.sell_late(yes_from(ids.mara, 9)) fails e and e.message.contains("until March 10")
    expect mine.sell_late(yes_from(ids.mara, 11)) fails e
      and e.message == "That day hasn't come yet."
    expect mine.sell_late(yes_from(ids.otto, 10)) fails e and e.message.contains("haven't pitched")
    unsold = mine.seen()
    mine.sell_late(yes_from(ids.mara, 10))
    expect mine.sell_late(yes_from(ids.noor, 10)) fails e
      and e.message == "This story has been sold."
    expect mine.pitch(march(10)) fails e and e.message == "This story has been sold."

    // A screen from before the sale means to undo the withdrawal.
    expect mine.writer.send(Server.ladders.undo(unsold)) fails e
      and e.message.contains("has moved on")
  })
}

test "entries that a fast clock let in can be undone once it's put right" {
  play(() => {
    (ids, ann) = (fill_book(), joined("ann"))
    mine = TestStory(ann, [ids.mara])
    jump_to(march(5))
    mine.pitch(march(4))
    mine.end(ended(:refused, 5))
    jump_to(march(1))
    for _ in 0..2 { ann.send(Server.ladders.undo(mine.seen())) }
    expect mine.ladder() == Ladder { waiting: [ids.mara] }
  })
}

test "a day can't be corrected to one that hasn't come, but one that a fast clock let in can stay" {
  play(() => {
    ids = fill_book()
    mine = TestStory(joined("ann"), [ids.mara])
    jump_to(march(5))
    mine.pitch(march(3))
    mine.end(ended(:refused, 4))
    mine.sell_late(yes_from(ids.mara, 5))
    jump_to(march(1))
    for (place, details) in [
      (0, from_to(2, 4)),
      (0, from_to(3, 3)),
      (1, Details { day: march(4) }),
    ] {
      expect mine.correct(place, details) fails e and e.message == "That day hasn't come yet."
    }

    mine.correct(0, from_to(3, 4, "Too local"))
    mine.correct(1, Details { day: march(5), note: "$400" })
    mine.correct(0, from_to(1, 1))
    expect mine.ladder() == Ladder {
      pitches: [sent(ids.mara, 1, ended(:refused, 1))],
      late_yes: LateYes { ..yes_from(ids.mara, 5), note: "$400" },
    }
  })
}

test "a correction is refused if its own rung has changed, and not if another has" {
  play(() => {
    (ids, ann) = (fill_book(), joined("ann"))
    mine = TestStory(ann, [ids.mara, ids.noor])
    jump_to(march(5))
    mine.pitch(march(1))
    mine.end(ended(:refused, 2))
    mine.pitch(march(4))
    (maras, noors) = (mine.opened(0), mine.opened(1))
    match each("corrected", "ended", "given a deadline", "undone") {
      "corrected" => mine.correct(1, Details { sent_on: march(5) })
      "ended" => mine.end(ended(:sold, 5))
      "given a deadline" => mine.give_until(march(9))
      else => ann.send(Server.ladders.undo(mine.seen()))
    }

    expect ann.send(Server.ladders.correct(noors, Details { sent_on: march(3) })) fails e
      and e.message == rung_has_changed
    ann.send(Server.ladders.correct(maras, from_to(1, 3)))
    expect mine.ladder().pitches[0] == sent(ids.mara, 1, ended(:refused, 3))
  })
}

test "a rung that was changed and put back still refuses an old form, though not a deletion" {
  play(() => {
    (ids, ann) = (fill_book(), joined("ann"))
    mine = TestStory(ann, [ids.mara])
    jump_to(march(5))
    mine.pitch(march(1))
    mine.end(ended(:refused, 2))
    mine.sell_late(yes_from(ids.mara, 4))
    (place, details) = each((0, from_to(1, 3)), (1, Details { day: march(5) }))
    (shown, opened) = (ann.send(Server.stories.one(mine.id)), mine.opened(place))
    if each("corrected", "undone") == "corrected" {
      mine.correct(place, details)
      mine.correct(place, opened.value.logged?.details() else never)
    } else {
      for _ in 0..3 { ann.send(Server.ladders.undo(mine.seen())) }
      mine.pitch(march(1))
      mine.end(ended(:refused, 2))
      mine.sell_late(yes_from(ids.mara, 4))
    }

    expect mine.ladder() == shown.ladder
    expect ann.send(Server.ladders.correct(opened, details)) fails e
      and e.message == rung_has_changed
    ann.send(Server.stories.delete(Seen.of(shown)))
  })
}

test "a ladder takes only editors who are in the book and taking pitches, once each" {
  play(() => {
    (ids, ann) = (fill_book(), joined("ann"))
    mine = TestStory(ann, [ids.mara, ids.noor])
    expect ann.send(Server.ladders.add(mine.id, ids.noor)) fails e
      and e.message.contains("already on")
    expect ann.send(Server.ladders.add(mine.id, "nobody")) fails e and e.kind is :not_found

    change_entry(ids.mara, mara, Editor { ..mara, takes_pitches: false })
    expect TestStory(ann, [ids.mara]) fails e and e.message == "Mara isn't taking pitches."
    mine.pitch(march(1))
    expect mine.ladder()
      == Ladder { pitches: [sent(ids.noor, 1, at: noor.outlet)], waiting: [ids.mara] }
    mine.end(ended(:withdrawn, 1))
    expect mine.pitch(march(1)) fails e and e.message == "Add an editor to the ladder first."
  })
}

test "a limit is set, changed and cleared, but not over a change that its form hasn't seen" {
  play(() => {
    (ids, ann) = (fill_book(), joined("ann"))
    mine = TestStory(ann, [ids.mara, ids.noor])
    for days in [1, 365] {
      mine.limit_story(days)
      mine.limit_editor(ids.noor, days)
      expect mine.ladder().story_limit == days and mine.ladder().own_limits.get(ids.noor) == days
    }

    outdated = limit_change(1, 4)
    expect ann.send(Server.ladders.set_story_limit(mine.id, outdated)) fails e
      and e.code == "changed_elsewhere"
    expect ann.send(Server.ladders.set_own_limit(mine.id, ids.noor, outdated)) fails e
      and e.code == "changed_elsewhere"
    expect mine.limit_editor(ids.otto, 4) fails e and e.message.contains("no longer waiting")

    mine.limit_story(none)
    mine.limit_editor(ids.noor, none)
    expect mine.ladder() == Ladder { waiting: [ids.mara, ids.noor] }
  })
}

test "nobody else can touch a ladder" {
  play(() => {
    ids = fill_book()
    mine = TestStory(joined("ann"), [ids.mara, ids.noor, ids.otto])
    mine.pitch(march(1))
    attempts: List<ExportCall<()>> = [
      Server.ladders.add(mine.id, ids.pia),
      Server.ladders.remove(mine.id, ids.noor),
      Server.ladders.move(mine.id, ids.noor, none),
      Server.ladders.log_pitch(mine.seen(), ids.noor, march(1), none),
      Server.ladders.log_deadline(mine.seen(), march(5)),
      Server.ladders.log_ending(mine.seen(), ended(:sold, 1)),
      Server.ladders.log_late_yes(mine.seen(), yes_from(ids.mara, 1)),
      Server.ladders.undo(mine.seen()),
      Server.ladders.correct(mine.opened(0), Details { sent_on: march(1) }),
    ]

    limiting: List<ExportCall<LimitSetting>> = [
      Server.ladders.set_story_limit(mine.id, limit_change(none, 4)),
      Server.ladders.set_own_limit(mine.id, ids.noor, limit_change(none, 4)),
    ]

    for other in [joined("bo"), signed_in("admin")] {
      for attempt in attempts { expect other.send(attempt) fails e and e.kind is :not_found }
      for attempt in limiting { expect other.send(attempt) fails e and e.kind is :not_found }
    }
  })
}

// Each generated note is tried in another order. With no parameter, even the shortest scene gets
// only about a dozen.
test "when several devices log at once, only one of them does" (note: Remark) {
  play(() => {
    (ids, ann) = (fill_book(), joined("ann"))
    mine = TestStory(ann, [ids.mara, ids.noor, ids.otto])
    simulate(only: [], () => {
      pitching = Server.ladders.log_pitch(mine.seen(), ids.mara, march(1), none)
      pitches = tasks.map_index(3, _ => ann.post_call(pitching))
      expect pitches.count(reply => reply.status() == 200) == 1

      seen = mine.seen()
      endings = tasks.map_index(3, i => ann.post_call(Server.ladders.log_ending(seen, Ending {
        ..ended(Outcome.all[i], 1),
        note,
      })))

      expect endings.count(reply => reply.status() == 200) == 1
      outcome = Outcome.all[endings.find_where(reply => reply.status() == 200) else never]
      expect mine.ladder() == Ladder {
        pitches: [sent(ids.mara, 1, Ending { ..ended(outcome, 1), note })],
        waiting: [ids.noor, ids.otto],
      }
    })
  })
}

test "an old screen can't log a sale against the next editor, or undo what it hasn't seen" {
  play(() => {
    (ids, ann) = (fill_book(), joined("ann"))
    mine = TestStory(ann, [ids.mara, ids.noor])
    mine.pitch(march(1))
    with_mara = mine.seen()
    mine.end(ended(:refused, 1))
    mine.pitch(march(1))
    expect ann.send(Server.ladders.log_ending(with_mara, ended(:sold, 1))) fails e
      and e.message.contains("has moved on")
    expect ann.send(Server.ladders.undo(with_mara)) fails e and e.message.contains("has moved on")
  })
}

test "a screen that hasn't seen a new deadline can't log another, or undo anything" {
  play(() => {
    (ids, ann) = (fill_book(), joined("ann"))
    mine = TestStory(ann, [ids.mara])
    mine.pitch(march(1))
    for day in [5, 12, 5] {
      before = mine.seen()
      mine.give_until(march(day))
      expect ann.send(Server.ladders.log_deadline(before, march(9))) fails e
        and e.message.contains("has moved on")
      expect ann.send(Server.ladders.undo(before)) fails e and e.message.contains("has moved on")
    }
  })
}

test "a pitch is saved once, even if the server crashes or its disk fails" {
  play(() => {
    (ids, ann) = (fill_book(), joined("ann"))
    mine = TestStory(ann, [ids.mara, ids.noor])
    same_call = ann.with_header("idempotency-key", "first-pitch")
    pitching = Server.ladders.log_pitch(mine.seen(), ids.mara, march(1), none)
    _ = simulate(() => same_call.post_call(pitching))
    same_call.send(pitching)
    expect mine.ladder() == Ladder { pitches: [sent(ids.mara, 1)], waiting: [ids.noor] }
  })
}

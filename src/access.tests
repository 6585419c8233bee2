import calls { Edit, Seen }
import server/access_test { Customer }
import server/scenarios { TestClient, anonymous, checkpoint, wait }
import server/two_worlds
import ../share/correction { Details, Revisions }
import ../share/editor { Editor }
import ../share/ladder { Ladder }
import ../share/pitch { Ending, LateYes, Outcome, Pitch }
import ../share/samples { bees, ended, from_to, mara, march, noor, sent, yes_from }
import ../share/story { Idea, OwnStory, Position }
import ./account { joined, signed_in }
import ./editors
import ./helpers/book { EditorIds, fill_book }
import ./helpers/test_story { TestStory, limit_change }
import ./ladders
import ./main { play }
import ./people { invited }
import ./stories

// This fails if a user can see or change what's another's, or use what's only for staff. It finds
// each export by itself. What the app means to share is listed here.
test "each route keeps users apart" with scenarios {
  set_time_limit(5m)
  access_test.run(play, set_up_users, [
    :shared("/_calls/reset/*"),
    :shared("/_calls/editors/list"),
    :shared("/_calls/editors/activity"),
    :shared_input("POST /_calls/ladders/add", "editor_id"),  // Every writer picks from one book.
  ])
}

// The test above lets a `:shared` route send anything. This one plays a scene twice, changing only
// a secret, and fails if any route then sends an outsider something different.
test "only staff can tell what a member's email address is" with scenarios {
  set_time_limit(5m)
  two_worlds.run(play, worlds => {
    (admin, (bo, _)) = (signed_in("admin"), invited("bo"))
    _ = worlds.secretly_either(
      owner: admin,
      outsiders: [bo, anonymous()],
      () => admin.post_call(Server.people.invite("Ann", "ann@example.com", :writer)),
      () => admin.post_call(Server.people.invite("Ann", "amy@example.com", :writer)),
    )
    _ = bo.post_call(Server.editors.update("mara", Edit.of(mara, mara)))
  })
}

// The two worlds share only what the book's figures are made of: who has a story, and when each
// editor answered.
test "nothing that others read or do tells them what's in a story" with scenarios {
  set_time_limit(20m)
  two_worlds.run(play, worlds => {
    (ids, ann) = (fill_book(), joined("ann"))
    outsiders = [joined("bo"), invited("cora", :coordinator).0, signed_in("admin"), anonymous()]
    (out, sold) =
      (TestStory(ann, [ids.mara, ids.noor, ids.otto, ids.pia]), TestStory(ann, [ids.mara]))
    returned = TestStory(ann, [ids.mara])
    for story in [out, sold, returned] { story.pitch(march(1)) }
    returned.end(ended(:refused, 1))

    // In one world the story is stale already.
    yacht = Idea {
      subject: "The mayor's yacht",
      last_useful: march(25),
      notes: "Ask the harbor master",
    }

    jet = Idea {
      subject: "The bishop's jet",
      last_useful: (march(1).plus_days(-10) else never),
      notes: "Ask the pilot",
    }

    _ = worlds.secretly_either(
      owner: ann,
      outsiders: outsiders,
      () => {
        returned.sell_late(yes_from(ids.mara, 1))
        sold.end(Ending { ..ended(:sold, 1), note: "For 900 dollars" })
        out.give_until(march(1))
        out.end(Ending { ..ended(:refused, 1), note: "Too long" })
        out.correct(0, from_to(1, 1, "Too local"))
        out.limit_story(4)
        for editor_id in [ids.noor, ids.otto] { out.limit_editor(editor_id, 5) }
        out.pitch(march(1), deadline: march(6))
        out.give_until(march(25))
        ann.send(Server.ladders.remove(out.id, ids.pia))
        ann.post_call(Server.stories.update(out.id, Edit.of(bees(), yacht)))
      },
      () => {
        sold.end(Ending { ..ended(:sold, 1), note: "Paid by the word" })
        out.end(Ending { ..ended(:refused, 1), note: "Their lawyers object" })
        out.pitch(march(1))
        ann.send(Server.ladders.move(out.id, ids.pia, ids.otto))
        ann.post_call(Server.stories.update(out.id, Edit.of(bees(), jet)))
      },
    )

    // This guess is right in the first world.
    refused = sent(ids.mara, 1, Ending { ..ended(:refused, 1), note: "Too local" })
    open = Pitch {
      ..sent(ids.noor, 1, at: noor.outlet),
      own_limit: 5,
      sent_deadline: march(6),
      new_deadlines: [march(25)],
    }

    var ladder = Ladder {
      pitches: [Pitch { ..refused, new_deadlines: [march(1)] }, open],
      waiting: [ids.otto],
      story_limit: 4,
    }

    ladder.set_own_limit(ids.otto, 5)
    revisions = Revisions { counts: [4, 2, 0] }
    for outsider in outsiders {
      try_guess(outsider, ids, OwnStory { id: out.id, idea: yacht, ladder, revisions })
    }
  })
}

test "nobody else can tell that a writer has listed a story" with scenarios {
  set_time_limit(5m)
  two_worlds.run(play, worlds => {
    (ids, ann, admin) = (fill_book(), joined("ann"), signed_in("admin"))
    added = worlds.secretly(
      owner: ann,
      outsiders: [admin],
      () => ann.post_call(Server.stories.add(bees())),
    )
    try_guess(admin, ids, OwnStory { id: added.text_at(""), idea: bees(), ladder: Ladder {} })
  })
}

// Sends the calls whose arguments two_worlds can't make up.
fn try_guess(outsider: TestClient, ids: EditorIds, guess: OwnStory) {
  seen = Seen.of(Position(guess.id, guess.ladder))
  _ = outsider.post_call(Server.stories.update(guess.id, Edit.of(guess.idea, guess.idea)))
  _ = outsider.post_call(Server.stories.delete(Seen.of(guess)))
  _ = outsider.post_call(
    Server.ladders.set_story_limit(guess.id, limit_change(guess.ladder.story_limit, 9))
  )
  _ = outsider.post_call(
    Server.ladders.set_own_limit(
      guess.id,
      ids.otto,
      limit_change(guess.ladder.own_limits.get(ids.otto), 9),
    )
  )
  _ = outsider.post_call(Server.ladders.log_pitch(seen, ids.otto, march(1), none))
  _ = outsider.post_call(Server.ladders.log_deadline(seen, march(9)))
  _ = outsider.post_call(Server.ladders.log_ending(seen, ended(:sold, 1)))
  _ = outsider.post_call(Server.ladders.log_late_yes(seen, yes_from(ids.mara, 1)))
  _ = outsider.post_call(Server.ladders.undo(seen))
  _ = outsider.post_call(
    Server.ladders.correct(Seen.of(guess.rung_at(0)), from_to(1, 1, "A guess"))
  )
  _ = outsider.post_call(Server.editors.update(ids.mara, Edit.of(mara, mara)))
}

test "a story's words reach no log and no mail, even when a call is refused" with scenarios {
  play(() => {
    (ids, since) = (fill_book(), checkpoint())
    idea = Idea { ..bees(), notes: "Ask the beekeeper" }
    mine = TestStory(joined("ann"), [ids.mara], idea)
    refusal = Ending { ..ended(:refused, 1), note: "Too local" }
    expect mine.end(refusal) fails
    mine.pitch(march(1))
    mine.end(refusal)
    sale = LateYes { ..yes_from(ids.mara, 1), note: "For 900 dollars" }
    mine.sell_late(sale)
    corrected = from_to(1, 1, "Ran one last week")
    expect mine.correct(0, Details { ..corrected, day: march(9) }) fails
    mine.correct(0, corrected)
    expect mine.writer.send(Server.stories.update(mine.id, Edit.of(bees(), Idea {
      ..idea,
      notes: "Ask Jo",
    }))) fails

    wait(10s)

    expect since.places_reached(mine.id) == [:log]
    for words in [idea.subject, idea.notes, refusal.note, sale.note, corrected.note] {
      expect since.places_reached(words).is_empty()
    }
  })
}

// List what a lower role may use after `except`, so that a route that's added later is refused too.
const only_for_admins = """
  /_calls/people/* except /_calls/people/list /_calls/people/invite /_calls/people/withdraw
  /_calls/people/set_disabled
  """

// This is called for each of two users, on one server. If the test can't make an export work, it
// prints a line to add here, and a release waits for that.
fn set_up_users(name: Str) -> Customer {
  (user, signed_out, admin) = (joined(name), joined("old-{name}"), signed_in("admin"))
  expect signed_out.post("/_calls/sign_out", "").status() == 204
  ((clerk, _), (leaver, leaver_id)) =
    (invited("clerk-{name}", :coordinator), invited("left-{name}", :coordinator))
  use_a_ladder(user, admin, name)
  Customer {
    people: [user],
    staff: [copy admin, copy clerk],  // They may see every user's data.
    staff_only: ["/_calls/people/*", "/_calls/editors/add", "/_calls/editors/update"],
    refused: [(signed_out, "/_calls/account/my_name"), (clerk, only_for_admins)],
    leavers: [(leaver, admin.new_call(Server.people.set_disabled(leaver_id, true)))],
  }
}

// Sends the calls whose arguments the test can't make up.
fn use_a_ladder(writer: TestClient, admin: TestClient, name: Str) {
  number = admin.send(Server.editors.list()).size
  editor_id = admin.send(Server.editors.add(Editor { ..mara, name: "Editor {number}" }))
  theirs = TestStory(writer, [editor_id], Idea { ..bees(), subject: "The bees of {name}" })
  theirs.limit_story(4)
  theirs.limit_editor(editor_id, 5)
  theirs.pitch(march(1))
  theirs.give_until(march(9))
  writer.send(Server.ladders.undo(theirs.seen()))
  for outcome in Outcome.all {
    theirs.end(ended(outcome, 1))
    writer.send(Server.ladders.undo(theirs.seen()))
  }

  theirs.end(ended(:withdrawn, 1))
  theirs.sell_late(yes_from(editor_id, 1))
  theirs.correct(0, from_to(1, 1, "A note by {name}"))
  theirs.correct(1, Details { day: march(1), note: "A fee for {name}" })
  for _ in 0..2 { writer.send(Server.ladders.undo(theirs.seen())) }
}

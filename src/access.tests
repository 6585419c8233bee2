import calls { Edit }
import server/access_test { Customer }
import server/scenarios { TestClient, anonymous }
import server/two_worlds
import ../share/editor { Editor }
import ../share/pitch { Outcome, ended, march }
import ../share/story { Idea }
import ./account { joined, signed_in }
import ./editors { fill_book, mara }
import ./ladders { TestStory }
import ./main { play }
import ./people { invited }
import ./stories { bees }

// This fails if a user can see or change what's another's, or use what's only for staff. It finds
// each export by itself. What the app means to share is listed here.
test "each route keeps users apart" with scenarios {
  set_time_limit(5m)
  access_test.run(play, set_up_users, [
    :shared("/_calls/reset/*"),
    :shared("/_calls/editors/list"),
    :shared("/_calls/editors/activity"),
    :shared_input("POST /_calls/ladders/add", "editor_id"),  // Every writer picks from one book.
  ])
}

// The test above lets a `:shared` route send anything. This one plays a scene twice, changing only
// a secret, and fails if any route then sends an outsider something different.
test "only staff can tell what a member's email address is" with scenarios {
  set_time_limit(5m)
  two_worlds.run(play, worlds => {
    (admin, (bo, _)) = (signed_in("admin"), invited("bo"))
    _ = worlds.secretly_either(
      owner: admin,
      outsiders: [bo, anonymous()],
      () => admin.post_call(Server.people.invite("Ann", "ann@example.com", :writer)),
      () => admin.post_call(Server.people.invite("Ann", "amy@example.com", :writer)),
    )
    _ = bo.post_call(Server.editors.update("mara", Edit.of(mara, mara)))
  })
}

test "nothing that others read or do tells them a story's subject or notes" with scenarios {
  set_time_limit(5m)
  two_worlds.run(play, worlds => {
    (ids, ann) = (fill_book(), joined("ann"))
    outsiders = [joined("bo"), invited("cora", :coordinator).0, signed_in("admin"), anonymous()]
    anns = TestStory(ann, [ids.mara, ids.noor])
    anns.pitch(march(1))
    yacht = Idea { ..bees(), subject: "The mayor's yacht", notes: "Ask the harbor master" }
    jet = Idea { ..bees(), subject: "The bishop's jet", notes: "Ask the pilot" }
    _ = worlds.secretly_either(
      owner: ann,
      outsiders: outsiders,
      () => ann.post_call(Server.stories.update(anns.id, Edit.of(bees(), yacht))),
      () => ann.post_call(Server.stories.update(anns.id, Edit.of(bees(), jet))),
    )

    // The test makes up every other call by itself.
    for outsider in outsiders {
      _ = outsider.post_call(Server.editors.update(ids.mara, Edit.of(mara, mara)))
      _ = outsider.post_call(Server.ladders.log_pitch(anns.seen(), march(1)))
      _ = outsider.post_call(Server.ladders.log_ending(anns.seen(), ended(:sold, 1)))
      _ = outsider.post_call(Server.ladders.undo(anns.seen()))
    }
  })
}

// List what a lower role may use after `except`, so that a route that's added later is refused too.
const only_for_admins = """
  /_calls/people/* except /_calls/people/list /_calls/people/invite /_calls/people/withdraw
  /_calls/people/set_disabled
  """

// This is called for each of two users, on one server. If the test can't make an export work, it
// prints a line to add here, and a release waits for that.
fn set_up_users(name: Str) -> Customer {
  (user, signed_out, admin) = (joined(name), joined("old-{name}"), signed_in("admin"))
  expect signed_out.post("/_calls/sign_out", "").status() == 204
  ((clerk, _), (leaver, leaver_id)) =
    (invited("clerk-{name}", :coordinator), invited("left-{name}", :coordinator))
  use_a_ladder(user, admin, name)
  Customer {
    people: [user],
    staff: [copy admin, copy clerk],  // They may see every user's data.
    staff_only: ["/_calls/people/*", "/_calls/editors/add", "/_calls/editors/update"],
    refused: [(signed_out, "/_calls/account/my_name"), (clerk, only_for_admins)],
    leavers: [(leaver, admin.new_call(Server.people.set_disabled(leaver_id, true)))],
  }
}

// Sends the calls whose arguments the test can't make up.
fn use_a_ladder(writer: TestClient, admin: TestClient, name: Str) {
  number = admin.send(Server.editors.list()).size
  editor_id = admin.send(Server.editors.add(Editor { ..mara, name: "Editor {number}" }))
  theirs = TestStory(writer, [editor_id], Idea { ..bees(), subject: "The bees of {name}" })
  theirs.pitch(march(1))
  for outcome in Outcome.all {
    theirs.end(ended(outcome, 1))
    writer.send(Server.ladders.undo(theirs.seen()))
  }
}

// Three of a writer's devices show the same screen, and all call at once. Each generated input is
// run with the tasks in another order.
import calls { Seen }
import tasks
import server/scenarios { TestClient }
import /share/correction { Details }
import /share/ladder { Ladder }
import /share/pitch { Day, Outcome }
import /share/samples { ended, march, noor, yes_from }
import /share/story { OwnStory, Position }
import /src/account { signed_in }
import /src/helpers/book { EditorIds, fill_book }
import /src/helpers/test_story { TestStory, limit_change }
import /src/ladders
import /src/main { play }
import /src/stories

with scenarios

type Step =
  | pitch
  | end(Outcome)
  | late_yes
  | deadline(is_later: Bool)
  | undo
  | correct_mara(is_earlier: Bool)
  | move_otto_up
  | remove_noor
  | limit_noor
  | limit_story

fn deadline(is_later: Bool) -> Day {
  march(if is_later { 12 } else { 5 })
}

fn in_february(is_earlier: Bool) -> Day {
  march(1).plus_days(if is_earlier { -2 } else { -1 }) else never
}

// Returns the reply's status.
fn post(writer: TestClient, step: Step, shown: OwnStory, ids: EditorIds) -> Int {
  (id, seen, to_four) = (shown.id, Seen.of(Position(shown.id, shown.ladder)), limit_change(none, 4))
  reply = match step {
    :pitch => writer.post_call(Server.ladders.log_pitch(seen, ids.noor, march(1), none))
    :end(outcome) => writer.post_call(Server.ladders.log_ending(seen, ended(outcome, 1)))
    :late_yes => writer.post_call(Server.ladders.log_late_yes(seen, yes_from(ids.mara, 1)))
    :deadline(is_later) => writer.post_call(Server.ladders.log_deadline(seen, deadline(is_later)))
    :undo => writer.post_call(Server.ladders.undo(seen))
    :correct_mara(is_earlier) => {
      details = Details {
        sent_on: in_february(is_earlier),
        day: shown.ladder.pitches[0].ending?.day,
      }

      writer.post_call(Server.ladders.correct(Seen.of(shown.rung_at(0)), details))
    }
    :move_otto_up => writer.post_call(Server.ladders.move(id, ids.otto, ids.noor))
    :remove_noor => writer.post_call(Server.ladders.remove(id, ids.noor))
    :limit_noor => writer.post_call(Server.ladders.set_own_limit(id, ids.noor, to_four))
    :limit_story => writer.post_call(Server.ladders.set_story_limit(id, to_four))
  }

  reply.status()
}

// What a step does when it has the ladder to itself. Returns whether it's accepted.
fn take_alone(edit ladder: Ladder, step: Step, shown: Ladder, ids: EditorIds) -> Bool {
  match step {
    :move_otto_up => ladder.move(ids.otto, ids.noor)
    :remove_noor => ladder.remove(ids.noor)
    :limit_noor if ladder.own_limits.has(ids.noor) => return false
    :limit_noor => ladder.set_own_limit(ids.noor, 4) catch _ { return false }
    :limit_story if ladder.story_limit is not none => return false
    :limit_story => ladder.story_limit = 4
    :correct_mara(_) if ladder.pitches.first() != shown.pitches.first() => return false
    :correct_mara(is_earlier) => ladder.pitches[0].sent_on = in_february(is_earlier)
    _ if ladder.pitches != shown.pitches or ladder.late_yes != shown.late_yes => return false
    :pitch if ladder.waiting.first() != shown.waiting.first() => return false
    :pitch => ladder.send(shown.waiting[0], noor.outlet, march(1)) catch _ { return false }
    :end(outcome) => ladder.end_pitch(ended(outcome, 1)) catch _ { return false }
    :late_yes => ladder.sell_late(yes_from(ids.mara, 1)) catch _ { return false }
    :deadline(is_later) => ladder.give_until(deadline(is_later)) catch _ { return false }
    :undo => ladder.undo() catch _ { return false }
  }

  true
}

const orders = [[0, 1, 2], [0, 2, 1], [1, 0, 2], [1, 2, 0], [2, 0, 1], [2, 1, 0]]

test "calls at the same time take effect one after another" (is_out: Bool, steps: [Step; 3]) {
  play(() => {
    ids = fill_book()
    mine = TestStory(signed_in("admin"), [ids.mara, ids.noor, ids.otto])
    mine.pitch(march(1))
    if not is_out { mine.end(ended(:refused, 1)) }
    shown = mine.writer.send(Server.stories.one(mine.id))

    statuses = tasks.map(steps, step => post(mine.writer, step, shown, ids))

    // Some order has to explain every reply, and what's saved at the end.
    saved = mine.ladder()
    expect orders.any(order => {
      var alone = copy shown.ladder
      for i in order {
        is_accepted = take_alone(edit alone, steps[i], shown.ladder, ids)
        if statuses[i] != (if is_accepted { 200 } else { 400 }) { return false }
      }

      alone == saved
    })
  })
}

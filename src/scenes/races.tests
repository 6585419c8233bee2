// Three of a writer's devices show the same screen, and all call at once. Each generated input is
// run with the tasks in another order.
import calls { ExportCall, Seen }
import tasks
import server/scenarios
import ../../share/editor { Book }
import ../../share/ladder { Ladder }
import ../../share/pitch { Outcome, ended, march, yes_from }
import ../../share/story { Position }
import ../account { signed_in }
import ../editors { EditorIds, fill_book, noor }
import ../ladders { TestStory }
import ../main { play }

with scenarios

type Step = pitch | end(Outcome) | late_yes | undo | move_otto_up | remove_noor

fn call_for(step: Step, seen: Seen<Position>, ids: EditorIds) -> ExportCall<()> {
  match step {
    :pitch => Server.ladders.log_pitch(seen, ids.noor, march(1), none)
    :end(outcome) => Server.ladders.log_ending(seen, ended(outcome, 1))
    :late_yes => Server.ladders.log_late_yes(seen, yes_from(ids.mara, 1))
    :undo => Server.ladders.undo(seen)
    :move_otto_up => Server.ladders.move(seen.value.story_id, ids.otto, ids.noor)
    :remove_noor => Server.ladders.remove(seen.value.story_id, ids.noor)
  }
}

// What a step does when it has the ladder to itself. Returns whether it's accepted.
fn take_alone(edit ladder: Ladder, step: Step, shown: Ladder, ids: EditorIds) -> Bool {
  match step {
    :move_otto_up => ladder.move(ids.otto, ids.noor)
    :remove_noor => ladder.remove(ids.noor)
    _ if ladder.pitches != shown.pitches or ladder.late_yes != shown.late_yes => return false
    :pitch if ladder.waiting.first() != shown.waiting.first() => return false
    :pitch => ladder.send(shown.waiting[0], noor.outlet, march(1)) catch _ { return false }
    :end(outcome) => ladder.end_pitch(ended(outcome, 1)) catch _ { return false }
    :late_yes => ladder.sell_late(yes_from(ids.mara, 1)) catch _ { return false }
    :undo => ladder.undo() catch _ { return false }
  }

  true
}

const orders = [[0, 1, 2], [0, 2, 1], [1, 0, 2], [1, 2, 0], [2, 0, 1], [2, 1, 0]]

test "calls at the same time take effect one after another" (is_out: Bool, steps: [Step; 3]) {
  play(() => {
    ids = fill_book()
    mine = TestStory(signed_in("admin"), [ids.mara, ids.noor, ids.otto])
    mine.pitch(march(1))
    if not is_out { mine.end(ended(:refused, 1)) }
    (shown, seen) = (mine.ladder(), mine.seen())

    statuses = tasks.map(steps, step => mine.writer.post_call(call_for(step, seen, ids)).status())

    // Some order has to explain every reply, and what's saved at the end.
    saved = mine.ladder()
    expect orders.any(order => {
      var alone = copy shown
      for i in order {
        is_accepted = take_alone(edit alone, steps[i], shown, ids)
        if statuses[i] != (if is_accepted { 200 } else { 400 }) { return false }
      }

      alone == saved
    })
  })
}

// Gives the admin in the DATA folder all that the limits allow, for test/full_desk.mjs. Through the
// server, that would take over a million calls. Add an editor and stop the server first.
import time
import server/private_rows { Private }
import server/rules
import server/saved_state
import ../share/correction { Revisions }
import ../share/ladder { Ladder, max_rungs }
import ../share/pitch { Day, Ending, max_new_deadlines }
import ../share/story { Idea }
import ../src/calendar
import ../src/state { Story, database, max_stories }

fn main() {
  var store = database.open(state.store_options)
  operator = store.operator()
  with saved_state.Store = edit store {
    admin_id = copy database.members().list().items[0].id
    editor_id = copy database.state().editors.all().keys()[0]
    for number in 0..max_stories {
      story = full_story(number, editor_id, time.date(Clock.now()))
      database.change(rules.no_caller(), (db, tx) => {
        tx.act_for(operator, admin_id)
        if not is_allowed(story.ladder, tx.now)
            or db.stories.count_by(it => it.writer, admin_id) >= max_stories {
          panic("State.rules wouldn't allow this story")
        }

        db.stories.insert(tx.new_id(), Private(admin_id, story))
      })
    }

    database.close()
  }
}

fn is_allowed(ladder: Ladder, now: Moment) -> Bool {
  latest = calendar.latest_today(now)
  ladder.rung_count() <= max_rungs
    and not ladder.holder_is_waiting()
    and (ladder.last_logged() else latest) <= latest
}

// It's still in play, and every pitch was today, so the list has to draw them all.
fn full_story(number: Int, editor_id: Text, today: Day) -> Story {
  var ladder = Ladder { story_limit: 365 }
  for rung in 0..max_rungs {
    // No two pitches share a publication, and a control character takes the most room in JSON.
    outlet = "{number} {rung}".pad_end(80, '\u{1}')
    ladder.add(editor_id)
    ladder.set_own_limit(editor_id, 365)
    ladder.send(editor_id, outlet, today, deadline: today)
    for later in 1..=max_new_deadlines { ladder.give_until(today.plus_days(later) else never) }

    // allow(slow-guard): this only runs for a test.
    ladder.end_pitch(Ending { outcome: :refused, day: today, note: "🐝".repeat(500) })
  }

  last_useful = today.plus_days(30) else never
  idea = Idea { subject: "🐝".repeat(160), last_useful, notes: "🐝".repeat(5_000) }
  Story { idea, ladder, revisions: Revisions {}.after(Ladder {}, ladder) }
}

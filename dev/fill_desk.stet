// Gives the admin in the DATA folder a full desk, for test/full_desk.mjs. Through the server, that
// would take far too many calls. The book has to have an editor, and the server has to be stopped.
import time
import server/private_rows { Private }
import server/rules
import server/saved_state
import ../share/ladder { Ladder, max_rungs }
import ../share/pitch { Day, Ending }
import ../share/story { Idea }
import ../src/state { Story, database, max_stories }

fn main() {
  var store = database.open(state.store_options)
  operator = store.operator()
  with saved_state.Store = edit store {
    admin_id = copy database.members().list().items[0].id
    editor_id = copy database.state().editors.all().keys()[0]
    for _ in 0..max_stories {
      story = full_story(editor_id, time.date(Clock.now()))
      database.change(rules.no_caller(), (db, tx) => {
        tx.act_for(operator, admin_id)
        db.stories.insert(tx.new_id(), Private(admin_id, story))
      })
    }

    database.close()
  }
}

// It's still in play, and every pitch was today, so the list has to draw them all.
fn full_story(editor_id: Text, today: Day) -> Story {
  var ladder = Ladder {}
  for _ in 0..max_rungs {
    ladder.send(editor_id, "The Ledger", today)
    ladder.end_pitch(Ending { outcome: :refused, day: today, note: "🐝".repeat(500) })
  }

  last_useful = today.plus_days(30) else never
  idea = Idea { subject: "🐝".repeat(160), last_useful, notes: "🐝".repeat(5_000) }
  Story { idea, ladder }
}

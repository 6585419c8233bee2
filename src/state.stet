// What the server saves, and the rules that it follows. Rows are held in memory, and each change is
// synced to a log on disk before the reply is sent.
import time
import server/members
import server/private_rows { Private }
import server/saved_state
import server/store
import ../share/correction { Revisions }
import ../share/editor { Editor }
import ../share/ladder { Ladder, max_rungs }
import ../share/naming
import ../share/story { Idea }
import ./calendar
import ./roles { Role }

// A form shows the message that follows each `where`.
pub type UserName = Text where naming.can_be_saved(it, 100), "Enter a name of up to 100 characters."

// How many one writer may keep, which bounds what an account can take of the server's memory.
pub const max_stories = 2_000

pub data Story { idea: Idea, ladder: Ladder = Ladder {}, revisions: Revisions = Revisions {} }

// An index isn't private, so these hold only what the collective may know of a story.
pub data StoryIndexes {
  writer: store.Index<Text>,
  holder: store.Index<Text>,  // The editor who is considering it.

  // Which editor, when, and after how many days. The pitch's position keeps equal answers apart.
  answers: store.Index<(Text, time.Date, Int, Int)>,
}

pub StoryIndexes is store.Indexes<Text, Private<Story>> {
  fn add_keys(edit self, _id: Text, stored: Private<Story>) {
    claim every id: Text {
      @writer.has(id) == (id == stored.owner or (old @writer).has(id))
    }

    @writer.add(stored.owner)
    ladder = stored.read_for_index(@answers).ladder
    answered_late = ladder.answered_late()
    for position, pitch in ladder.pitches {
      if pitch.ending is none { @holder.add(pitch.editor_id) }

      // A pitch has one answer at most, so a late yes adds nothing to a refusal.
      answered_on = match (pitch.ending, ladder.late_yes) {
        (some(ending), _) if ending.outcome != :withdrawn => ending.day
        (_, some(sale)) if position == answered_late => sale.day
        else => continue
      }

      days_taken = time.days_between(pitch.sent_on, answered_on)
      @answers.add((pitch.editor_id, answered_on, days_taken, position))
    }
  }
}

pub type State {
  // By user id.
  pub names: store.Table<Text, UserName> = store.Table(),
  pub editors: store.Table<Text, Editor> = store.Table(),  // by id
  pub stories: store.Table<Text, Private<Story>, store.InMemory, StoryIndexes> = store.Table(),

  // The id of whoever last invited each member, by the member's id. Early releases didn't save it.
  pub inviters: store.Table<Text, Text> = store.Table(),
}

pub State is store.Tables

pub const database = saved_state.Database<State>.new()

// Users sign in with an email address that they've shown is theirs. Their session is in a cookie.
pub const store_options: saved_state.Options = saved_state.Options {
  members: members.Options {
    token_transport: :cookie,
    names: :confirmed_emails,
    // So that an admin who leaves can be removed by another. Any admin can then demote or disable
    // the rest.
    top_role: Role.admin.rank(),
  },
}

pub State is saved_state.Stored {
  keeps_members = true
  keeps_jobs = true
  staff_role = Role.coordinator.rank()  // The lowest rank for an export that takes `Staff`.

  // This runs after every change. If a rule is broken, nothing is saved. Each `proved require` has
  // `stet prove` show that no mutation can break that rule.
  fn rules(before: State, after: State, edit tx: saved_state.Tx) {
    State { names, editors, stories, inviters: _ } = after
    is_coordinator = tx.role >= Role.coordinator.rank()

    only_own_name = names.all_changes(before.names, (member_id, _, _) => member_id == tx.user_id)
    kept_names = tx.keeps_rule(
      "only a coordinator can set someone else's name",
      only_own_name or is_coordinator,
    )
    proved require kept_names

    book_is_unchanged = editors.all_changes(before.editors, (_, _, _) => false)
    kept_book =
      tx.keeps_rule("only a coordinator changes the book", is_coordinator or book_is_unchanged)
    proved require kept_book

    editors_stay = editors.all_changes(before.editors, (_, _, entry) => entry is not none)
    kept_editors = tx.keeps_rule("an editor is never removed", editors_stay)
    proved require kept_editors

    origins_stay = editors.all_changes(before.editors, (_, was, now) => {
      was is none or now?.original_outlet() == was?.original_outlet()
    })

    kept_origins = tx.keeps_rule("no edit to the book moves an old pitch", origins_stay)
    proved require kept_origins

    only_own_stories = stories.all_old_rows(before.stories, row => row.owner == tx.user_id)
      and stories.all_new_values(before.stories, row => row.owner, id => id == tx.user_id)
    kept_stories =
      tx.keeps_rule("only its writer adds, changes or deletes a story", only_own_stories)
    proved require kept_stories

    stories_fit = stories.all_new_values(
      before.stories,
      row => row.owner,
      id => stories.count_by(it => it.writer, id) <= max_stories,
    )
    kept_count = tx.keeps_rule("no writer's stories grow past their limit", stories_fit)
    proved require kept_count

    ladders_fit = stories.all_changes(before.stories, (_, was, now) => {
      reader = private_rows.read_as((now else return true).owner)
      rungs_before = was?.read(reader)?.ladder.rung_count() else 0
      (now?.read(reader)?.ladder.rung_count() else 0) <= max(max_rungs, rungs_before)
    })

    kept_ladders = tx.keeps_rule("no ladder grows past its limit", ladders_fit)
    proved require kept_ladders

    holders_dont_wait = stories.all_new_values(
      before.stories,
      row => row.read(private_rows.read_as(row.owner))?.ladder.holder_is_waiting(),
      is_waiting => is_waiting != true,
    )
    kept_holders = tx.keeps_rule("no editor waits for a story that they have", holders_dont_wait)
    proved require kept_holders

    // If the clock has been put back, a log may be ahead of it already, and can still be undone.
    nothing_is_postdated = stories.all_changes(before.stories, (_, was, now) => {
      reader = private_rows.read_as((now else return true).owner)
      latest = now?.read(reader)?.ladder.last_logged() else return true
      latest <= calendar.latest_today(tx.now)
        or (was?.read(reader)?.ladder.last_logged() is some(latest_before)
          and latest <= latest_before)
    })

    kept_dates = tx.keeps_rule("nothing is logged for a day that hasn't come", nothing_is_postdated)
    proved require kept_dates
  }
}

// The mutations that change a story's ladder. They're in ladders/, as parts of this module, so each
// one's address is under /_calls/ladders/. This file has what they all share.
import calls { CallError, Edit, Seen }
import time
import zone
import server/backend { Tx, User }
import server/private_rows { Private }
import ../share/correction { Clash, Details }
import ../share/editor { Editor }
import ../share/ladder { Ladder, Obstacle, max_rungs }
import ../share/pitch { Day, Ending, LateYes, Limit, Pitch, max_new_deadlines }
import ../share/story { OpenedRung, Position }
import ./access
import ./access { saved_story }
import ./calendar
import ./state { State, Story }

part ladders/ranking, ladders/limits, ladders/logging, ladders/correcting, ladders/refusals

spec fn saved_ladder(db: State, user: User, id: Str) -> Ladder? {
  saved_story(db, user, id)?.ladder
}

// ## What every mutation here claims

// Whether a change left every other story alone, and this one's idea too. Its revisions have to go
// up for just the rungs that changed, so that a form which was open on one of those is refused.
spec fn only_ladder_differs(before: State, after: State, user: User, id: Str) -> Bool {
  (was, now) = (saved_story(before, user, id), saved_story(after, user, id))
  after.stories.differs_only_at(before.stories, id)
    and now?.idea == was?.idea
    and (if (was, now) is (some(first), some(then)) {
      then.revisions.counts_changes(first.revisions, first.ladder, then.ladder)
    } else {
      true
    })
}

// All that the proof of State.rules needs to know of a change. `today` is none for a mutation
// that dates nothing.
spec fn keeps_the_rules(
  before: State,
  after: State,
  user: User,
  id: Str,
  today: time.Date?,
) -> Bool {
  saved_ladder(before, user, id) is some(was)
    and saved_ladder(after, user, id) is some(now)
    and may_replace(now, was, today)
}

// The rules let an old ladder stay as it was, even if it breaks one of them.
spec fn may_replace(now: Ladder, was: Ladder, today: time.Date?) -> Bool {
  now.rung_count() <= max(max_rungs, was.rung_count())
    and (was.holder_is_waiting() or not now.holder_is_waiting())
    and (if now.last_logged() is some(day) {
      (was.last_logged() is some(before) and day <= before)
        or (today is some(latest) and day <= latest)
    })
}

// ## Saving

fn save_ladder(edit db: State, user: User, id: Str, take ladder: Ladder) {
  claim succeeds == (old saved_story(db, user, id) is not none)
  claim if succeeds { identical(saved_ladder(db, user, id), some(ladder)) }
  claim if old saved_story(db, user, id) is some(was) {
    revisions = was.revisions.after(was.ladder, ladder)
    identical(db.stories.row(id), some(Private(user.id, Story { ..was, ladder, revisions })))
  }

  claim only_ladder_differs(old db, db, user, id)

  saved = access.own_story(db, user, id)
  revisions = saved.revisions.after(saved.ladder, ladder)
  db.stories.put(id, Private(user.id, Story { ..saved, ladder, revisions }))
}

// A writer's own story ideas.
import calls { Edit, Seen }
import server/backend { Tx, User }
import server/private_rows { Private }
import ../share/naming { check_not_blank }
import ../share/story { Idea, ListedStory, OwnStory, Subject }
import ./access
import ./calendar
import ./state { State, Story, max_stories }

export query mine(user: User, db: State) -> List<ListedStory> {
  claim succeeds and every listed in result {
    db.stories.row(listed.id)?.owner == user.id
      and access.saved_story(db, user, listed.id) is some(saved)
      and (listed.subject, listed.last_useful) == (saved.idea.subject, saved.idea.last_useful)
      and listed.ladder == saved.ladder.abridged()
  }

  claim succeeds and every id: Text {
    if db.stories.row(id)?.owner == user.id {
      any listed in result { listed.id == id }
    }
  }

  access.own_stories(db, user)
}

export query one(user: User, db: State, id: Text) -> OwnStory {
  claim succeeds == (db.stories.row(id)?.owner == user.id)
  claim if succeeds {
    result.id == id
      and access.saved_story(db, user, id)
        == Story { idea: result.idea, ladder: result.ladder, revisions: result.revisions }
  }

  Story { idea, ladder, revisions } = access.own_story(db, user, id)
  OwnStory { id, idea, ladder, revisions }
}

export mutation add(user: User, edit db: State, edit tx: Tx, idea: Idea) -> Text {
  spec has_room = old db.stories.rows_with(it => it.writer, user.id).size() < 2_000
  spec is_timely = idea.last_useful >= calendar.earliest_today(old tx.now)
  claim succeeds == (has_room and is_timely and not naming.is_blank(idea.subject))
  claim if succeeds {
    access.saved_story(db, user, result) == Story { idea }
      and db.stories.differs_only_at(old db.stories, result)
  }

  check_not_blank<Subject>(idea.subject, field: "subject")
  if idea.last_useful < calendar.earliest_today(tx.now) {
    fail calls.invalid("That date has already passed.", field: "last_useful")
  }

  if db.stories.count_by(it => it.writer, user.id) >= max_stories {
    fail calls.invalid(
      "You have room for {max_stories.with_commas()} stories. Delete an old one first."
    )
  }

  id = tx.new_id()
  db.stories.insert(id, Private(user.id, Story { idea }))
  id
}

// The date may be moved into the past, as when someone else has broken the story.
export mutation update(user: User, edit db: State, id: Text, change: Edit<Idea>) -> Idea {
  claim if old access.saved_story(db, user, id) is some(was) {
    if typed_over(was.idea, change) is some(typed)
        and (typed.subject == was.idea.subject or not naming.is_blank(typed.subject)) {
      succeeds and result == typed
    } else {
      fails
    }
  }

  claim if succeeds {
    old access.saved_story(db, user, id) is some(was)
      and access.saved_story(db, user, id) == Story { ..was, idea: result }
  }

  claim db.stories.differs_only_at(old db.stories, id)

  saved = access.own_story(db, user, id)
  idea = change.over(saved.idea)

  // An older release may have saved a blank subject, which can stay.
  if idea.subject != saved.idea.subject { check_not_blank<Subject>(idea.subject, field: "subject") }
  db.stories.put(id, Private(user.id, Story { ..saved, idea }))
  idea
}

// What the writer typed, unless their form began from some other idea than this.
spec fn typed_over(saved: Idea, change: Edit<Idea>) -> Idea? {
  some(change.over(saved) catch _ { return none })
}

export mutation delete(user: User, edit db: State, seen: Seen<OwnStory>) {
  claim succeeds
    == (old access.saved_story(db, user, seen.value.id) is some(was)
      and was.idea == seen.value.idea
      and was.ladder == seen.value.ladder)
  claim if succeeds { db.stories.row(seen.value.id) is none }
  claim db.stories.differs_only_at(old db.stories, seen.value.id)

  // A change that has been put back doesn't alter what the writer is deleting.
  seen.check_unchanged(OwnStory { ..one(user, db, seen.value.id), revisions: seen.value.revisions })
  db.stories.remove(seen.value.id)
}

// A writer's own story ideas.
import calls { Edit, Seen }
import server/backend { Tx, User }
import server/private_rows { Private }
import ../share/story { Idea, OwnStory }
import ./access
import ./calendar
import ./state { State, Story }

export query mine(user: User, db: State) -> List<OwnStory> { access.own_stories(db, user) }

export query one(user: User, db: State, id: Text) -> OwnStory {
  Story { idea, ladder } = access.own_story(db, user, id)
  OwnStory { id, idea, ladder }
}

export mutation add(user: User, edit db: State, edit tx: Tx, idea: Idea) -> Text {
  if idea.last_useful < calendar.earliest_today(tx.now) {
    fail calls.invalid("That date has already passed.", field: "last_useful")
  }

  id = tx.new_id()
  db.stories.insert(id, Private(user.id, Story { idea }))
  id
}

// The date may be moved into the past, as when someone else has broken the story.
export mutation update(user: User, edit db: State, id: Text, change: Edit<Idea>) -> Idea {
  saved = access.own_story(db, user, id)
  idea = change.over(saved.idea)
  db.stories.put(id, Private(user.id, Story { ..saved, idea }))
  idea
}

export mutation delete(user: User, edit db: State, seen: Seen<OwnStory>) {
  seen.check_unchanged(one(user, db, seen.value.id))
  db.stories.remove(seen.value.id)
}

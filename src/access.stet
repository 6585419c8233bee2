// The only way to read a story. A role makes no difference here: a story is its writer's alone.
import calls
import server/backend { User }
import server/private_rows { Private }
import ../share/story { ListedStory }
import ./state { State, Story }

// main.stet claims that no query or mutation can look inside a story except through this.
pub fn unlock(user: User, stored: Private<Story>) -> Story? {
  claim (result is not none) == (stored.owner == user.id)

  stored.read(private_rows.read_as(user.id))
}

// What a claim says in place of `own_story`.
pub spec fn saved_story(db: State, user: User, id: Str) -> Story? {
  unlock(user, try db.stories.row(id))
}

// Someone else's story gets the same answer as one that doesn't exist.
pub fn own_story(db: State, user: User, id: Str) -> Story {
  claim succeeds == (db.stories.row(id)?.owner == user.id)
  claim if succeeds { identical(some(result), saved_story(db, user, id)) }

  if db.stories.get(id) is some(stored) and unlock(user, stored) is some(found) { return found }
  fail calls.not_found("You have no such story. It may have been deleted.")
}

// This copies one whole story at a time, since a request has no room for them all.
pub fn own_stories(db: State, user: User) -> List<ListedStory> {
  db.stories.all_with_key(it => it.writer, user.id).keys().filter_map(id => {
    Story { idea, ladder, .. } = try unlock(user, try db.stories.get(id))
    some(ListedStory {
      id,
      subject: idea.subject,
      last_useful: idea.last_useful,
      ladder: ladder.abridged(),
    })
  })
}

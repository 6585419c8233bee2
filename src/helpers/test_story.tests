// Setting up a story by calling the server, with no page.
import calls { Edit, Seen }
import server/scenarios { TestClient }
import /share/correction { Details }
import /share/editor { book_of }
import /share/ladder { Ladder }
import /share/pitch { Day, Ending, LateYes, Limit }
import /share/samples { bees }
import /share/story { Idea, OpenedRung, Position }
import /src/account { joined }
import /src/editors
import /src/ladders { LimitSetting }
import /src/stories
import ./book { EditorIds }

// A writer and one of their stories.
pub data TestStory { writer: TestClient, id: Text }

pub fn TestStory.new(writer: TestClient, editor_ids: [Text], idea: Idea = bees()) -> TestStory {
  id = writer.send(Server.stories.add(idea))
  for editor_id in editor_ids { writer.send(Server.ladders.add(id, editor_id)) }
  TestStory { writer, id }
}

// Ann's story about bees, with every editor waiting.
pub fn all_four(ids: EditorIds) -> TestStory {
  TestStory(joined("ann"), [ids.mara, ids.noor, ids.otto, ids.pia])
}

pub fn TestStory.ladder(self) -> Ladder { copy @writer.send(Server.stories.one(@id)).ladder }

pub fn TestStory.seen(self) -> Seen<Position> { Seen.of(Position(@id, @ladder())) }

pub fn TestStory.pitch(self, day: Day, deadline: Day? = none) {
  book = book_of(@writer.send(Server.editors.list()))
  editor_id = @ladder().next_editor(book) else "nobody"
  @writer.send(Server.ladders.log_pitch(@seen(), editor_id, day, deadline))
}

pub fn TestStory.give_until(self, deadline: Day) {
  @writer.send(Server.ladders.log_deadline(@seen(), deadline))
}

pub fn TestStory.end(self, ending: Ending) {
  @writer.send(Server.ladders.log_ending(@seen(), ending))
}

pub fn TestStory.sell_late(self, sale: LateYes) {
  @writer.send(Server.ladders.log_late_yes(@seen(), sale))
}

pub fn TestStory.opened(self, place: Int) -> Seen<OpenedRung> {
  Seen.of(@writer.send(Server.stories.one(@id)).rung_at(place))
}

pub fn TestStory.correct(self, place: Int, details: Details) {
  @writer.send(Server.ladders.correct(@opened(place), details))
}

pub fn limit_change(was: Limit?, now: Limit?) -> Edit<LimitSetting> {
  Edit.of(LimitSetting { days: was }, LimitSetting { days: now })
}

pub fn TestStory.limit_story(self, days: Limit?) {
  _ = @writer.send(Server.ladders.set_story_limit(@id, limit_change(@ladder().story_limit, days)))
}

pub fn TestStory.limit_editor(self, editor_id: Text, days: Limit?) {
  change = limit_change(@ladder().own_limits.get(editor_id), days)
  _ = @writer.send(Server.ladders.set_own_limit(@id, editor_id, change))
}

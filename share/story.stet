// A story as its writer sees it.
import ./correction { Logged, Revisions }
import ./ladder { Ladder }
import ./naming
import ./pitch { Day, LateYes, Pitch }

pub type Subject = Text
  where naming.can_be_saved(it, 160), "Say what it's about, in up to 160 characters."

pub type Notes = Text where it.char_count() <= 5_000, "Keep the notes to 5,000 characters."

pub data Idea { subject: Subject, last_useful: Day, notes: Notes = "" }
pub data OwnStory { key id: Text, idea: Idea, ladder: Ladder, revisions: Revisions = Revisions {} }

// A story in its writer's list. Its ladder is abridged, since 2,000 whole stories are too much to
// send.
pub data ListedStory { key id: Text, subject: Subject, last_useful: Day, ladder: Ladder }

// How far a story's log has got. To add or undo an entry, the page sends back the one that it
// showed.
pub data Position { story_id: Text, pitch_count: Int, last_pitch: Pitch?, late_yes: LateYes? }

pub fn Position.new(story_id: Str, ladder: Ladder) -> Position {
  Position {
    story_id,
    pitch_count: ladder.pitches.size,
    last_pitch: ladder.pitches.last(),
    late_yes: ladder.late_yes,
  }
}

pub fn Position.last_rung(self) -> Logged? {
  if @late_yes is some(sale) { return :late_yes(sale) }
  :pitch(try @last_pitch)
}

// A rung as its form found it, which the page sends back with a correction.
pub data OpenedRung { story_id: Text, place: Int, logged: Logged?, revision: Int }

pub fn OpenedRung.new(
  story_id: Str,
  place: Int,
  ladder: Ladder,
  revisions: Revisions,
) -> OpenedRung {
  logged = correction.logged_at(ladder, place)
  OpenedRung { story_id, place, logged, revision: revisions.at(place) }
}

pub fn OwnStory.rung_at(self, place: Int) -> OpenedRung {
  OpenedRung(@id, place, @ladder, @revisions)
}

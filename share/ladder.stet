// A story's ladder: the editors who have had it, and then those who are waiting, in rank order.
import ./editor { Book }
import ./pitch { Day, Ending, History, Pitch }

pub const max_rungs = 50

// Editors' ids, with the first choice first.
pub type Ranking = List<Text> where has_no_repeats(it)

fn has_no_repeats(ids: [Text]) -> Bool {
  claim result == (every later in 0..ids.size {
    every earlier in 0..later { ids[earlier] != ids[later] }
  })

  for position, id in ids {
    if ids[..position].has(id) { return false }
  }

  true
}

pub data Ladder { pitches: History = [], waiting: Ranking = [] }

// Why a change to a ladder can't be made.
pub type Obstacle =
  | still_out
  | already_sold
  | not_out
  | before_last_ending(Day)
  | before_pitch(Day)
  | already_on_ladder
  | ladder_is_full
  | nothing_to_undo

// The pitch that's waiting for an answer.
pub fn Ladder.open_pitch(self) -> Pitch? {
  if @pitches.last() is some(last) and last.ending is none { last } else { none }
}

pub fn Ladder.is_sold(self) -> Bool { @pitches.last()?.ending?.outcome == :sold }

// Whether this editor has the story now, or is waiting for it.
pub fn Ladder.has(self, editor_id: Text) -> Bool {
  @waiting.has(editor_id) or @open_pitch()?.editor_id == editor_id
}

// The highest editor who is waiting and is taking pitches.
pub fn Ladder.next_editor(self, book: Book) -> Text? {
  @waiting.first_where(id => book.get(id)?.takes_pitches == true)
}

// ## Logging what happened

pub fn Ladder.send(edit self, editor_id: Text, day: Day) {
  claim succeeds == (every pitch in old @pitches { pitch.is_back_by(day) })
  claim if succeeds {
    @pitches == old @pitches + [Pitch { editor_id, sent_on: day }] and not @waiting.has(editor_id)
  }

  claim never panics

  if @pitches.last() is some(last) {
    ending = last.ending else fail Obstacle.still_out
    if ending.outcome is :sold { fail Obstacle.already_sold }
    if day < ending.day { fail Obstacle.before_last_ending(ending.day) }
  }

  @pitches.push(Pitch { editor_id, sent_on: day })
  @remove(editor_id)
}

pub fn Ladder.end_pitch(edit self, ending: Ending) {
  claim succeeds == (old @open_pitch() is some(pitch) and pitch.sent_on <= ending.day)
  claim if succeeds {
    @pitches.size == old @pitches.size and @pitches.last()?.ending == ending
  }

  claim never panics

  open = @open_pitch() else fail Obstacle.not_out
  if ending.day < open.sent_on { fail Obstacle.before_pitch(open.sent_on) }
  @pitches[@pitches.size - 1] = Pitch { ..open, ending }
}

// Takes back the last thing that was logged. An unsent pitch's editor is next again.
pub fn Ladder.undo(edit self) {
  claim never panics

  last = copy (@pitches.last() else fail Obstacle.nothing_to_undo)
  if last.ending is none {
    _ = @pitches.pop()
    @remove(last.editor_id)
    @waiting.insert(0, last.editor_id)
  } else {
    @pitches[@pitches.size - 1] = Pitch { ..last, ending: none }
  }
}

// ## Ranking those who are waiting

// An editor who has had the story can be added again, since one may come back with a late yes.
pub fn Ladder.add(edit self, editor_id: Text) {
  claim never panics

  if @is_sold() { fail Obstacle.already_sold }
  if @has(editor_id) { fail Obstacle.already_on_ladder }
  if @pitches.size + @waiting.size >= max_rungs { fail Obstacle.ladder_is_full }
  @waiting.push(editor_id)
}

pub fn Ladder.remove(edit self, editor_id: Text) {
  claim not @waiting.has(editor_id) and identical(@pitches, old @pitches)
  claim never panics

  if @waiting.find(editor_id) is some(position) { _ = @waiting.remove(position) }
}

// Puts an editor just above another, or last if that one isn't waiting.
pub fn Ladder.move(edit self, editor_id: Text, above: Text?) {
  claim never panics

  if not @waiting.has(editor_id) or above == editor_id { return }
  @remove(editor_id)
  position = @waiting.find_where(id => id == above) else @waiting.size
  @waiting.insert(position, editor_id)
}

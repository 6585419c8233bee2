// A story's ladder: the editors who have had it, and then those who are waiting, in rank order.
import ./editor { Book, Name }
import ./pitch { Day, Ending, History, Pitch }

pub const max_rungs = 50

// Editors' ids, with the first choice first.
pub type Ranking = List<Text> where has_no_repeats(it)

fn has_no_repeats(ids: [Text]) -> Bool {
  claim result == (every later in 0..ids.size {
    every earlier in 0..later { ids[earlier] != ids[later] }
  })

  for position, id in ids {
    if ids[..position].has(id) { return false }
  }

  true
}

pub data Ladder { pitches: History = [], waiting: Ranking = [] }

// Why a change to a ladder can't be made.
pub type Obstacle =
  | still_out
  | already_sold
  | not_out
  | before_last_ending(Day)
  | before_pitch(Day)
  | already_on_ladder
  | ladder_is_full
  | nothing_to_undo

// The pitch that's waiting for an answer.
pub fn Ladder.open_pitch(self) -> Pitch? {
  claim result == @pitches.first_where(pitch => pitch.ending is none)

  if @pitches.last() is some(last) and last.ending is none { last } else { none }
}

pub fn Ladder.is_sold(self) -> Bool {
  claim result == (any pitch in @pitches { pitch.ending?.outcome == :sold })

  @pitches.last()?.ending?.outcome == :sold
}

// The day of the last thing that was logged.
pub fn Ladder.last_logged(self) -> Day? {
  claim result == @pitches.map(pitch => pitch.ending?.day else pitch.sent_on).max()

  last = try @pitches.last()
  last.ending?.day else last.sent_on
}

// Whether this editor has the story now, or is waiting for it.
pub fn Ladder.has(self, editor_id: Text) -> Bool {
  @waiting.has(editor_id) or @open_pitch()?.editor_id == editor_id
}

// Whether the editor who has the story is also waiting for it, which would count their wait twice.
pub fn Ladder.holder_is_waiting(self) -> Bool {
  @open_pitch() is some(open) and @waiting.has(open.editor_id)
}

// The highest editor who is waiting and is taking pitches.
pub fn Ladder.next_editor(self, book: Book) -> Text? {
  claim (result is none) == (every id in @waiting { book.get(id)?.takes_pitches != true })
  claim every i, id in @waiting {
    is_highest = every higher in 0..i { book.get(@waiting[higher])?.takes_pitches != true }
    if is_highest and book.get(id)?.takes_pitches == true { result == id }
  }

  @waiting.first_where(id => book.get(id)?.takes_pitches == true)
}

// Whether this editor is next, or was skipped on the way there, and so may have been pitched before
// they were turned off.
pub fn Ladder.may_pitch(self, editor_id: Str, book: Book) -> Bool {
  @waiting.first_where(id => id == editor_id or book.get(id)?.takes_pitches == true) == editor_id
}

// Everyone else who is waiting, in their order.
pub spec fn Ladder.waiting_except(self, editor_id: Text) -> [Text] {
  @waiting.filter(id => id != editor_id)
}

pub fn Ladder.rung_count(self) -> Int { @pitches.size + @waiting.size }

// ## Logging what happened

pub fn Ladder.send(edit self, editor_id: Text, outlet: Name, day: Day) {
  claim succeeds == (every pitch in old @pitches { pitch.is_back_by(day) })
  claim if succeeds {
    @pitches == old @pitches + [Pitch { editor_id, sent_on: day, outlet }]
  }

  claim if succeeds {
    @waiting == (old self).waiting_except(editor_id) and not @waiting.has(editor_id)
  }

  claim if fails { self == old self }
  claim never panics

  if @pitches.last() is some(last) {
    ending = last.ending else fail Obstacle.still_out
    if ending.outcome is :sold { fail Obstacle.already_sold }
    if day < ending.day { fail Obstacle.before_last_ending(ending.day) }
  }

  @pitches.push(Pitch { editor_id, sent_on: day, outlet })
  @remove(editor_id)
}

pub fn Ladder.end_pitch(edit self, ending: Ending) {
  claim succeeds == (old @open_pitch() is some(pitch) and pitch.sent_on <= ending.day)
  claim if succeeds {
    @pitches.size == old @pitches.size and @pitches.last()?.ending == ending
  }

  // The editor, the day sent, the earlier pitches and the ranking all stay as they were.
  claim if succeeds and old @open_pitch() is some(pitch) {
    @pitches == old @pitches[..@pitches.size - 1] + [Pitch { ..pitch, ending }]
  }

  claim @waiting == old @waiting
  claim if fails { self == old self }
  claim never panics

  open = @open_pitch() else fail Obstacle.not_out
  if ending.day < open.sent_on { fail Obstacle.before_pitch(open.sent_on) }
  @pitches[@pitches.size - 1] = Pitch { ..open, ending }
}

// Takes back the last thing that was logged. An unsent pitch's editor is next again, and one who
// gets the story back stops waiting for it.
pub fn Ladder.undo(edit self) {
  claim fails == old @pitches.is_empty()
  claim if old @pitches.last() is some(undone) {
    earlier = old @pitches[..@pitches.size - 1]
    if undone.ending is none {
      @pitches == earlier
        and @waiting == [undone.editor_id] + (old self).waiting_except(undone.editor_id)
    } else {
      @pitches == earlier + [Pitch { ..undone, ending: none }]
        and @waiting == (old self).waiting_except(undone.editor_id)
    }
  }

  claim not @holder_is_waiting()
  claim if fails { self == old self }
  claim never panics

  last = copy (@pitches.last() else fail Obstacle.nothing_to_undo)
  @remove(last.editor_id)
  if last.ending is none {
    _ = @pitches.pop()
    @waiting.insert(0, last.editor_id)
  } else {
    @pitches[@pitches.size - 1] = Pitch { ..last, ending: none }
  }
}

// Nothing calls these two. They prove that a mistaken ending, or a mistaken pitch to the editor at
// the top, leaves no trace once it's undone.
pub fn undoing_an_ending_restores(ladder: Ladder, ending: Ending) -> Bool fails nothing {
  claim result

  if ladder.holder_is_waiting() { return true }  // The server saves no such ladder.
  var changed = copy ladder
  changed.end_pitch(ending) catch _ { return true }
  changed.undo() catch _ { return false }
  changed == ladder
}

pub fn undoing_a_pitch_restores(ladder: Ladder, outlet: Name, day: Day) -> Bool fails nothing {
  claim result

  first_choice = ladder.waiting.first() else return true
  var changed = copy ladder
  changed.send(first_choice, outlet, day) catch _ { return true }
  changed.undo() catch _ { return false }
  changed == ladder
}

// ## Ranking those who are waiting

// An editor who has had the story can be added again, since one may come back with a late yes.
pub fn Ladder.add(edit self, editor_id: Text) {
  spec is_listed = old (@waiting.has(editor_id) or @open_pitch()?.editor_id == editor_id)
  spec has_room = old (@pitches.size + @waiting.size < 50)
  claim succeeds == (has_room and not is_listed and not old @is_sold())
  claim if succeeds { @waiting == old @waiting + [editor_id] } else { @waiting == old @waiting }
  claim @pitches == old @pitches
  claim never panics

  if @is_sold() { fail Obstacle.already_sold }
  if @has(editor_id) { fail Obstacle.already_on_ladder }
  if @rung_count() >= max_rungs { fail Obstacle.ladder_is_full }
  @waiting.push(editor_id)
}

pub fn Ladder.remove(edit self, editor_id: Text) {
  claim not @waiting.has(editor_id) and identical(@pitches, old @pitches)
  claim @waiting == (old self).waiting_except(editor_id)
  claim never panics

  if @waiting.find(editor_id) is some(position) { _ = @waiting.remove(position) }
}

// Puts an editor just above another, or last if that one isn't waiting.
pub fn Ladder.move(edit self, editor_id: Text, above: Text?) {
  claim @pitches == old @pitches and @waiting.size == old @waiting.size
  claim @waiting_except(editor_id) == (old self).waiting_except(editor_id)
  claim if not old @waiting.has(editor_id) or above == editor_id {
    @waiting == old @waiting
  } else if above is some(lower) and old @waiting.has(lower) {
    any i in 1..@waiting.size { @waiting[i - 1] == editor_id and @waiting[i] == lower }
  } else {
    @waiting.last() == editor_id
  }

  claim never panics

  if not @waiting.has(editor_id) or above == editor_id { return }
  @remove(editor_id)
  position = @waiting.find_where(id => id == above) else @waiting.size
  @waiting.insert(position, editor_id)
}

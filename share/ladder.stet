// A story's ladder: the editors who have had it, and then those who are waiting, in rank order.
import ./editor { Book, Name, WaitDays }
import ./pitch { Day, Ending, History, LateYes, Limit, Pitch, max_new_deadlines }

pub const max_rungs = 50

// Editors' ids, with the first choice first.
pub type Ranking = List<Text> where has_no_repeats(it)

fn has_no_repeats(ids: [Text]) -> Bool {
  claim result == (every later in 0..ids.size {
    every earlier in 0..later { ids[earlier] != ids[later] }
  })

  for position, id in ids {
    if ids[..position].has(id) { return false }
  }

  true
}

pub data Ladder {
  pitches: History = [],
  waiting: Ranking = [],
  late_yes: LateYes? = none,
  story_limit: Limit? = none,
  own_limits: Map<Text, Limit> = Map(),  // by editor's id
} where late_yes?.can_follow(pitches) != false and own_limits.all((id, _) => waiting.has(id))

// Why a change to a ladder can't be made.
pub type Obstacle =
  | still_out
  | already_sold
  | not_out
  | never_pitched
  | before_last_ending(Day)
  | before_pitch(Day)
  | deadline_before_pitch(Day)
  | same_deadline
  | too_many_deadlines
  | already_on_ladder
  | not_waiting
  | ladder_is_full
  | nothing_to_undo

// The pitch that's waiting for an answer.
pub fn Ladder.open_pitch(self) -> Pitch? {
  claim result == @pitches.first_where(pitch => pitch.ending is none)

  if @pitches.last() is some(last) and last.ending is none { last } else { none }
}

pub fn Ladder.is_sold(self) -> Bool {
  claim result
    == (@late_yes is not none or any pitch in @pitches { pitch.ending?.outcome == :sold })

  @late_yes is not none or @pitches.last()?.ending?.outcome == :sold
}

// The position of the pitch that a late yes answers, which is that editor's last.
pub fn Ladder.answered_late(self) -> Int? {
  claim (result is none) == (@late_yes is none)
  claim if result is some(position) and @late_yes is some(sale) {
    @pitches.get(position)?.editor_id == sale.editor_id
      and every later in position + 1..@pitches.size { @pitches[later].editor_id != sale.editor_id }
  }

  sale = try @late_yes
  @pitches.find_last_where(pitch => pitch.editor_id == sale.editor_id)
}

// The day of the last thing that was logged.
pub fn Ladder.last_logged(self) -> Day? {
  spec of_pitches = @pitches.map(pitch => pitch.ending?.day else pitch.sent_on).max()
  claim if @late_yes is some(sale) {
    result == sale.day and of_pitches is some(earlier) and earlier <= sale.day
  } else {
    result == of_pitches
  }

  if @late_yes is some(sale) { return sale.day }
  last = try @pitches.last()
  last.ending?.day else last.sent_on
}

pub fn Ladder.was_pitched_to(self, editor_id: Str) -> Bool {
  @pitches.any(pitch => pitch.editor_id == editor_id)
}

// Whether this editor has the story now, or is waiting for it.
pub fn Ladder.has(self, editor_id: Text) -> Bool {
  @waiting.has(editor_id) or @open_pitch()?.editor_id == editor_id
}

// Whether the editor who has the story is also waiting for it, which would count their wait twice.
pub fn Ladder.holder_is_waiting(self) -> Bool {
  if @late_yes is some(sale) { return @waiting.has(sale.editor_id) }
  @open_pitch() is some(open) and @waiting.has(open.editor_id)
}

// The highest editor who is waiting and is taking pitches.
pub fn Ladder.next_editor(self, book: Book) -> Text? {
  claim (result is none) == (every id in @waiting { book.get(id)?.takes_pitches != true })
  claim every i, id in @waiting {
    is_highest = every higher in 0..i { book.get(@waiting[higher])?.takes_pitches != true }
    if is_highest and book.get(id)?.takes_pitches == true { result == id }
  }

  @waiting.first_where(id => book.get(id)?.takes_pitches == true)
}

// Whether this editor is next, or was skipped on the way there, and so may have been pitched before
// they were turned off.
pub fn Ladder.may_pitch(self, editor_id: Str, book: Book) -> Bool {
  @waiting.first_where(id => id == editor_id or book.get(id)?.takes_pitches == true) == editor_id
}

// Everyone else who is waiting, in their order.
pub spec fn Ladder.waiting_except(self, editor_id: Text) -> [Text] {
  @waiting.filter(id => id != editor_id)
}

// Whether the story's limit, and everyone else's own, are as they were.
pub spec fn Ladder.keeps_limits_except(self, editor_id: Text, before: Ladder) -> Bool {
  opaque

  @story_limit == before.story_limit and every id: Text {
    id == editor_id or @own_limits.get(id) == before.own_limits.get(id)
  }
}

pub spec fn Ladder.keeps_limits(self, before: Ladder) -> Bool {
  @story_limit == before.story_limit and @own_limits == before.own_limits
}

// The limit that applies to a waiting editor with this usual wait.
pub fn Ladder.limit_for(self, editor_id: Str, usual: WaitDays) -> Limit? {
  if @own_limits.get(editor_id) is some(own) { return own }
  if @story_limit is some(days) and days < usual { days } else { none }
}

// Whether this is `before`, with that new deadline on its open pitch and no other change.
pub spec fn Ladder.adds_deadline(self, day: Day, before: Ladder) -> Bool {
  before.open_pitch() is some(was)
    and @open_pitch() is some(now)
    and identical(now.new_deadlines, was.new_deadlines + [day])
    and identical(Pitch { ..now, new_deadlines: [] }, Pitch { ..was, new_deadlines: [] })
    and identical(@pitches, before.pitches[..before.pitches.size - 1] + [now])
    and identical(@waiting, before.waiting)
    and identical(@late_yes, before.late_yes)
    and @story_limit == before.story_limit
    and identical(@own_limits, before.own_limits)
}

pub fn Ladder.rung_count(self) -> Int { @pitches.size + @waiting.size }

// What a list of stories needs of a ladder. Only its last pitch keeps its note and its deadlines.
pub fn Ladder.abridged(self) -> Ladder {
  claim never panics

  pitches = List.filled_by(@pitches.size, i => {
    if i == @pitches.size - 1 { @pitches[i] } else { @pitches[i].abridged() }
  })

  Ladder { ..self, pitches }
}

// A late buyer has the story from the day of the sale, and nobody else has it then or afterward.
pub proof fn a_story_has_one_buyer_at_most(ladder: Ladder, day: Day) {
  spec sales = ladder.pitches.count(pitch => pitch.ending?.outcome == :sold)
  claim sales + (if ladder.late_yes is none { 0 } else { 1 }) <= 1
  claim if ladder.late_yes is some(sale) and sale.day <= day {
    every pitch in ladder.pitches { not pitch.holds_on(day) }
  }
}

// ## Logging what happened

pub fn Ladder.send(edit self, editor_id: Text, outlet: Name, day: Day, deadline: Day? = none) {
  claim succeeds
    == ((deadline else day) >= day
      and old @late_yes is none
      and every pitch in old @pitches { pitch.is_back_by(day) })
  claim if succeeds {
    own_limit = (old @own_limits).get(editor_id)
    @pitches
        == old @pitches
          + [Pitch { editor_id, sent_on: day, outlet, own_limit, sent_deadline: deadline }]
      and @late_yes is none
  }

  claim if succeeds {
    @waiting == (old self).waiting_except(editor_id) and not @waiting.has(editor_id)
  }

  claim @keeps_limits_except(editor_id, old self)
  claim if fails { identical(self, old self) }
  claim never panics

  @check_is_free(day)
  if (deadline else day) < day { fail Obstacle.deadline_before_pitch(day) }
  own_limit = @own_limits.get(editor_id)
  @pitches.push(Pitch { editor_id, sent_on: day, outlet, own_limit, sent_deadline: deadline })
  @remove(editor_id)
}

pub fn Ladder.sell_late(edit self, sale: LateYes) {
  spec was_pitched = any pitch in old @pitches { pitch.editor_id == sale.editor_id }
  spec is_back = every pitch in old @pitches { pitch.is_back_by(sale.day) }
  claim succeeds == (was_pitched and is_back and old @late_yes is none)
  claim if succeeds {
    @late_yes == sale
      and identical(@pitches, old @pitches)
      and @waiting == (old self).waiting_except(sale.editor_id)
  }

  claim @keeps_limits_except(sale.editor_id, old self)
  claim if fails { identical(self, old self) } else { not @holder_is_waiting() }
  claim never panics

  @check_is_free(sale.day)
  if not @was_pitched_to(sale.editor_id) { fail Obstacle.never_pitched }
  @remove(sale.editor_id)
  @late_yes = sale
}

// Fails unless the story is unsold, and back with its writer by that day.
fn Ladder.check_is_free(self, day: Day) {
  claim succeeds == (@late_yes is none and every pitch in @pitches { pitch.is_back_by(day) })

  if @is_sold() { fail Obstacle.already_sold }
  last = @pitches.last() else return
  ending = last.ending else fail Obstacle.still_out
  if day < ending.day { fail Obstacle.before_last_ending(ending.day) }
}

pub fn Ladder.end_pitch(edit self, ending: Ending) {
  claim succeeds == (old @open_pitch() is some(pitch) and pitch.sent_on <= ending.day)
  claim if succeeds {
    @pitches.size == old @pitches.size and @pitches.last()?.ending == ending and @late_yes is none
  }

  // The editor, the day sent, the earlier pitches and the ranking all stay as they were.
  claim if succeeds and old @open_pitch() is some(pitch) {
    @pitches == old @pitches[..@pitches.size - 1] + [Pitch { ..pitch, ending }]
  }

  claim @waiting == old @waiting and @late_yes == old @late_yes and @keeps_limits(old self)
  claim if succeeds { not @holder_is_waiting() and @last_logged() == ending.day }
  claim if fails { identical(self, old self) }
  claim never panics

  open = @open_pitch() else fail Obstacle.not_out
  if ending.day < open.sent_on { fail Obstacle.before_pitch(open.sent_on) }
  @pitches[@pitches.size - 1] = Pitch { ..open, ending }
}

pub fn Ladder.give_until(edit self, deadline: Day) {
  claim succeeds
    == (old @open_pitch() is some(pitch)
      and pitch.sent_on <= deadline
      and pitch.deadline() != deadline
      and pitch.new_deadlines.size < 10)
  claim if succeeds {
    @adds_deadline(deadline, old self) and @open_pitch()?.deadline() == deadline
  }

  claim @holder_is_waiting() == old @holder_is_waiting() and @last_logged() == old @last_logged()

  claim if fails { identical(self, old self) }
  claim never panics

  var open = @open_pitch() else fail Obstacle.not_out
  if open.new_deadlines.size >= max_new_deadlines { fail Obstacle.too_many_deadlines }
  if deadline < open.sent_on { fail Obstacle.before_pitch(open.sent_on) }
  if deadline == open.deadline() { fail Obstacle.same_deadline }
  open.new_deadlines.push(deadline)
  @pitches[@pitches.size - 1] = open
}

// Takes back the last thing that was logged. An unsent pitch's editor is next again, with the limit
// that they had, and one who gets the story back stops waiting for it.
pub fn Ladder.undo(edit self) {
  claim fails == old @pitches.is_empty()
  claim if old @late_yes is not none {
    identical(@pitches, old @pitches) and @waiting == old @waiting and @keeps_limits(old self)
  } else if old @pitches.last() is some(undone) {
    earlier = old @pitches[..@pitches.size - 1]
    if undone.ending is none and undone.new_deadlines.last() is some(deadline) {
      (old self).adds_deadline(deadline, self)
    } else if undone.ending is none {
      @pitches == earlier
        and @waiting == [undone.editor_id] + (old self).waiting_except(undone.editor_id)
        and @own_limits.get(undone.editor_id) == undone.own_limit
        and @keeps_limits_except(undone.editor_id, old self)
    } else {
      @pitches == earlier + [Pitch { ..undone, ending: none }]
        and @waiting == (old self).waiting_except(undone.editor_id)
        and @keeps_limits_except(undone.editor_id, old self)
    }
  }

  claim @late_yes is none
  claim if old @open_pitch()?.last_entry_is_deadline() == true {
    @holder_is_waiting() == old @holder_is_waiting()
  } else {
    not @holder_is_waiting()
  }

  claim if @last_logged() is some(day) { old @last_logged() is some(before) and day <= before }
  claim if fails { identical(self, old self) }
  claim never panics

  if @late_yes is not none {
    @late_yes = none
    return
  }

  var last = copy (@pitches.last() else fail Obstacle.nothing_to_undo)
  if last.last_entry_is_deadline() {
    _ = last.new_deadlines.pop()
    @pitches[@pitches.size - 1] = last
    return
  }

  @remove(last.editor_id)
  if last.ending is none {
    _ = @pitches.pop()
    @put_back(0, last.editor_id, last.own_limit)
  } else {
    @pitches[@pitches.size - 1] = Pitch { ..last, ending: none }
  }
}

// Nothing calls these three. They prove that a mistaken deadline or ending, or a mistaken pitch to
// the editor at the top, leaves no trace once it's undone.
pub fn undoing_a_deadline_restores(ladder: Ladder, deadline: Day) -> Bool fails nothing {
  claim result

  var changed = copy ladder
  changed.give_until(deadline) catch _ { return true }
  changed.undo() catch _ { return false }
  changed == ladder
}

pub fn undoing_an_ending_restores(ladder: Ladder, ending: Ending) -> Bool fails nothing {
  claim result

  if ladder.holder_is_waiting() { return true }  // The server saves no such ladder.
  var changed = copy ladder
  changed.end_pitch(ending) catch _ { return true }
  changed.undo() catch _ { return false }
  changed == ladder
}

pub fn undoing_a_pitch_restores(ladder: Ladder, outlet: Name, day: Day, deadline: Day?) -> Bool
    fails nothing {
  claim result

  first_choice = ladder.waiting.first() else return true
  var changed = copy ladder
  changed.send(first_choice, outlet, day, deadline: deadline) catch _ { return true }
  changed.undo() catch _ { return false }
  changed == ladder
}

// ## Ranking those who are waiting

// An editor who has had the story can be added again, for another pitch.
pub fn Ladder.add(edit self, editor_id: Text) {
  spec is_listed = old (@waiting.has(editor_id) or @open_pitch()?.editor_id == editor_id)
  spec has_room = old (@pitches.size + @waiting.size < 50)
  claim succeeds == (has_room and not is_listed and not old @is_sold())
  claim if succeeds { @waiting == old @waiting + [editor_id] } else { @waiting == old @waiting }
  claim identical(@pitches, old @pitches) and @late_yes == old @late_yes and @keeps_limits(old self)
  claim never panics

  if @is_sold() { fail Obstacle.already_sold }
  if @has(editor_id) { fail Obstacle.already_on_ladder }
  if @rung_count() >= max_rungs { fail Obstacle.ladder_is_full }
  @waiting.push(editor_id)
}

pub fn Ladder.remove(edit self, editor_id: Text) {
  claim not @waiting.has(editor_id) and identical(@pitches, old @pitches)
  claim @late_yes == old @late_yes
  claim @waiting == (old self).waiting_except(editor_id)
  claim not @own_limits.has(editor_id) and @keeps_limits_except(editor_id, old self)
  claim never panics

  _ = @own_limits.swap_remove(editor_id)

  // allow(slow-guard): a change removes one editor, and checks at most 50 limits against 50 ids.
  if @waiting.find(editor_id) is some(position) { _ = @waiting.remove(position) }
}

// Puts an editor just above another, or last if that one isn't waiting.
pub fn Ladder.move(edit self, editor_id: Text, above: Text?) {
  claim identical(@pitches, old @pitches) and @waiting.size == old @waiting.size
  claim @late_yes == old @late_yes and @keeps_limits(old self)
  claim @waiting_except(editor_id) == (old self).waiting_except(editor_id)
  claim @holder_is_waiting() == old @holder_is_waiting()
  claim if not old @waiting.has(editor_id) or above == editor_id {
    @waiting == old @waiting
  } else if above is some(lower) and old @waiting.has(lower) {
    any i in 1..@waiting.size { @waiting[i - 1] == editor_id and @waiting[i] == lower }
  } else {
    @waiting.last() == editor_id
  }

  claim never panics

  if not @waiting.has(editor_id) or above == editor_id { return }
  own_limit = @own_limits.get(editor_id)
  @remove(editor_id)
  position = @waiting.find_where(id => id == above) else @waiting.size
  @put_back(position, editor_id, own_limit)
}

// Ranks an editor who has just been removed.
fn Ladder.put_back(edit self, position: Int, editor_id: Text, own_limit: Limit?) {
  // allow(slow-guard): only a move or an undo looks for a repeat, once, among at most 50 ids.
  @waiting.insert(position, editor_id)

  // allow(slow-guard): as in `remove`, this checks at most 50 limits.
  if own_limit is some(days) { @own_limits[editor_id] = days }
}

pub fn Ladder.set_own_limit(edit self, editor_id: Text, limit: Limit?) {
  claim succeeds == old @waiting.has(editor_id)
  claim if succeeds { @own_limits.get(editor_id) == limit } else { identical(self, old self) }
  claim @keeps_limits_except(editor_id, old self)
  claim identical(@pitches, old @pitches)
    and @waiting == old @waiting
    and @late_yes == old @late_yes
  claim never panics

  if not @waiting.has(editor_id) { fail Obstacle.not_waiting }

  // allow(slow-guard): this runs once when a limit's form is saved, and checks at most 50 limits.
  match limit {
    some(days) => @own_limits[editor_id] = days
    none => _ = @own_limits.swap_remove(editor_id)
  }
}

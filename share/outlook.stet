// Where a story stands today, and what's in store for each rung of its ladder. The page works this
// out, so that it follows the writer's own date, and follows a drag at once. Days are numbers here,
// as in projection.stet.
import time { DayNumber }
import ./editor { Book, Editor }
import ./ladder { Ladder }
import ./pitch { Limit, Outcome, Pitch }
import ./projection { Turn }

pub type Standing =
  | ended(Outcome)
  | late_yes
  | out
  | overdue  // Their deadline has passed, or their usual wait if they have none.
  | in_time
  | tight  // They can be pitched in time, but their turn would end too late.
  | too_late
  | skipped

// An open pitch's rung `ends` on the day that its answer is due.
pub data Rung {
  editor_id: Text,
  editor: Editor,  // As in the book, except that a pitch has the publication that it went to.
  starts: Int,
  ends: Int,
  standing: Standing,
  note: Text = "",
  limit: Limit? = none,  // The one that applies to a waiting editor.
  has_own_limit: Bool = false,
  deadline: Int? = none,
  first_deadline: Int? = none,
}

pub fn Rung.can_be_tried(self) -> Bool { @standing is :in_time | :tight }

pub type Status = overdue | times_up | stale_but_out | ready | needs_editors | out | sold | stale

pub data Outlook {
  today: DayNumber,
  last_useful: DayNumber,
  last_logged: DayNumber?,
  tried: List<Rung>,
  late_yes: Rung?,
  waiting: List<Rung>,
  cutoff: Size,  // How many of `waiting` are above the point where time runs out.
}

pub fn Outlook.new(
  ladder: Ladder,
  book: Book,
  today: DayNumber,
  last_useful: DayNumber,
) -> Outlook {
  claim result.waiting.size == ladder.waiting.size
  claim every i, turn in projection.turns(ladder, book, today) {
    shown = result.waiting[i]
    (shown.editor_id, shown.starts, shown.ends) == (ladder.waiting[i], turn.starts, turn.ends)
  }

  claim every i, rung in result.waiting { (i < result.cutoff) == (rung.starts <= last_useful) }
  claim every i, rung in result.waiting {
    rung.can_be_tried() == (i < result.cutoff and rung.editor.takes_pitches)
  }

  // No writer is led to count on a pitch that would be in the past, or after the story is stale.
  claim every rung in result.waiting {
    if rung.can_be_tried() { today <= rung.starts <= last_useful }
  }

  // Each rung has its own editor's entry, and is tight just if their answer would come too late.
  claim result.today == today and result.last_useful == last_useful
  claim every rung in result.waiting {
    if book.get(rung.editor_id) is some(editor) { rung.editor == editor }
  }

  claim every rung in result.waiting {
    is_taking = book.get(rung.editor_id)?.takes_pitches == true
    match rung.standing {
      :in_time => is_taking and rung.starts < rung.ends <= last_useful
      :tight => is_taking and rung.starts <= last_useful < rung.ends
      :too_late => is_taking and last_useful < rung.starts
      :skipped => not is_taking
      else => false
    }
  }

  // A rung has a limit just if one applies, and its turn then lasts that long.
  claim every rung in result.waiting {
    own = ladder.own_limits.get(rung.editor_id)
    is_cut_short = ladder.story_limit is some(days) and days < rung.editor.wait_days
    rung.has_own_limit == (own is not none)
      and (if own is none and is_cut_short {
        rung.limit == ladder.story_limit
      } else {
        rung.limit == own
      })
      and (rung.standing is :skipped
        or rung.ends - rung.starts == (rung.limit else rung.editor.wait_days))
  }

  claim result.tried.size == ladder.pitches.size
  claim every i, pitch in ladder.pitches { result.tried[i].shows(pitch, book, today) }

  // A late yes has the editor and the publication of the pitch that it answers.
  claim (result.late_yes is none) == (ladder.late_yes is none)
  claim if ladder.late_yes is some(sale) and ladder.answered_late() is some(position) {
    result.late_yes is some(shown)
      and (shown.editor_id, shown.editor) == (sale.editor_id, result.tried[position].editor)
      and (shown.ends, shown.note) == (sale.day.day_number(), sale.note)
  }

  turns = projection.turns(ladder, book, today)
  Outlook {
    today,
    last_useful,
    last_logged: ladder.last_logged()?.day_number(),
    tried: ladder.pitches.map(pitch => tried_rung(pitch, book, today)),
    late_yes: late_yes_rung(ladder, book),
    waiting: List.filled_by(
      turns.size,
      i => waiting_rung(ladder, ladder.waiting[i], turns[i], book, last_useful),
    ),
    cutoff: projection.cutoff(ladder, book, today, last_useful),
  }
}

// An answer is due on the deadline, or else after the editor's usual wait, and is overdue from the
// next day.
spec fn Rung.shows(self, pitch: Pitch, book: Book, today: DayNumber) -> Bool {
  if @editor_id != pitch.editor_id or @starts != pitch.sent_on.day_number() { return false }
  given = (if pitch.sent_deadline is some(day) { [day] } else { [] }) + pitch.new_deadlines
  if @first_deadline != given.first()?.day_number() { return false }
  if @deadline != given.last()?.day_number() { return false }
  if book.get(@editor_id) is some(listed) {
    if @editor != Editor { ..listed, outlet: pitch.outlet else listed.original_outlet() } {
      return false
    }
  }

  if pitch.ending is some(ending) {
    return @standing == :ended(ending.outcome)
      and @ends == ending.day.day_number()
      and @note == ending.note
  }

  @ends == (@deadline else (@starts + @editor.wait_days))
    and (if today <= @ends { @standing is :out } else { @standing is :overdue })
}

fn tried_rung(pitch: Pitch, book: Book, today: DayNumber) -> Rung {
  (editor_id, editor, starts) =
    (pitch.editor_id, entry_as_pitched(book, pitch), pitch.sent_on.day_number())
  due = pitch.due(editor.wait_days)
  open = Rung {
    editor_id,
    editor,
    starts,
    ends: due,
    standing: if today > due { :overdue } else { :out },
    deadline: pitch.deadline()?.day_number(),
    first_deadline: pitch.first_deadline()?.day_number(),
  }

  ending = pitch.ending else return open
  Rung {
    ..open,
    ends: ending.day.day_number(),
    standing: :ended(ending.outcome),
    note: ending.note,
  }
}

fn late_yes_rung(ladder: Ladder, book: Book) -> Rung? {
  sale = try ladder.late_yes
  editor = entry_as_pitched(book, ladder.pitches[try ladder.answered_late()])
  day = sale.day.day_number()
  Rung {
    editor_id: sale.editor_id,
    editor,
    starts: day,
    ends: day,
    standing: :late_yes,
    note: sale.note,
  }
}

fn waiting_rung(
  ladder: Ladder,
  editor_id: Str,
  turn: Turn,
  book: Book,
  last_useful: DayNumber,
) -> Rung {
  editor = entry(book, editor_id)
  standing = prospect(editor.takes_pitches, turn.starts <= last_useful, turn.ends <= last_useful)
  Rung {
    editor_id,
    editor,
    starts: turn.starts,
    ends: turn.ends,
    standing,
    limit: ladder.limit_for(editor_id, editor.wait_days),
    has_own_limit: ladder.own_limits.has(editor_id),
  }
}

table prospect(takes_pitches: Bool, starts_in_time: Bool, ends_in_time: Bool) -> Standing {
  false | _     | _     => :skipped
  true  | false | _     => :too_late
  true  | true  | false => :tight
  true  | true  | true  => :in_time
}

// A page fetches a ladder and the book separately, so for a moment it may lack a new editor.
fn entry(book: Book, editor_id: Str) -> Editor {
  book.get(editor_id) else Editor { name: "…", outlet: "…", wait_days: 1, takes_pitches: false }
}

fn entry_as_pitched(book: Book, pitch: Pitch) -> Editor {
  listed = entry(book, pitch.editor_id)
  Editor { ..listed, outlet: pitch.outlet else listed.original_outlet() }
}

// Today, unless the writer has logged something for a later day and then traveled west.
pub fn Outlook.latest_day(self) -> Int { max(@today, @last_logged else @today) }

// The rung that shows the last thing that was logged.
pub fn Outlook.last_entry(self) -> Rung? {
  if @late_yes is none { @tried.last() } else { @late_yes }
}

pub fn Outlook.status(self) -> Status {
  if @late_yes is not none { return :sold }
  is_stale = @latest_day() > @last_useful
  match @tried.last()?.standing {
    some(:ended(:sold)) => :sold
    some(:out | :overdue) if is_stale => :stale_but_out
    some(:out) => :out
    some(:overdue) => if @tried.last()?.deadline is none { :overdue } else { :times_up }
    else => if is_stale { :stale } else if @next() is none { :needs_editors } else { :ready }
  }
}

// The rungs to show. Once a story is sold, nobody is waiting for it.
pub fn Outlook.rungs(self) -> List<Rung> {
  if @late_yes is some(sale) { return @tried + [sale] }
  if @status() is :sold { @tried } else { @tried + @waiting }
}

// The editor who is considering the story, or who has bought it.
pub fn Outlook.holder(self) -> Rung? {
  last = try @last_entry()
  if last.standing is :out | :overdue | :ended(:sold) | :late_yes { last } else { none }
}

pub fn Outlook.next(self) -> Rung? { @waiting.first_where(rung => rung.standing != :skipped) }

// The editors who were skipped on the way to the next one. A pitch to them can still be logged.
pub fn Outlook.passed_over(self) -> List<Rung> {
  @waiting[..(@waiting.find_where(rung => rung.standing != :skipped) else @waiting.size)]
}

pub fn Outlook.can_log_pitch(self) -> Bool {
  has_room = (@last_logged else @last_useful) <= @last_useful
  @holder() is none and not @waiting.is_empty() and has_room
}

// Each editor's last pitch, if it was refused or withdrawn. A late yes would answer one of these.
pub fn Outlook.came_back(self) -> List<Rung> {
  claim every rung in result { @tried.has(rung) }
  claim every i, rung in @tried {
    is_their_last = every later in i + 1..@tried.size { @tried[later].editor_id != rung.editor_id }
    if is_their_last and rung.standing is :ended(:refused | :withdrawn) { result.has(rung) }
  }

  var found = List<Rung>()
  for i, rung in @tried {
    is_their_last = @tried[i + 1..].all(later => later.editor_id != rung.editor_id)
    if is_their_last and rung.standing is :ended(:refused | :withdrawn) { found.push(rung) }
  }

  found
}

pub fn Outlook.tries_left(self) -> Int { @waiting.count(rung => rung.can_be_tried()) }
pub fn Outlook.editors_left(self) -> Int { @waiting.count(rung => rung.standing != :skipped) }

// Only one editor can be tight, since the next one's turn starts too late.
pub fn Outlook.tight(self) -> Rung? { @waiting.first_where(rung => rung.standing is :tight) }

// The last day on which the next pitch can go out with time for every answer. If an editor is tight
// already, it's the last day that still lets them be pitched.
pub fn Outlook.move_on_by(self) -> Int? {
  last_try = try @waiting.last_where(rung => rung.can_be_tried())
  has_to_fit = if last_try.standing is :tight { last_try.starts } else { last_try.ends }
  @waiting[0].starts + @last_useful - has_to_fit
}

// What to advise if the open pitch leaves no try. This is the last day on which the next editor
// could be pitched with time for their whole turn, or none if that has passed.
pub fn Outlook.withdraw_by(self) -> Int? {
  next = try @next()
  last_day = @last_useful - (next.ends - next.starts)
  if last_day < @latest_day() { none } else { last_day }
}

// ## What the page tells a writer, in terms of their ladder and the book

// The page advises `next`, and also offers `passed_over`. The server goes by `may_pitch`.
pub proof fn the_editor_named_is_the_one_pitched(
  ladder: Ladder,
  book: Book,
  today: DayNumber,
  last_useful: DayNumber,
) {
  spec ahead = Outlook(ladder, book, today, last_useful)
  claim ahead.next()?.editor_id == ladder.next_editor(book)
  claim every rung in ahead.passed_over() { not rung.editor.takes_pitches }
  claim every id: Text {
    is_offered =
      ahead.next()?.editor_id == id or (any rung in ahead.passed_over() { rung.editor_id == id })
    is_offered == ladder.may_pitch(id, book)
  }
}

// An answer is logged against the open pitch, and the page names its editor by `holder`.
pub proof fn the_editor_named_is_the_one_who_has_it(
  ladder: Ladder,
  book: Book,
  today: DayNumber,
  last_useful: DayNumber,
) {
  spec named = Outlook(ladder, book, today, last_useful).holder()?.editor_id
  claim if ladder.late_yes is some(sale) {
    named == sale.editor_id
  } else if ladder.is_sold() {
    named == ladder.pitches.last()?.editor_id
  } else {
    named == ladder.open_pitch()?.editor_id
  }
}

// When a story is free, the page offers a late yes from just those whom the server would accept.
pub proof fn a_late_yes_is_offered_from_each_editor_tried(
  ladder: Ladder,
  book: Book,
  today: DayNumber,
  last_useful: DayNumber,
  editor_id: Text,
) {
  spec ahead = Outlook(ladder, book, today, last_useful)
  claim if ahead.holder() is none {
    (any rung in ahead.came_back() { rung.editor_id == editor_id })
      == ladder.was_pitched_to(editor_id)
  }

  spec their_last = ladder.pitches.find_last_where(pitch => pitch.editor_id == editor_id)
  prove every i, rung in ahead.tried { rung.editor_id == ladder.pitches[i].editor_id }
  prove if ahead.holder() is none {
    every rung in ahead.tried { rung.standing is :ended(:refused | :withdrawn) }
  }

  prove if ahead.holder() is none and their_last is some(i) {
    ahead.came_back().has(ahead.tried[i])
  }
}

// A pitch has to be dated from the last entry to the last useful date, and an answer from its
// pitch.
pub proof fn a_form_always_has_a_day_that_fits(
  ladder: Ladder,
  book: Book,
  today: DayNumber,
  last_useful: DayNumber,
) {
  spec ahead = Outlook(ladder, book, today, last_useful)
  spec is_back_in_time = every pitch in ladder.pitches {
    pitch.ending is some(ending)
      and ending.outcome != :sold
      and ending.day.day_number() <= last_useful
  }

  claim ahead.can_log_pitch()
    == (is_back_in_time and ladder.late_yes is none and not ladder.waiting.is_empty())
  claim ahead.latest_day() >= today
  claim if ladder.last_logged() is some(day) { ahead.latest_day() >= day.day_number() }
}

pub proof fn editors_are_counted_by_their_turns(
  ladder: Ladder,
  book: Book,
  today: DayNumber,
  last_useful: DayNumber,
) {
  spec ahead = Outlook(ladder, book, today, last_useful)
  spec turns = projection.turns(ladder, book, today)
  claim ahead.editors_left() == ladder.waiting.count(id => book.get(id)?.takes_pitches == true)
  claim ahead.tries_left() == range_list(0, turns.size).count(i => {
    book.get(ladder.waiting[i])?.takes_pitches == true and turns[i].starts <= last_useful
  })

  // Nobody is promised more tries than there are editors, or any at all for a stale story.
  claim ahead.tries_left() <= ahead.editors_left()
  claim if today > last_useful { ahead.tries_left() == 0 }
}

pub proof fn status_follows_the_ladder(
  ladder: Ladder,
  book: Book,
  today: DayNumber,
  last_useful: DayNumber,
) {
  spec ahead = Outlook(ladder, book, today, last_useful)
  spec status = ahead.status()
  spec is_stale = today > last_useful
    or (any pitch in ladder.pitches {
      (pitch.ending?.day else pitch.sent_on).day_number() > last_useful
    })

  claim (status is :sold) == ladder.is_sold()
  claim (status is :out | :overdue | :times_up | :stale_but_out)
    == (ladder.open_pitch() is not none)
  claim (status is :stale | :stale_but_out) == (is_stale and not ladder.is_sold())
  claim if status is :ready | :needs_editors {
    (status is :ready) == (ladder.next_editor(book) is not none)
  }

  claim if not is_stale
      and ladder.open_pitch() is some(open)
      and book.get(open.editor_id) is some(holder) {
    if open.deadline() is some(deadline) {
      if today > deadline.day_number() { status is :times_up } else { status is :out }
    } else if today > open.sent_on.day_number() + holder.wait_days {
      status is :overdue
    } else {
      status is :out
    }
  }

  // Nobody is told to send a pitch when there's no time left for one.
  claim if status is :ready { ahead.tries_left() > 0 }

  // Skipped editors take no time, so the next one's turn starts as soon as the story is free.
  prove if ahead.next() is some(next) { next.starts == projection.free_from(ladder, book, today) }
}

// Waiting until the day to move on by loses no try. If an editor is tight, any longer loses one.
pub proof fn the_day_to_move_on_by_is_the_last_safe_one(
  ladder: Ladder,
  book: Book,
  today: DayNumber,
  last_useful: DayNumber,
  later: DayNumber,
) {
  require later >= today

  spec ahead = Outlook(ladder, book, today, last_useful)
  spec then = Outlook(ladder, book, later, last_useful)
  claim (ahead.move_on_by() is none) == (ahead.tries_left() == 0)
  claim if ahead.move_on_by() is some(last_day) { today <= last_day <= last_useful }
  claim if ahead.move_on_by() is some(last_day) {
    loses_no_try = every i, rung in ahead.waiting {
      rung.can_be_tried() == then.waiting[i].can_be_tried()
    }

    then.waiting.size == ahead.waiting.size
      and (if later <= last_day { loses_no_try } else { ahead.tight() is none or not loses_no_try })
  }

  // Waiting puts every turn off by the same number of days.
  prove every i, rung in ahead.waiting {
    delay = max(0, later - ahead.waiting[0].starts)
    then.waiting[i].can_be_tried() == (rung.can_be_tried() and rung.starts + delay <= last_useful)
  }
}

// Whether every waiting editor who is taking pitches would answer by the last useful date.
pub spec fn all_answer_in_time(
  ladder: Ladder,
  book: Book,
  today: DayNumber,
  last_useful: DayNumber,
) -> Bool {
  every i, turn in projection.turns(ladder, book, today) {
    if book.get(ladder.waiting[i])?.takes_pitches == true { turn.ends <= last_useful }
  }
}

// If every editor would answer in time, they still would on the day to move on by, and not after.
pub proof fn following_the_advice_loses_no_answer(
  ladder: Ladder,
  book: Book,
  today: DayNumber,
  last_useful: DayNumber,
  later: DayNumber,
) {
  require later >= today

  claim if all_answer_in_time(ladder, book, today, last_useful)
      and Outlook(ladder, book, today, last_useful).move_on_by() is some(last_day) {
    (later <= last_day) == all_answer_in_time(ladder, book, later, last_useful)
  }
}

// The page promises time for the tries that are left unless `tight` gives it an editor to warn of.
pub proof fn time_is_promised_only_if_every_answer_fits(
  ladder: Ladder,
  book: Book,
  today: DayNumber,
  last_useful: DayNumber,
) {
  spec ahead = Outlook(ladder, book, today, last_useful)
  claim if ahead.tries_left() > 0 {
    (ahead.tight() is none) == all_answer_in_time(ladder, book, today, last_useful)
  }

  claim every rung in ahead.waiting { (rung.standing is :tight) == (ahead.tight() == rung) }

  // If time runs out partway down the ladder, it does so during the last turn above the mark.
  prove if 0 < ahead.cutoff < ahead.waiting.size {
    ahead.waiting[ahead.cutoff - 1].standing is :tight
  }
}

proof fn the_next_turn_starts_when_the_story_is_free(
  ladder: Ladder,
  book: Book,
  today: DayNumber,
  last_useful: DayNumber,
) {
  spec ahead = Outlook(ladder, book, today, last_useful)
  claim ahead.next()?.editor_id == ladder.next_editor(book)
  claim if ahead.next() is some(next) { next.starts == projection.free_from(ladder, book, today) }
  claim if ahead.next() is some(next) {
    book.get(next.editor_id) is some(listed)
      and next.ends - next.starts
        == (ladder.limit_for(next.editor_id, listed.wait_days) else listed.wait_days)
      and (next.standing is :in_time) == (next.ends <= last_useful)
  }

  // Skipped editors take no time.
  spec place = ahead.waiting.find_where(rung => rung.standing != :skipped)
  prove if place is some(i) {
    every higher in 0..i {
      projection.days_with(ladder, book, ladder.waiting[higher]) == 0
    }
  }

  prove if place is some(i) {
    ladder.waiting[..i].sum(id => projection.days_with(ladder, book, id)) == 0
  }
}

// If the story is withdrawn on some day, the next editor's turn ends in time just if that's no
// later than the advised one. With no advised day, it's too late for that already.
pub proof fn withdrawing_as_advised_leaves_time_for_the_next(
  ladder: Ladder,
  withdrawn: Ladder,
  book: Book,
  today: DayNumber,
  last_useful: DayNumber,
  later: DayNumber,
) {
  require identical(withdrawn.waiting, ladder.waiting) and withdrawn.keeps_limits(ladder)
  require withdrawn.pitches.last()?.ending?.day.day_number() == later

  spec ahead = Outlook(ladder, book, today, last_useful)
  spec then = Outlook(withdrawn, book, later, last_useful)
  claim if then.next() is some(next) and later >= ahead.latest_day() {
    (next.standing is :in_time) == (ahead.withdraw_by() is some(last_day) and later <= last_day)
  }

  claim if ahead.withdraw_by() is some(last_day) { ahead.latest_day() <= last_day < last_useful }

  proof the_next_turn_starts_when_the_story_is_free(ladder, book, today, last_useful)
  proof the_next_turn_starts_when_the_story_is_free(withdrawn, book, later, last_useful)
  prove withdrawn.next_editor(book) == ladder.next_editor(book)
  prove projection.free_from(withdrawn, book, later) == later
}

pub proof fn no_edit_to_the_book_moves_a_pitch(
  ladder: Ladder,
  book: Book,
  edited: Book,
  today: DayNumber,
  last_useful: DayNumber,
) {
  // This is all that State.rules promises of an edit.
  require every id, listed in book {
    edited.get(id)?.original_outlet() == listed.original_outlet()
  }

  spec before = Outlook(ladder, book, today, last_useful)
  spec after = Outlook(ladder, edited, today, last_useful)
  claim every i, rung in before.tried {
    if book.has(rung.editor_id) { after.tried[i].editor.outlet == rung.editor.outlet }
  }

  claim if before.holder() is some(holder) and book.has(holder.editor_id) {
    after.holder()?.editor.outlet == holder.editor.outlet
  }
}

// Only the pitches decide a deadline, and the day that an answer is due by one. The book, the
// limits, the ranking and the dates may all be different.
pub proof fn no_edit_moves_a_deadline(
  ladder: Ladder,
  edited: Ladder,
  books: (Book, Book),
  todays: (DayNumber, DayNumber),
  last_usefuls: (DayNumber, DayNumber),
) {
  // The mutations that edit the book, a limit, the ranking or the idea all claim this.
  require edited.pitches == ladder.pitches

  spec before = Outlook(ladder, books.0, todays.0, last_usefuls.0)
  spec after = Outlook(edited, books.1, todays.1, last_usefuls.1)
  claim every i, rung in before.tried {
    after.tried[i].deadline == rung.deadline
      and after.tried[i].first_deadline == rung.first_deadline
      and (rung.deadline is none or after.tried[i].ends == rung.ends)
  }
}

// The list of stories is drawn from abridged ladders. All that it lacks is the notes and the
// deadlines on the pitches before the last, which it doesn't show.
pub proof fn the_list_agrees_with_the_story(
  ladder: Ladder,
  short: Ladder,
  book: Book,
  today: DayNumber,
  last_useful: DayNumber,
) {
  require identical(short, ladder.abridged())

  spec whole = Outlook(ladder, book, today, last_useful)
  spec listed = Outlook(short, book, today, last_useful)
  claim listed.tried.size == whole.tried.size and listed.tried.last() == whole.tried.last()
  claim every i, rung in whole.tried {
    i == whole.tried.size - 1
      or listed.tried[i] == Rung { ..rung, note: "", deadline: none, first_deadline: none }
  }

  claim listed.waiting == whole.waiting and listed.cutoff == whole.cutoff
  claim listed.late_yes == whole.late_yes and listed.last_logged == whole.last_logged

  prove short.pitches.last() == ladder.pitches.last()
  prove short.answered_late() == ladder.answered_late()
  prove projection.free_from(short, book, today) == projection.free_from(ladder, book, today)
  prove every id: Text {
    projection.days_with(short, book, id) == projection.days_with(ladder, book, id)
  }

  prove every i, turn in projection.turns(ladder, book, today) {
    projection.turns(short, book, today)[i] == turn
  }
}

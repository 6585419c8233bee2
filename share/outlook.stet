// Where a story stands today, and what's in store for each rung of its ladder. The page works this
// out, so that it follows the writer's own date, and follows a drag at once. Days are numbers here,
// as in projection.stet.
import time { DayNumber }
import ./editor { Book, Editor }
import ./ladder { Ladder }
import ./pitch { Limit, Outcome, Pitch }
import ./projection { Turn, all_answer_in_time }

// These only prove what the page tells a writer, in terms of their ladder and the book.
part outlook/choices, outlook/standing, outlook/advice, outlook/unmoved

pub type Standing =
  | ended(Outcome)
  | late_yes
  | out
  | overdue  // Their deadline has passed, or their usual wait if they have none.
  | in_time
  | tight  // They can be pitched in time, but their turn would end too late.
  | too_late
  | skipped

// An open pitch's rung `ends` on the day that its answer is due.
pub data Rung {
  editor_id: Text,
  editor: Editor,  // As in the book, except that a pitch has the publication that it went to.
  starts: Int,
  ends: Int,
  standing: Standing,
  note: Text = "",
  limit: Limit? = none,  // The one that applies to a waiting editor.
  has_own_limit: Bool = false,
  deadline: Int? = none,
  first_deadline: Int? = none,
}

pub fn Rung.can_be_tried(self) -> Bool { @standing is :in_time | :tight }

pub type Status = overdue | times_up | stale_but_out | ready | needs_editors | out | sold | stale

pub data Outlook {
  today: DayNumber,
  last_useful: DayNumber,
  last_logged: DayNumber?,
  tried: List<Rung>,
  late_yes: Rung?,
  waiting: List<Rung>,
  cutoff: Size,  // How many of `waiting` are above the point where time runs out.
}

pub fn Outlook.new(
  ladder: Ladder,
  book: Book,
  today: DayNumber,
  last_useful: DayNumber,
) -> Outlook {
  claim result.waiting.size == ladder.waiting.size
  claim every i, turn in projection.turns(ladder, book, today) {
    shown = result.waiting[i]
    (shown.editor_id, shown.starts, shown.ends) == (ladder.waiting[i], turn.starts, turn.ends)
  }

  claim every i, rung in result.waiting { (i < result.cutoff) == (rung.starts <= last_useful) }
  claim every i, rung in result.waiting {
    rung.can_be_tried() == (i < result.cutoff and rung.editor.takes_pitches)
  }

  // No writer is led to count on a pitch that would be in the past, or after the story is stale.
  claim every rung in result.waiting {
    if rung.can_be_tried() { today <= rung.starts <= last_useful }
  }

  // Each rung has its own editor from the book, and is tight just if they'd answer too late.
  claim result.today == today and result.last_useful == last_useful
  claim every rung in result.waiting {
    if book.get(rung.editor_id) is some(editor) { rung.editor == editor }
  }

  claim every rung in result.waiting {
    is_taking = book.get(rung.editor_id)?.takes_pitches == true
    match rung.standing {
      :in_time => is_taking and rung.starts < rung.ends <= last_useful
      :tight => is_taking and rung.starts <= last_useful < rung.ends
      :too_late => is_taking and last_useful < rung.starts
      :skipped => not is_taking
      else => false
    }
  }

  // A rung has a limit just if one applies, and its turn then lasts that long.
  claim every rung in result.waiting {
    own = ladder.own_limits.get(rung.editor_id)
    is_cut_short = ladder.story_limit is some(days) and days < rung.editor.wait_days
    rung.has_own_limit == (own is not none)
      and (if own is none and is_cut_short {
        rung.limit == ladder.story_limit
      } else {
        rung.limit == own
      })
      and (rung.standing is :skipped
        or rung.ends - rung.starts == (rung.limit else rung.editor.wait_days))
  }

  claim result.tried.size == ladder.pitches.size
  claim every i, pitch in ladder.pitches { result.tried[i].shows(pitch, book, today) }

  // A late yes has the editor and the publication of the pitch that it answers.
  claim (result.late_yes is none) == (ladder.late_yes is none)
  claim if ladder.late_yes is some(sale) and ladder.answered_late() is some(position) {
    result.late_yes is some(shown)
      and (shown.editor_id, shown.editor) == (sale.editor_id, result.tried[position].editor)
      and (shown.ends, shown.note) == (sale.day.day_number(), sale.note)
  }

  turns = projection.turns(ladder, book, today)
  Outlook {
    today,
    last_useful,
    last_logged: ladder.last_logged()?.day_number(),
    tried: ladder.pitches.map(pitch => tried_rung(pitch, book, today)),
    late_yes: late_yes_rung(ladder, book),
    waiting: List.filled_by(
      turns.size,
      i => waiting_rung(ladder, ladder.waiting[i], turns[i], book, last_useful),
    ),
    cutoff: projection.cutoff(ladder, book, today, last_useful),
  }
}

// An answer is due on the deadline, or else after the editor's usual wait, and is overdue from the
// next day.
spec fn Rung.shows(self, pitch: Pitch, book: Book, today: DayNumber) -> Bool {
  if @editor_id != pitch.editor_id or @starts != pitch.sent_on.day_number() { return false }
  given = (if pitch.sent_deadline is some(day) { [day] } else { [] }) + pitch.new_deadlines
  if @first_deadline != given.first()?.day_number() { return false }
  if @deadline != given.last()?.day_number() { return false }
  if book.get(@editor_id) is some(listed) {
    if @editor != Editor { ..listed, outlet: pitch.outlet else listed.original_outlet() } {
      return false
    }
  }

  if pitch.ending is some(ending) {
    return @standing == :ended(ending.outcome)
      and @ends == ending.day.day_number()
      and @note == ending.note
  }

  @ends == (@deadline else (@starts + @editor.wait_days))
    and (if today <= @ends { @standing is :out } else { @standing is :overdue })
}

fn tried_rung(pitch: Pitch, book: Book, today: DayNumber) -> Rung {
  (editor_id, editor, starts) =
    (pitch.editor_id, editor_as_pitched(book, pitch), pitch.sent_on.day_number())
  due = pitch.due(editor.wait_days)
  open = Rung {
    editor_id,
    editor,
    starts,
    ends: due,
    standing: if today > due { :overdue } else { :out },
    deadline: pitch.deadline()?.day_number(),
    first_deadline: pitch.first_deadline()?.day_number(),
  }

  ending = pitch.ending else return open
  Rung {
    ..open,
    ends: ending.day.day_number(),
    standing: :ended(ending.outcome),
    note: ending.note,
  }
}

fn late_yes_rung(ladder: Ladder, book: Book) -> Rung? {
  sale = try ladder.late_yes
  editor = editor_as_pitched(book, ladder.pitches[try ladder.answered_late()])
  day = sale.day.day_number()
  Rung {
    editor_id: sale.editor_id,
    editor,
    starts: day,
    ends: day,
    standing: :late_yes,
    note: sale.note,
  }
}

fn waiting_rung(
  ladder: Ladder,
  editor_id: Str,
  turn: Turn,
  book: Book,
  last_useful: DayNumber,
) -> Rung {
  editor = editor_as_listed(book, editor_id)
  standing = prospect(editor.takes_pitches, turn.starts <= last_useful, turn.ends <= last_useful)
  Rung {
    editor_id,
    editor,
    starts: turn.starts,
    ends: turn.ends,
    standing,
    limit: ladder.limit_for(editor_id, editor.wait_days),
    has_own_limit: ladder.own_limits.has(editor_id),
  }
}

table prospect(takes_pitches: Bool, starts_in_time: Bool, ends_in_time: Bool) -> Standing {
  false | _     | _     => :skipped
  true  | false | _     => :too_late
  true  | true  | false => :tight
  true  | true  | true  => :in_time
}

// A page fetches a ladder and the book separately, so for a moment it may lack a new editor.
fn editor_as_listed(book: Book, editor_id: Str) -> Editor {
  book.get(editor_id) else Editor { name: "…", outlet: "…", wait_days: 1, takes_pitches: false }
}

fn editor_as_pitched(book: Book, pitch: Pitch) -> Editor {
  listed = editor_as_listed(book, pitch.editor_id)
  Editor { ..listed, outlet: pitch.outlet else listed.original_outlet() }
}

// Today, unless the writer has logged something for a later day and then traveled west.
pub fn Outlook.latest_day(self) -> Int { max(@today, @last_logged else @today) }

// The rung that shows the last thing that was logged.
pub fn Outlook.last_entry(self) -> Rung? {
  if @late_yes is none { @tried.last() } else { @late_yes }
}

pub fn Outlook.status(self) -> Status {
  if @late_yes is not none { return :sold }
  is_stale = @latest_day() > @last_useful
  match @tried.last()?.standing {
    some(:ended(:sold)) => :sold
    some(:out | :overdue) if is_stale => :stale_but_out
    some(:out) => :out
    some(:overdue) => if @tried.last()?.deadline is none { :overdue } else { :times_up }
    else => if is_stale { :stale } else if @next() is none { :needs_editors } else { :ready }
  }
}

// The rungs to show. Once a story is sold, nobody is waiting for it.
pub fn Outlook.rungs(self) -> List<Rung> {
  if @late_yes is some(sale) { return @tried + [sale] }
  if @status() is :sold { @tried } else { @tried + @waiting }
}

// The editor who is considering the story, or who has bought it.
pub fn Outlook.holder(self) -> Rung? {
  last = try @last_entry()
  if last.standing is :out | :overdue | :ended(:sold) | :late_yes { last } else { none }
}

pub fn Outlook.next(self) -> Rung? { @waiting.first_where(rung => rung.standing != :skipped) }

// The editors who were skipped on the way to the next one. A pitch to them can still be logged.
pub fn Outlook.passed_over(self) -> List<Rung> {
  @waiting[..(@waiting.find_where(rung => rung.standing != :skipped) else @waiting.size)]
}

pub fn Outlook.can_log_pitch(self) -> Bool {
  has_room = (@last_logged else @last_useful) <= @last_useful
  @holder() is none and not @waiting.is_empty() and has_room
}

// Each editor's last pitch, if it was refused or withdrawn. A late yes would answer one of these.
pub fn Outlook.came_back(self) -> List<Rung> {
  claim every rung in result { @tried.has(rung) }
  claim every i, rung in @tried {
    is_their_last = every later in i + 1..@tried.size { @tried[later].editor_id != rung.editor_id }
    if is_their_last and rung.standing is :ended(:refused | :withdrawn) { result.has(rung) }
  }

  var found = List<Rung>()
  for i, rung in @tried {
    is_their_last = @tried[i + 1..].all(later => later.editor_id != rung.editor_id)
    if is_their_last and rung.standing is :ended(:refused | :withdrawn) { found.push(rung) }
  }

  found
}

pub fn Outlook.tries_left(self) -> Int { @waiting.count(rung => rung.can_be_tried()) }
pub fn Outlook.editors_left(self) -> Int { @waiting.count(rung => rung.standing != :skipped) }

// Only one editor can be tight, since the next one's turn starts too late.
pub fn Outlook.tight(self) -> Rung? { @waiting.first_where(rung => rung.standing is :tight) }

// The last day on which the next pitch can go out with time for every answer. If an editor is tight
// already, it's the last day that still lets them be pitched.
pub fn Outlook.move_on_by(self) -> Int? {
  last_try = try @waiting.last_where(rung => rung.can_be_tried())
  has_to_fit = if last_try.standing is :tight { last_try.starts } else { last_try.ends }
  @waiting[0].starts + @last_useful - has_to_fit
}

// What to advise if the open pitch leaves no try. This is the last day on which the next editor
// could be pitched with time for their whole turn, or none if that has passed.
pub fn Outlook.withdraw_by(self) -> Int? {
  next = try @next()
  last_day = @last_useful - (next.ends - next.starts)
  if last_day < @latest_day() { none } else { last_day }
}

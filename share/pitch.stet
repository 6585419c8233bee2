// One offer of a story to one editor, and the rule that a story's pitches follow.
import time
import ./editor { Name, WaitDays }

// The range catches a mistyped year.
pub type Day = time.Date where 2000 <= it.year <= 2099, "Choose a date between 2000 and 2099."
pub type Remark = Text where it.char_count() <= 500, "Keep the note to 500 characters."

// The days that a writer gives an editor to answer.
pub type Limit = WaitDays

pub type Outcome = refused | withdrawn | sold
pub data Ending { outcome: Outcome, day: Day, note: Remark = "" }

pub const max_new_deadlines = 10
pub type NewDeadlines = List<Day> where it.size <= max_new_deadlines

// The editor has the story until the pitch has an ending.
pub data Pitch {
  editor_id: Text,
  sent_on: Day,
  ending: Ending? = none,

  // The publication that the book gave when this was logged. Early releases didn't save it.
  outlet: Name? = none,

  // The limit that the editor had while they were waiting. It's kept only for an undo to put back.
  own_limit: Limit? = none,

  sent_deadline: Day? = none,        // The one that it was sent with.
  new_deadlines: NewDeadlines = [],  // Those that were logged since, oldest first.
}
  where (ending?.day else sent_on) >= sent_on
    and (sent_deadline else sent_on) >= sent_on
    and new_deadlines.all(day => day >= sent_on)

pub fn Pitch.deadline(self) -> Day? {
  if @new_deadlines.is_empty() { @sent_deadline } else { @new_deadlines.last() }
}

pub fn Pitch.first_deadline(self) -> Day? {
  if @sent_deadline is none { @new_deadlines.first() } else { @sent_deadline }
}

pub fn Pitch.earliest_deadline(self) -> Day? {
  if @sent_deadline is some(day) {
    min(day, @new_deadlines.min() else day)
  } else {
    @new_deadlines.min()
  }
}

// Whether the last thing that was logged for it is a new deadline.
pub fn Pitch.last_entry_is_deadline(self) -> Bool {
  @ending is none and not @new_deadlines.is_empty()
}

// The number of the day on which its answer is due, from an editor with this usual wait.
pub fn Pitch.due(self, usual: Int) -> Int {
  @deadline()?.day_number() else (@sent_on.day_number() + usual)
}

// Who had the story, where and when, and how that ended.
pub fn Pitch.abridged(self) -> Pitch {
  ending = @ending.map(it => Ending { outcome: it.outcome, day: it.day })
  Pitch { editor_id: @editor_id, sent_on: @sent_on, ending, outlet: @outlet }
}

// A story's pitches, oldest first. No code can make or save a history that breaks this rule.
pub type History = List<Pitch> where is_one_at_a_time(it)

fn is_one_at_a_time(pitches: [Pitch]) -> Bool {
  claim result == (every later in 0..pitches.size {
    every earlier in 0..later { pitches[earlier].is_back_by(pitches[later].sent_on) }
  })

  for position, pitch in pitches {
    if not pitches[..position].all(earlier => earlier.is_back_by(pitch.sent_on)) { return false }
  }

  true
}

// Whether the story had come back from this editor, unsold, by that day.
pub fn Pitch.is_back_by(self, day: time.Date) -> Bool {
  @ending is some(ending) and ending.outcome != :sold and ending.day <= day
}

// A sale to an editor whose pitch had already been refused or withdrawn.
pub data LateYes { editor_id: Text, day: Day, note: Remark = "" }

pub fn LateYes.can_follow(self, pitches: [Pitch]) -> Bool {
  pitches.any(pitch => pitch.editor_id == @editor_id)
    and pitches.all(pitch => pitch.is_back_by(@day))
}

// Whether the editor had the story at the end of that day. A buyer has it for good.
pub spec fn Pitch.holds_on(self, day: time.Date) -> Bool {
  @sent_on <= day
    and (if @ending is some(ending) { ending.outcome == :sold or day < ending.day } else { true })
}

pub proof fn no_two_editors_ever_hold_a_story(history: History, day: time.Date) {
  claim every i, one in history {
    every j, other in history { i == j or not (one.holds_on(day) and other.holds_on(day)) }
  }
}

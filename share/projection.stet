// When each waiting editor's turn would come. Days here are numbers, from `Date.day_number`.
import time { DayNumber }
import ./editor { Book }
import ./ladder { Ladder }
import ./pitch { Ending }

// The story would be pitched on the day that a turn starts, and answered on the day that it ends.
pub data Turn { starts: Int, ends: Int }

// An editor who isn't taking pitches is skipped, which takes no time.
pub fn days_with(ladder: Ladder, book: Book, editor_id: Str) -> Int {
  claim 0 <= result <= 365
  claim if book.get(editor_id) is some(listed) {
    at_most_usual = min(listed.wait_days, ladder.story_limit else listed.wait_days)
    given = ladder.own_limits.get(editor_id) else at_most_usual
    result == (if listed.takes_pitches { given } else { 0 })
  }

  editor = book.get(editor_id) else return 0
  if not editor.takes_pitches { return 0 }
  ladder.limit_for(editor_id, editor.wait_days) else editor.wait_days
}

// The first day on which the story should be free for another editor.
pub fn free_from(ladder: Ladder, book: Book, today: DayNumber) -> Int {
  claim if ladder.pitches.is_empty() { result == today }
  claim if ladder.open_pitch() is some(open) and book.get(open.editor_id) is some(holder) {
    usually = open.sent_on.day_number() + holder.wait_days
    result == max(today, open.deadline()?.day_number() else usually)
  }

  claim if ladder.pitches.last()?.ending is some(answer) {
    result == max(today, answer.day.day_number())
  }

  last = ladder.pitches.last() else return today
  match last.ending {
    some(ending) => max(today, ending.day.day_number())
    none => max(today, last.due(book.get(last.editor_id)?.wait_days else 0))
  }
}

// Gives a turn for each editor who is waiting.
pub fn turns(ladder: Ladder, book: Book, today: DayNumber) -> List<Turn> {
  claim result.size == ladder.waiting.size
  claim if result.size > 0 { result[0].starts == free_from(ladder, book, today) }
  claim every i in 1..result.size { result[i].starts == result[i - 1].ends }
  claim every i, turn in result {
    turn.ends == turn.starts + days_with(ladder, book, ladder.waiting[i])
  }

  claim every i, turn in result {
    turn.starts == result[0].starts + ladder.waiting[..i].sum(id => days_with(ladder, book, id))
  }

  // A writer is never told to pitch in the past, or to two editors at once.
  claim every turn in result { today <= turn.starts <= turn.ends }
  claim every later in 0..result.size {
    every i in 0..later { result[i].ends <= result[later].starts }
  }

  var projected = List<Turn>(), starts = free_from(ladder, book, today)
  for editor_id in ladder.waiting {
    ends = starts + days_with(ladder, book, editor_id)
    projected.push(Turn { starts, ends })
    starts = ends
  }

  projected
}

// How many turns come before the point where time runs out.
pub fn cutoff(ladder: Ladder, book: Book, today: DayNumber, last_useful: DayNumber) -> Size {
  claim result <= ladder.waiting.size
  claim every i, turn in turns(ladder, book, today) { (i < result) == (turn.starts <= last_useful) }

  projected = turns(ladder, book, today)
  projected.find_where(turn => turn.starts > last_useful) else projected.size
}

// Whether every waiting editor who is taking pitches would answer by the last useful date.
pub spec fn all_answer_in_time(
  ladder: Ladder,
  book: Book,
  today: DayNumber,
  last_useful: DayNumber,
) -> Bool {
  every i, turn in turns(ladder, book, today) {
    if book.get(ladder.waiting[i])?.takes_pitches == true { turn.ends <= last_useful }
  }
}

// Nothing calls this. It proves that logging an early refusal moves every later turn forward by the
// days that were left to wait.
pub fn early_refusal_moves_every_turn(
  ladder: Ladder,
  book: Book,
  today: DayNumber,
  refusal: Ending,
) -> Bool {
  claim result

  open = ladder.open_pitch() else return true
  editor = book.get(open.editor_id) else return true
  days_saved = open.due(editor.wait_days) - today
  if days_saved < 0 or refusal.day.day_number() > today { return true }

  var refused = copy ladder
  refused.end_pitch(refusal) catch _ { return true }
  (before, after) = (turns(ladder, book, today), turns(refused, book, today))
  for i, turn in before {
    // Each turn starts where the one before it ends, and that has moved already.
    invariant i == 0 or after[i - 1].ends == before[i - 1].ends - days_saved

    if after[i].starts != turn.starts - days_saved { return false }
  }

  after.size == before.size
}

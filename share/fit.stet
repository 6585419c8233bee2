// The story limit that would fit everyone in. Days are numbers here, as in projection.stet.
import time { DayNumber }
import ./editor { Book }
import ./ladder { Ladder }
import ./outlook { Outlook }
import ./pitch { Limit }
import ./projection { all_answer_in_time }

pub type Offer = limit(Limit) | none_fits

// Gives none if the story is sold or stale, or everyone fits already.
pub fn offer(ladder: Ladder, book: Book, today: DayNumber, last_useful: DayNumber) -> Offer? {
  spec is_over =
    Outlook(ladder, book, today, last_useful).status() is :sold | :stale | :stale_but_out
  claim (result is none) == (is_over or all_answer_in_time(ladder, book, today, last_useful))

  // Everyone fits with the offered limit. With one day more, or any longer, someone doesn't.
  claim if result is some(:limit(days)) {
    days < 365 and fits_with(days, ladder, book, today, last_useful) and every longer: Limit {
      if longer > days { not fits_with(longer, ladder, book, today, last_useful) }
    }
  }

  claim if result is some(:none_fits) {
    every days: Limit { not fits_with(days, ladder, book, today, last_useful) }
  }

  status = Outlook(ladder, book, today, last_useful).status()
  if status is :sold | :stale | :stale_but_out { return none }
  if everyone_fits(ladder, book, today, last_useful) { return none }

  var limited = copy ladder
  for days in reverse 1..=365 {
    limited.story_limit = days
    if everyone_fits(limited, book, today, last_useful) { return :limit(days) }
  }

  :none_fits
}

spec fn fits_with(
  story_limit: Limit,
  ladder: Ladder,
  book: Book,
  today: DayNumber,
  last_useful: DayNumber,
) -> Bool {
  all_answer_in_time(Ladder { ..ladder, story_limit }, book, today, last_useful)
}

fn everyone_fits(ladder: Ladder, book: Book, today: DayNumber, last_useful: DayNumber) -> Bool {
  claim result == all_answer_in_time(ladder, book, today, last_useful)

  // A skipped editor's turn takes no time.
  projection.turns(ladder, book, today)
    .all(turn => turn.starts == turn.ends or turn.ends <= last_useful)
}

import ./ladder { Ranking }
import ./pitch { Pitch }
import ./samples { ended, march, sample_book, sent }

fn offered(ladder: Ladder, today: Int = 1, book: Book = sample_book()) -> Offer? {
  offer(ladder, book, march(today).day_number(), march(20).day_number())
}

test "the offer is the longest story limit that fits around an own limit" {
  (ottos, expected) = each<(Limit?, Offer?)>(
    (none, :limit(7)),
    (12, :limit(2)),
    (16, :limit(1)),
    (17, :none_fits),
    (7, none),
  )
  var ladder = Ladder { waiting: ["mara", "noor", "otto", "pia"] }
  ladder.set_own_limit("otto", ottos)
  expect offered(ladder) == expected
}

test "nothing is offered for a story that's sold or stale, or has nobody waiting" {
  waiting: Ranking = ["noor", "otto", "pia"]
  expect offered(Ladder { pitches: [sent("mara", 1, ended(:sold, 9))], waiting }) is none
  expect offered(Ladder { pitches: [sent("mara", 1)], waiting }, today: 21) is none
  expect offered(Ladder { waiting }, today: 21) is none
  expect offered(Ladder { waiting }, today: 20) == :none_fits
  expect offered(Ladder {}) is none
}

test "a skipped editor needn't fit, even behind a pitch that's due too late" {
  var book = sample_book()
  if edit book.get("pia") is some(pia) { pia.takes_pitches = false }
  ladder = Ladder {
    pitches: [Pitch { ..sent("otto", 1), sent_deadline: march(25) }],
    waiting: ["pia"],
  }

  expect offered(ladder, book: book) is none
  expect offered(ladder) == :none_fits
}

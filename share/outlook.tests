import ./samples { ended, march, sample_book, sent, yes_from }

fn in_march(ladder: Ladder, today: Int, last_useful: Int, book: Book = sample_book()) -> Outlook {
  Outlook(ladder, book, march(today).day_number(), march(last_useful).day_number())
}

test "each waiting editor is in time, tight or too late" {
  ladder = Ladder { waiting: ["mara", "noor", "otto", "pia"] }
  outlook = in_march(ladder, today: 1, last_useful: each(11, 24))
  expect outlook.waiting.map(rung => rung.standing) == [:in_time, :in_time, :tight, :too_late]
  expect outlook.tries_left() == 3 and outlook.editors_left() == 4
}

test "an editor who isn't taking pitches is neither next nor counted" {
  var book = sample_book()
  if edit book.get("mara") is some(mara) { mara.takes_pitches = false }
  outlook =
    in_march(Ladder { waiting: ["mara", "otto", "pia"] }, today: 1, last_useful: 9, book: book)
  expect outlook.next()?.editor_id == "otto"
  expect outlook.tries_left() == 1 and outlook.editors_left() == 2 and outlook.cutoff == 2
}

test "a story's status follows its last pitch and the date" {
  out = Ladder { pitches: [sent("mara", 1)] }
  until_the_12th = Ladder { pitches: [Pitch { ..sent("mara", 1), sent_deadline: march(12) }] }
  (ladder, today, status) = each(
    (Ladder {}, 1, Status.needs_editors),
    (Ladder { waiting: ["mara"] }, 20, Status.ready),
    (Ladder { waiting: ["mara"] }, 21, Status.stale),
    (out, 8, Status.out),
    (out, 9, Status.overdue),
    (out, 21, Status.stale_but_out),
    (until_the_12th, 12, Status.out),
    (until_the_12th, 13, Status.times_up),
    (until_the_12th, 21, Status.stale_but_out),
    (Ladder { pitches: [sent("mara", 1, ended(:refused, 2))] }, 2, Status.needs_editors),
    (Ladder { pitches: [sent("mara", 1, ended(:sold, 2))] }, 21, Status.sold),
  )
  expect in_march(ladder, today, last_useful: 20).status() == status
}

test "if an editor is tight, the day to move on by is the last that loses nobody" {
  (ladder, last_useful) = (Ladder { waiting: ["mara", "noor", "otto", "pia"] }, each(1..=26))
  outlook = in_march(ladder, 1, last_useful)
  day = (outlook.move_on_by() else never) - march(1).day_number() + 1
  expect in_march(ladder, day, last_useful).tries_left() == outlook.tries_left()
  expect in_march(ladder, day + 1, last_useful).tries_left() == outlook.tries_left() - 1
}

test "if nobody is tight, the day to move on by is the last on which nobody would be" {
  (ladder, last_useful) = (Ladder { waiting: ["mara", "noor", "otto", "pia"] }, each(27..=30))
  day = (in_march(ladder, 1, last_useful).move_on_by() else never) - march(1).day_number() + 1
  expect in_march(ladder, day, last_useful).waiting.all(rung => rung.standing is :in_time)
  expect in_march(ladder, day + 1, last_useful).tight()?.editor_id == "pia"
}

test "a late yes sells a story at the publication of its editor's last pitch" {
  ladder = Ladder {
    pitches: [
      sent("mara", 1, ended(:refused, 2), at: "The Bugle"),
      sent("mara", 2, ended(:withdrawn, 3), at: "The Courier"),
      sent("noor", 3, ended(:refused, 4)),
    ],
    waiting: ["otto"],
    late_yes: yes_from("mara", 21),
  }

  outlook = in_march(ladder, today: 22, last_useful: 20)
  expect outlook.status() == :sold and outlook.holder()?.editor.outlet == "The Courier"
  expect outlook.rungs().map(rung => rung.standing)
    == [:ended(:refused), :ended(:withdrawn), :ended(:refused), :late_yes]
}

// The writer has flown west since they logged the pitch.
test "nobody is advised to withdraw a pitch before the day that it was sent" {
  ladder = Ladder { pitches: [sent("otto", 19)], waiting: ["pia"] }
  expect in_march(ladder, today: 18, last_useful: 20).withdraw_by() is none
}

import ./samples { ended, from_to, march, sent, yes_from }

fn sold_late() -> Ladder {
  Ladder {
    pitches: [sent("mara", 2, ended(:refused, 4)), sent("noor", 8, ended(:withdrawn, 10))],
    late_yes: yes_from("mara", 12),
    waiting: ["otto"],
  }
}

test "a pitch's days can go as far as the rungs on either side, and no further" {
  var ladder = sold_late()
  expect correct(edit ladder, 0, from_to(2, 9)) fails e and e == :ends_after_next_pitch(march(8))
  expect correct(edit ladder, 1, from_to(3, 10)) fails e and e == :sent_before_last_ending(march(4))
  expect correct(edit ladder, 1, from_to(8, 13)) fails e and e == :ends_after_late_yes(march(12))
  expect correct(edit ladder, 1, from_to(11, 10)) fails e and e == :ends_before_sent(march(11))
  expect ladder == sold_late()

  correct(edit ladder, 0, from_to(8, 8))
  correct(edit ladder, 1, from_to(8, 12))
  expect ladder == Ladder {
    ..sold_late(),
    pitches: [sent("mara", 8, ended(:refused, 8)), sent("noor", 8, ended(:withdrawn, 12))],
  }
}

test "a late yes can't go before the last pitch ended, even if that was to someone else" {
  var ladder = sold_late()
  expect correct(edit ladder, 2, Details { day: march(9) }) fails e
    and e == :sold_before_last_ending(march(10))
  correct(edit ladder, 2, Details { day: march(10), note: "$450" })
  expect ladder
    == Ladder { ..sold_late(), late_yes: LateYes { ..yes_from("mara", 10), note: "$450" } }
}

test "a day sent can't pass a deadline, even one that has been replaced" {
  (first, second, third) = each((5, 9, 12), (9, 5, 12), (12, 9, 5))
  var ladder = Ladder { waiting: ["mara"] }
  ladder.set_own_limit("mara", 4)
  ladder.send("mara", "The Ledger", march(1), deadline: march(first))
  for day in [second, third] { ladder.give_until(march(day)) }
  was = copy ladder.pitches[0]
  expect correct(edit ladder, 0, Details { sent_on: march(6) }) fails e
    and e == :sent_after_deadline(march(5))
  correct(edit ladder, 0, Details { sent_on: march(5) })
  expect ladder.pitches == [Pitch { ..was, sent_on: march(5) }]
}

test "a correction can't end a pitch, reopen one or add a rung" {
  var ladder = Ladder { pitches: [sent("mara", 2, ended(:refused, 4)), sent("noor", 8)] }
  (place, details) = each(
    (0, Details { sent_on: march(2) }),
    (0, Details { day: march(4) }),
    (1, from_to(8, 9)),
    (1, Details { sent_on: march(8), note: "Too local" }),
    (2, Details { day: march(9) }),
    (-1, from_to(1, 1)),
  )
  expect correct(edit ladder, place, details) fails Clash.not_on_rung
}

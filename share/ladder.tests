import ./pitch { Outcome }
import ./samples { ended, march, with_mara, yes_from }

test "a story goes down its ladder until it's sold" {
  var ladder = Ladder { waiting: ["mara", "noor", "otto"] }
  ladder.send("mara", "The Ledger", march(1))
  expect ladder.send("noor", "The Ledger", march(2)) fails Obstacle.still_out
  ladder.end_pitch(ended(:refused, 3))
  expect ladder.end_pitch(ended(:sold, 3)) fails Obstacle.not_out
  ladder.send("noor", "The Ledger", march(3))
  ladder.end_pitch(ended(:sold, 3))
  expect ladder.is_sold() and ladder.waiting == ["otto"]
  expect ladder.send("otto", "The Ledger", march(9)) fails Obstacle.already_sold
  expect ladder.add("pia") fails Obstacle.already_sold
}

test "dates can't run backward" {
  var ladder = with_mara()
  expect ladder.end_pitch(ended(:refused, 1)) fails Obstacle.before_pitch(_)
  ladder.end_pitch(ended(:withdrawn, 6))
  expect ladder.send("noor", "The Ledger", march(5)) fails Obstacle.before_last_ending(_)
}

test "undoing takes back an ending, and then its pitch" {
  var ladder = with_mara()
  ladder.end_pitch(ended(each(Outcome.refused, Outcome.withdrawn, Outcome.sold), 4))
  ladder.undo()
  expect ladder == with_mara()
  ladder.undo()
  expect ladder == Ladder { waiting: ["mara", "noor", "otto", "pia"] }
  expect ladder.undo() fails Obstacle.nothing_to_undo
}

test "an editor can be tried again, but never waits twice" {
  var ladder = with_mara()
  expect ladder.add(each("mara", "otto")) fails Obstacle.already_on_ladder
  ladder.end_pitch(ended(:withdrawn, 4))
  ladder.add("mara")
  expect ladder.waiting == ["noor", "otto", "pia", "mara"]
  ladder.undo()
  ladder.undo()
  expect ladder.waiting == ["mara", "noor", "otto", "pia"]
}

test "an undone pitch's editor goes above anyone whom it had skipped" {
  var ladder = Ladder { waiting: ["mara", "noor", "otto"] }
  ladder.send("noor", "The Ledger", march(1))
  ladder.undo()
  expect ladder == Ladder { waiting: ["noor", "mara", "otto"] }
}

test "a move puts an editor above another, or last" {
  var ladder = with_mara()
  ladder.move("pia", above: "noor")
  expect ladder.waiting == ["pia", "noor", "otto"]
  ladder.move("pia", above: "otto")
  expect ladder.waiting == ["noor", "pia", "otto"]
  ladder.move("noor", above: none)
  ladder.move("mara", above: "pia")
  ladder.move("pia", above: "pia")
  expect ladder.waiting == ["pia", "otto", "noor"]
}

test "a ladder has at most 50 rungs, counting those already tried" {
  var ladder = with_mara()
  for number in 5..=50 { ladder.add("editor {number}") }
  expect ladder.add("one more") fails Obstacle.ladder_is_full
}

test "a late yes needs an editor who was pitched, and a story that's free" {
  var ladder = with_mara()
  expect ladder.sell_late(yes_from("mara", 5)) fails Obstacle.still_out
  ladder.end_pitch(ended(each(Outcome.refused, Outcome.withdrawn), 5))
  expect ladder.sell_late(yes_from("mara", 4)) fails Obstacle.before_last_ending(_)
  expect ladder.sell_late(yes_from("noor", 5)) fails Obstacle.never_pitched
  ladder.sell_late(yes_from("mara", 5))
  expect ladder.sell_late(yes_from("mara", 6)) fails Obstacle.already_sold
  expect ladder.send("noor", "The Ledger", march(6)) fails Obstacle.already_sold
  expect ladder.end_pitch(ended(:sold, 6)) fails Obstacle.not_out
  expect ladder.add("quinn") fails Obstacle.already_sold
}

test "a late yes fits a full ladder and takes its editor's place, and undo takes back the sale alone" {
  var ladder = with_mara()
  ladder.end_pitch(ended(:withdrawn, 4))
  for number in 5..=49 { ladder.add("editor {number}") }
  without_mara = copy ladder
  ladder.add("mara")
  ladder.sell_late(yes_from("mara", 9))
  expect ladder == Ladder { ..without_mara, late_yes: yes_from("mara", 9) }
  ladder.undo()
  expect ladder == without_mara
}

test "an own limit follows a move, and goes when its editor is taken off" {
  var ladder = with_mara()
  expect ladder.set_own_limit(each("mara", "quinn"), 5) fails Obstacle.not_waiting
  ladder.set_own_limit("otto", 5)
  ladder.move("otto", above: "noor")
  expect ladder.waiting[0] == "otto" and ladder.own_limits.get("otto") == 5
  ladder.remove("otto")
  ladder.add("otto")
  expect ladder.own_limits.is_empty()
}

test "undoing a pitch brings back the limit that its editor had then, and not a later one" {
  var ladder = Ladder { waiting: ["otto", "pia"] }
  ladder.set_own_limit("otto", each<Limit?>(5, none))
  unsent = copy ladder
  ladder.send("otto", "Longhand", march(1))
  ladder.end_pitch(ended(:withdrawn, 2))
  ladder.add("otto")
  expect ladder.own_limits.is_empty()
  ladder.set_own_limit("otto", 9)
  for _ in 0..2 { ladder.undo() }
  expect ladder == unsent
}

test "a late yes takes its editor's own limit with their place" {
  var ladder = with_mara()
  ladder.end_pitch(ended(:withdrawn, 4))
  ladder.add("mara")
  ladder.set_own_limit("mara", 5)
  ladder.sell_late(yes_from("mara", 9))
  ladder.undo()
  ladder.add("mara")
  expect ladder.own_limits.is_empty()
}

test "a new deadline needs an open pitch, and a different day that isn't before the one sent" {
  var ladder = Ladder { waiting: ["mara"] }
  expect ladder.give_until(march(5)) fails Obstacle.not_out
  ladder.send("mara", "The Ledger", march(2), deadline: march(5))
  expect ladder.give_until(march(1)) fails Obstacle.before_pitch(_)
  expect ladder.give_until(march(5)) fails Obstacle.same_deadline
  for day in [2, 5] { ladder.give_until(march(day)) }
  ladder.end_pitch(ended(:refused, 3))
  expect ladder.give_until(march(9)) fails Obstacle.not_out
}

test "a pitch takes ten new deadlines besides its own, and undo takes them back one at a time" {
  var ladder = Ladder { waiting: ["mara", "noor"] }
  ladder.send("mara", "The Ledger", march(1), deadline: march(10))
  for day in 11..=20 { ladder.give_until(march(day)) }
  expect ladder.give_until(march(21)) fails Obstacle.too_many_deadlines
  ladder.end_pitch(ended(:withdrawn, 4))
  for day in reverse 10..=20 {
    ladder.undo()
    expect ladder.open_pitch()?.deadline() == march(day) and ladder.waiting == ["noor"]
  }
}

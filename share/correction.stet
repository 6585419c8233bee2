// Putting right the days and the note on a rung that has been logged.
import ./ladder { Ladder }
import ./pitch { Day, Ending, LateYes, Pitch, Remark }

pub type Logged = pitch(Pitch) | late_yes(LateYes)

// Places count from 0, and a late yes has the one after the last pitch.
pub fn logged_at(ladder: Ladder, place: Int) -> Logged? {
  if place == ladder.pitches.size { return :late_yes(try ladder.late_yes) }
  :pitch(try ladder.pitches.get(place))
}

// How often each place has changed. This tells a rung that was undone and logged again, or
// corrected and put back, from one that was left alone.
pub data Revisions { counts: List<Int> = [] }

pub fn Revisions.at(self, place: Int) -> Int { @counts.get(place) else 0 }

pub fn Revisions.after(self, was: Ladder, now: Ladder) -> Revisions {
  places = max(@counts.size, max(was.pitches.size, now.pitches.size) + 1)
  counts = List.filled_by(places, place => {
    if logged_at(was, place) == logged_at(now, place) { @at(place) } else { @at(place) + 1 }
  })

  Revisions { counts }
}

// All that can be corrected. A late yes has no day sent, and an open pitch has nothing else.
pub data Details {
  sent_on: Day? = none,
  day: Day? = none,  // When the pitch ended, or the late yes came.
  note: Remark = "",
}

pub fn Logged.details(self) -> Details {
  match self {
    :pitch(pitch) => Details {
      sent_on: pitch.sent_on,
      day: pitch.ending?.day,
      note: pitch.ending?.note else "",
    }
    :late_yes(sale) => Details { day: sale.day, note: sale.note }
  }
}

// Why a correction can't be made.
pub type Clash =
  | not_on_rung  // The details are for another kind of rung, or nothing is logged there.
  | sent_before_last_ending(Day)
  | sent_after_deadline(Day)
  | ends_before_sent(Day)
  | ends_after_next_pitch(Day)
  | ends_after_late_yes(Day)
  | sold_before_last_ending(Day)

// The other rungs never move to make room, and nor does a deadline.
pub fn correct(edit ladder: Ladder, place: Int, details: Details) {
  match logged_at(ladder, place) else fail Clash.not_on_rung {
    :pitch(saved) => {
      corrected = with_details(saved, details)
      check_is_in_order(ladder, place, corrected)
      ladder.pitches[place] = corrected
    }
    :late_yes(saved) => {
      Details { sent_on: none, day: some(day), note } = details else fail Clash.not_on_rung
      if ladder.pitches.last()?.ending is some(last) and day < last.day {
        fail Clash.sold_before_last_ending(last.day)
      }

      ladder.late_yes = LateYes { ..saved, day, note }
    }
  }
}

fn with_details(saved: Pitch, details: Details) -> Pitch {
  sent_on = details.sent_on else fail Clash.not_on_rung
  ending: Ending? = match (saved.ending, details.day) {
    (some(_), some(day)) if day < sent_on => fail Clash.ends_before_sent(sent_on)
    (some(was), some(day)) => Ending { ..was, day, note: details.note }
    (none, none) if details.note.is_empty() => none
    else => fail Clash.not_on_rung
  }

  // A deadline that has been replaced counts too, since an undo can bring it back.
  if saved.earliest_deadline() is some(deadline) and deadline < sent_on {
    fail Clash.sent_after_deadline(deadline)
  }

  Pitch { ..saved, sent_on, ending }
}

fn check_is_in_order(ladder: Ladder, place: Int, corrected: Pitch) {
  if ladder.pitches.get(place - 1)?.ending is some(last) and corrected.sent_on < last.day {
    fail Clash.sent_before_last_ending(last.day)
  }

  ending = corrected.ending else return
  if ladder.pitches.get(place + 1) is some(next) and next.sent_on < ending.day {
    fail Clash.ends_after_next_pitch(next.sent_on)
  }

  if ladder.late_yes is some(sale) and sale.day < ending.day {
    fail Clash.ends_after_late_yes(sale.day)
  }
}

// Putting right the days and the note on a rung that has been logged.
import ./ladder { Ladder }
import ./pitch { Day, Ending, LateYes, Pitch, Remark }

pub type Logged = pitch(Pitch) | late_yes(LateYes)

// Places count from 0, and a late yes has the one after the last pitch.
pub fn logged_at(ladder: Ladder, place: Int) -> Logged? {
  claim match result {
    some(:pitch(pitch)) => ladder.pitches.get(place) == pitch
    some(:late_yes(sale)) => place == ladder.pitches.size and ladder.late_yes == sale
    none => ladder.pitches.get(place) is none
      and (place != ladder.pitches.size or ladder.late_yes is none)
  }

  if place == ladder.pitches.size { return :late_yes(try ladder.late_yes) }
  :pitch(try ladder.pitches.get(place))
}

// How often each place has changed. This tells a rung that was undone and logged again, or
// corrected and put back, from one that was left alone.
pub data Revisions { counts: List<Int> = [] }

pub fn Revisions.at(self, place: Int) -> Int { @counts.get(place) else 0 }

pub fn Revisions.after(self, was: Ladder, now: Ladder) -> Revisions {
  claim result.counts_changes(self, was, now)

  places = max(@counts.size, max(was.pitches.size, now.pitches.size) + 1)
  counts = List.filled_by(places, place => {
    if logged_at(was, place) == logged_at(now, place) { @at(place) } else { @at(place) + 1 }
  })

  Revisions { counts }
}

// Whether each place has gone up by one if it changed, and is otherwise as it was.
pub spec fn Revisions.counts_changes(self, before: Revisions, was: Ladder, now: Ladder) -> Bool {
  opaque

  every place: Int {
    @at(place) - before.at(place)
      == (if logged_at(was, place) == logged_at(now, place) { 0 } else { 1 })
  }
}

// All that can be corrected. A late yes has no day sent, and an open pitch has nothing else.
pub data Details {
  sent_on: Day? = none,
  day: Day? = none,  // When the pitch ended, or the late yes came.
  note: Remark = "",
}

pub fn Logged.details(self) -> Details {
  match self {
    :pitch(pitch) => Details {
      sent_on: pitch.sent_on,
      day: pitch.ending?.day,
      note: pitch.ending?.note else "",
    }
    :late_yes(sale) => Details { day: sale.day, note: sale.note }
  }
}

// Why a correction can't be made.
pub type Clash =
  | not_on_rung  // The details are for another kind of rung, or nothing is logged there.
  | sent_before_last_ending(Day)
  | sent_after_deadline(Day)
  | ends_before_sent(Day)
  | ends_after_next_pitch(Day)
  | ends_after_late_yes(Day)
  | sold_before_last_ending(Day)

// Whether these are details for that kind of rung, with days that keep the whole story in order.
pub spec fn fits(ladder: Ladder, place: Int, details: Details) -> Bool {
  if place == ladder.pitches.size {
    return ladder.late_yes is not none
      and details.sent_on is none
      and details.day is some(day)
      and every pitch in ladder.pitches { pitch.is_back_by(day) }
  }

  saved = ladder.pitches.get(place) else return false
  sent_on = details.sent_on else return false
  (every earlier in 0..place { ladder.pitches[earlier].is_back_by(sent_on) })
    and sent_on <= (saved.sent_deadline else sent_on)
    and (every deadline in saved.new_deadlines { sent_on <= deadline })
    and (if details.day is some(day) {
      saved.ending is not none
        and sent_on <= day <= (ladder.late_yes?.day else day)
        and every later in place + 1..ladder.pitches.size { day <= ladder.pitches[later].sent_on }
    } else {
      saved.ending is none and details.note == ""
    })
}

// Whether `now` is `was`, with those details on that rung and no other change.
pub spec fn is_corrected(now: Ladder, was: Ladder, place: Int, details: Details) -> Bool {
  opaque

  rest_is_kept = identical(now.waiting, was.waiting)
    and now.story_limit == was.story_limit
    and identical(now.own_limits, was.own_limits)
    and now.pitches.size == was.pitches.size
    and every i, other in was.pitches { i == place or identical(now.pitches[i], other) }
  if not rest_is_kept { return false }

  if was.pitches.get(place) is some(before) {
    after = now.pitches[place]
    (after.sent_on == details.sent_on and after.ending?.day == details.day)
      and (after.ending?.note else "") == details.note
      and after.ending?.outcome == before.ending?.outcome
      and (after.editor_id == before.editor_id and after.outlet == before.outlet)
      and (after.own_limit == before.own_limit and after.sent_deadline == before.sent_deadline)
      and after.new_deadlines == before.new_deadlines
      and now.late_yes == was.late_yes
  } else {
    now.late_yes is some(sale)
      and (sale.day == details.day and sale.note == details.note)
      and sale.editor_id == was.late_yes?.editor_id
  }
}

// The other rungs never move to make room, and nor does a deadline.
pub fn correct(edit ladder: Ladder, place: Int, details: Details) {
  claim succeeds == fits(old ladder, place, details)
  claim if succeeds {
    is_corrected(ladder, old ladder, place, details)
  } else {
    identical(ladder, old ladder)
  }

  // No story is sold, unsold or handed to another editor by a correction.
  claim ladder.is_sold() == old ladder.is_sold()
  claim ladder.open_pitch()?.editor_id == old ladder.open_pitch()?.editor_id
  claim ladder.holder_is_waiting() == old ladder.holder_is_waiting()

  // The log ends on the day that it did, or on one that was just given.
  claim [old ladder.last_logged(), details.sent_on, details.day].has(ladder.last_logged())
  claim never panics

  match logged_at(ladder, place) else fail Clash.not_on_rung {
    :pitch(saved) => {
      corrected = with_details(saved, details)
      check_is_in_order(ladder, place, corrected)
      ladder.pitches[place] = corrected
    }
    :late_yes(saved) => {
      Details { sent_on: none, day: some(day), note } = details else fail Clash.not_on_rung
      if ladder.pitches.last()?.ending is some(last) and day < last.day {
        fail Clash.sold_before_last_ending(last.day)
      }

      ladder.late_yes = LateYes { ..saved, day, note }
    }
  }
}

fn with_details(saved: Pitch, details: Details) -> Pitch {
  sent_on = details.sent_on else fail Clash.not_on_rung
  ending: Ending? = match (saved.ending, details.day) {
    (some(_), some(day)) if day < sent_on => fail Clash.ends_before_sent(sent_on)
    (some(was), some(day)) => Ending { ..was, day, note: details.note }
    (none, none) if details.note.is_empty() => none
    else => fail Clash.not_on_rung
  }

  // A deadline that has been replaced counts too, since an undo can bring it back.
  if saved.earliest_deadline() is some(deadline) and deadline < sent_on {
    fail Clash.sent_after_deadline(deadline)
  }

  Pitch { ..saved, sent_on, ending }
}

fn check_is_in_order(ladder: Ladder, place: Int, corrected: Pitch) {
  if ladder.pitches.get(place - 1)?.ending is some(last) and corrected.sent_on < last.day {
    fail Clash.sent_before_last_ending(last.day)
  }

  ending = corrected.ending else return
  if ladder.pitches.get(place + 1) is some(next) and next.sent_on < ending.day {
    fail Clash.ends_after_next_pitch(next.sent_on)
  }

  if ladder.late_yes is some(sale) and sale.day < ending.day {
    fail Clash.ends_after_late_yes(sale.day)
  }
}

// Nothing calls this. It proves that a correction leaves no trace once it's been reversed.
pub fn correcting_again_restores(ladder: Ladder, place: Int, details: Details) -> Bool
    fails nothing {
  claim result

  saved = logged_at(ladder, place)?.details() else return true
  var changed = copy ladder
  correct(edit changed, place, details) catch _ { return true }
  prove fits(changed, place, saved)
  correct(edit changed, place, saved) catch _ { return false }
  changed == ladder
}

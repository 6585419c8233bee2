// Putting right a rung's days and its note.
part of ladders

export mutation correct(
  user: User,
  edit db: State,
  edit tx: Tx,
  seen: Seen<OpenedRung>,
  details: Details,
) {
  spec id = seen.value.story_id
  claim if old saved_story(db, user, id) is some(was) {
    succeeds == may_correct(was, seen.value, details, calendar.latest_today(tx.now))
  }

  claim if succeeds {
    old saved_ladder(db, user, id) is some(was)
      and saved_ladder(db, user, id) is some(now)
      and correction.is_corrected(now, was, seen.value.place, details)
  }

  claim if fails { identical(db.stories, old db.stories) }
  claim only_ladder_differs(old db, db, user, id)
  claim if succeeds {
    keeps_the_rules(old db, db, user, id, today: calendar.latest_today(tx.now))
  }

  saved = access.own_story(db, user, seen.value.story_id)
  save_ladder(edit db, user, seen.value.story_id, corrected_ladder(saved, seen, details, tx.now))
}

// Whether a form's rung is still as it opened, and its details are allowed.
spec fn may_correct(saved: Story, opened: OpenedRung, details: Details, today: time.Date) -> Bool {
  opaque

  was = opened.logged?.details()
  opened.logged == correction.logged_at(saved.ladder, opened.place)
    and opened.revision == saved.revisions.at(opened.place)
    and correction.fits(saved.ladder, opened.place, details)
    and is_kept_or_by(details.sent_on, was?.sent_on, today)
    and is_kept_or_by(details.sent_on, was?.sent_on, saved.idea.last_useful)
    and is_kept_or_by(details.day, was?.day, today)
}

// Whether a day has been left alone, or else is no later than `latest`.
spec fn is_kept_or_by(day: Day?, saved: Day?, latest: time.Date) -> Bool {
  day == saved or (day is some(changed) and changed <= latest)
}

fn corrected_ladder(saved: Story, seen: Seen<OpenedRung>, details: Details, now: Moment) -> Ladder {
  claim succeeds == may_correct(saved, seen.value, details, calendar.latest_today(now))
  claim if succeeds {
    correction.is_corrected(result, saved.ladder, seen.value.place, details)
  }

  claim if succeeds {
    may_replace(result, saved.ladder, calendar.latest_today(now))
  }

  current = OpenedRung(seen.value.story_id, seen.value.place, saved.ladder, saved.revisions)
  seen.check_unchanged(current, message: rung_has_changed)

  // A day that's left alone stands, even if the last useful date or the clock has gone back since.
  was = current.logged?.details()
  if details.sent_on is some(sent_on) and sent_on != was?.sent_on {
    check_has_come(sent_on, now, field: "sent_on")
    check_is_useful(sent_on, saved.idea.last_useful, field: "sent_on")
  }

  if details.day is some(day) and day != was?.day { check_has_come(day, now) }

  var ladder = copy saved.ladder
  correction.correct(edit ladder, current.place, details) catch clash { fail explain_clash(clash) }
  ladder
}

// Setting a story's limit, and a waiting editor's own.
part of ladders

// What a limit's form edits. With no days, there's no limit.
pub data LimitSetting { days: Limit? }

export mutation set_story_limit(
  user: User,
  edit db: State,
  id: Text,
  change: Edit<LimitSetting>,
) -> LimitSetting {
  claim if old saved_ladder(db, user, id) is some(was) {
    if typed_over(was.story_limit, change) is some(typed) {
      succeeds and saved_ladder(db, user, id) == Ladder { ..was, story_limit: typed.days }
    } else {
      fails
    }
  }

  claim only_ladder_differs(old db, db, user, id)
  claim if succeeds { keeps_the_rules(old db, db, user, id, today: none) }

  var ladder = access.own_story(db, user, id).ladder
  setting = change.over(LimitSetting { days: ladder.story_limit })
  ladder.story_limit = setting.days
  save_ladder(edit db, user, id, ladder)
  setting
}

export mutation set_own_limit(
  user: User,
  edit db: State,
  id: Text,
  editor_id: Text,
  change: Edit<LimitSetting>,
) -> LimitSetting {
  claim if old saved_ladder(db, user, id) is some(was) {
    if was.waiting.has(editor_id)
        and typed_over(was.own_limits.get(editor_id), change) is some(typed) {
      succeeds
        and saved_ladder(db, user, id) is some(now)
        and now.own_limits.get(editor_id) == typed.days
        and now.keeps_limits_except(editor_id, was)
        and identical(now.pitches, was.pitches)
        and now.late_yes == was.late_yes
        and now.waiting == was.waiting
    } else {
      fails
    }
  }

  claim only_ladder_differs(old db, db, user, id)
  claim if succeeds { keeps_the_rules(old db, db, user, id, today: none) }

  var ladder = access.own_story(db, user, id).ladder
  setting = change.over(LimitSetting { days: ladder.own_limits.get(editor_id) })
  ladder.set_own_limit(editor_id, setting.days) catch obstacle { fail explain(obstacle) }
  save_ladder(edit db, user, id, ladder)
  setting
}

// What the writer typed, unless their form began from some other limit than this.
spec fn typed_over(saved: Limit?, change: Edit<LimitSetting>) -> LimitSetting? {
  some(change.over(LimitSetting { days: saved }) catch _ { return none })
}

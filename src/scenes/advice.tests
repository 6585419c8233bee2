// The day that a writer is advised to act by, and the warnings that come with it.
import test_tabs
import server/scenarios
import /share/samples { bees, march }
import /share/story { Idea }
import /src/account { joined }
import /src/helpers/book { fill_book }
import /src/helpers/clock { jump_to }
import /src/helpers/story_page { open_story, status, summary }
import /src/helpers/test_story { TestStory }
import /src/main { play }

with scenarios, test_tabs

test "a writer is told to send a story while its editor could still answer in time" {
  (today, advised) = each(
    (1, "Send it by Mar 6 to leave time for Otto."),
    (6, "Send it today to leave time for Otto."),
    (7, "Send it by Mar 20. Otto would usually answer too late."),
  )
  play(() => {
    ids = fill_book()
    mine = TestStory(joined("ann"), [ids.otto])
    jump_to(march(today))
    expect summary(open_story(mine)) == ["1 of 1", "Pitch Otto at Longhand", advised]
  })
}

test "the day to send or move on by leaves time for every editor's answer" {
  play(() => {
    ids = fill_book()
    tab = open_story(TestStory(joined("ann"), [ids.mara, ids.noor, ids.pia]))
    expect summary(tab)[2] == "Send it by Mar 8 to leave time for all 3 tries."
    for step in ["I've pitched it", "Log the pitch"] { tab.click(step) }
    expect summary(tab)[2]
      == "An answer is due in 7 days. If none comes, move on by Mar 15 to leave time for both tries."
  })
}

test "the advice names an editor who is tight, and promises no time for them" {
  play(() => {
    ids = fill_book()
    tab = open_story(TestStory(joined("ann"), [ids.mara, ids.noor, ids.otto, ids.pia]))
    expect summary(tab) == [
      "3 of 4",
      "Pitch Mara at The Ledger",
      "Send it by Mar 10. Otto would usually answer too late.",
    ]
  })
}

test "the advice says if an answer is due after the last useful date, until the story is stale" {
  (last_useful, today, advised) = each(
    (
      14,
      1,
      "An answer is due in 14 days, after the last useful date. Nobody else is waiting for it.",
    ),
    (15, 1, "An answer is due in 14 days. Nobody else is waiting for it."),
    (
      2,
      2,
      "An answer is due in 13 days, after the last useful date. Nobody else is waiting for it.",
    ),
    (2, 3, "Its last useful date has passed. Withdraw it, or log their answer."),
  )
  play(() => {
    ids = fill_book()
    mine = TestStory(joined("ann"), [ids.otto], Idea { ..bees(), last_useful: march(last_useful) })
    mine.pitch(march(1))
    jump_to(march(today))
    expect summary(open_story(mine)) == ["With Otto at Longhand", advised]
  })
}

test "if the open pitch leaves no try, the writer is told when they'd have to withdraw it" {
  early = "which is before the deadline that you gave."
  (today, limit, advised) = each<(Int, Int?, Text)>(
    (1, none, "by Mar 18, {early}"),
    (18, none, "today, {early}"),
    (19, none, "by Mar 20, {early} Pia would usually answer too late."),
    (1, 6, "by Mar 14, {early}"),
    (15, 6, "by Mar 20, {early} Pia's limit runs past the last useful date."),
  )
  play(() => {
    ids = fill_book()
    mine = TestStory(joined("ann"), [ids.otto, ids.pia])
    mine.limit_editor(ids.pia, limit)
    mine.pitch(march(1), deadline: march(25))
    jump_to(march(today))
    expect summary(open_story(mine)) == [
      "0 of 1",
      "With Otto at Longhand",
      "An answer is due in {25 - today} days, after the last useful date. To try Pia, you'd have to withdraw it {advised}",
    ]
  })
}

test "a stale story's status says so before it says that time's up" {
  play(() => {
    ids = fill_book()
    mine = TestStory(joined("ann"), [ids.otto, ids.pia])
    mine.pitch(march(1), deadline: march(25))
    jump_to(march(26))
    expect status(open_story(mine)) == "Stale, still out"
  })
}

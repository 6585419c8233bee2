// A device's timers stop while it sleeps, so when it wakes, only its clock has moved on.
import test_tabs { css }
import time { Date }
import server/scenarios { checkpoint, move_clock, wait }
import /share/pitch { Day }
import /share/story { Idea }
import /src/account { joined }
import /src/editors { fill_book }
import /src/ladders { TestStory }
import /src/main { play }
import /src/stories { bees }
import ./ranking { open_story, verdicts }

with scenarios, test_tabs

pub fn january(day: Int) -> Day { Date { year: 2027, month: 1, day } }

// Sets the clock to noon on that day.
pub fn jump_to(day: Date) {
  move_clock(day.start_of_day() + 12h - Moment.epoch() - Duration.from_ms(checkpoint().at))
}

test "a refusal and a pitch that are logged on waking have the new day" {
  play(() => {
    jump_to(january(7))
    ids = fill_book()
    mine =
      TestStory(joined("ann"), [ids.mara, ids.noor], Idea { ..bees(), last_useful: january(20) })
    mine.limit_story(2)
    mine.pitch(january(4))
    tab = open_story(mine)

    jump_to(january(8))
    for step in ["Refused", "Log the refusal"] { tab.click(step) }
    expect verdicts(tab)[0] == "Refused after 4 days"
    tab.click("I've pitched it")
    expect (tab.value("Sent on"), tab.value("Deadline")) == ("2027-01-08", "2027-01-10")
  })
}

test "the list has the new day two seconds after waking" {
  play(() => {
    jump_to(january(7))
    (ids, ann) = (fill_book(), joined("ann"))
    _ = TestStory(ann, [ids.mara], Idea { ..bees(), last_useful: january(7) })
    tab = ann.open_tab("/")
    expect tab.is_visible("Thu, Jan 7, 2027") and tab.is_visible("Ready to pitch")

    jump_to(january(8))
    wait(2s)
    expect tab.is_visible("Fri, Jan 8, 2027")
    expect tab.texts(css("[role=tab]")) == ["In play (0)", "Sold (0)", "Stale (1)"]
  })
}

// The deadline that a pitch is sent with.
import test_tabs { css }
import server/scenarios { kill, start, wait }
import /share/editor { Editor }
import /share/samples { mara, march }
import /src/account { joined }
import /src/helpers/book { change_entry, fill_book }
import /src/helpers/clock { jump_to }
import /src/helpers/story_page { open_story, status, summary, turn_dates, type_limit, verdicts }
import /src/helpers/test_story { TestStory, all_four }
import /src/main { play }

with scenarios, test_tabs

test "when time's up it's the writer's move, even if nobody else is waiting" {
  (waiting, timing) = each((1, " by Mar 17 to leave time for Noor."), (0, "."))
  play(() => {
    ids = fill_book()
    mine = TestStory(joined("ann"), [ids.mara, ids.noor][..1 + waiting])
    mine.pitch(march(1), deadline: march(5))
    jump_to(march(6))
    tab = open_story(mine)
    expect status(tab) == "Time's up"
    expect summary(tab).last()
      == "Their deadline was yesterday. Give them more time, or withdraw it{timing}"
    tab.click("Stories")
    expect tab.texts(css("[aria-label='Your move'] .badge")) == ["Time's up"]
  })
}

test "a suggested deadline stays put through edits to the book and the limit, and a restart" {
  play(() => {
    ids = fill_book()
    mine = all_four(ids)
    mine.limit_story(4)
    tab = open_story(mine)
    tab.click("I've pitched it")
    expect tab.value("Deadline") == "2027-03-05"
    tab.click("Log the pitch")
    change_entry(ids.mara, mara, Editor { ..mara, wait_days: 2 })
    type_limit(tab, "Story limit: 4 days", "")
    kill()
    start([])
    tab.reload()
    expect turn_dates(tab)[0] == "Mar 1 – Mar 5" and verdicts(tab)[0] == "Answer due in 4 days"
    expect tab.texts(css(".deadline")) == ["Deadline Mar 5"]
    tab.close()

    jump_to(march(5))
    later = open_story(mine)
    expect status(later) == "Awaiting answer"
    jump_to(march(6))
    wait(2s)
    expect status(later) == "Time's up" and turn_dates(later)[1] == "Mar 6 – Mar 9"
    expect not later.is_visible("I've pitched it")
    expect mine.pitch(march(6)) fails e and e.message.contains("Another editor has this story")
  })
}

test "an own limit follows a drag and suggests a deadline, and an undo brings it back" {
  play(() => {
    ids = fill_book()
    mine = all_four(ids)
    jump_to(march(3))
    tab = open_story(mine)
    type_limit(tab, "Set a limit for Otto", "5")
    tab.press_in(css(".waiting > li:nth-child(3) > button"), "space")
    for key in ["up", "up", "space"] { tab.press(key) }
    expect turn_dates(tab)[0] == "Mar 3 – Mar 8"

    tab.click("I've pitched it")
    expect tab.value("Deadline") == "2027-03-08"
    tab.type("Sent on", "2027-03-02")
    expect tab.value("Deadline") == "2027-03-07"
    tab.type("Deadline", "2027-03-09")
    tab.type("Sent on", "2027-03-01")
    tab.click("Log the pitch")
    expect turn_dates(tab)[0] == "Mar 1 – Mar 9"

    for step in ["Undo the pitch", "Take it back"] { tab.click(step) }
    expect tab.texts(css(".who small"))[0] == "Longhand · usually 14 days, own limit 5 days"
    tab.click("Take Otto off the ladder")
    tab.type("Add an editor", "otto")
    tab.press("enter")
    expect turn_dates(tab)[3] == "Mar 15 – Mar 29"
  })
}

test "a deadline that's cleared stays cleared, and the pitch goes by the usual wait" {
  (is_changed_first, is_by_button) = (each(true, false), each(true, false))
  play(() => {
    mine = all_four(fill_book())
    mine.limit_story(4)
    jump_to(march(2))
    tab = open_story(mine)
    tab.click("I've pitched it")
    if is_changed_first { tab.type("Deadline", "2027-03-09") }
    if is_by_button { tab.click("Clear the deadline") } else { tab.type("Deadline", "") }
    tab.type("Sent on", "2027-03-01")
    tab.click("Log the pitch")
    expect turn_dates(tab)[0] == "Mar 1 – Mar 8" and tab.count(css(".deadline")) == 0
  })
}

test "with no limit that applies, a deadline isn't suggested, but can be given" {
  play(() => {
    mine = all_four(fill_book())
    mine.limit_story(7)
    tab = open_story(mine)
    tab.click("I've pitched it")
    expect tab.value("Deadline") == ""
    tab.type("Deadline", "2027-02-28")
    tab.click("Log the pitch")
    expect tab.is_visible("A deadline can't be before the day sent, March 1, 2027.")
    tab.type("Deadline", "2027-03-01")
    tab.click("Log the pitch")
    expect verdicts(tab)[0] == "Answer due today"
  })
}

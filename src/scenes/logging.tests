// Logging a pitch and how it ended, and undoing those.
import test_tabs { css }
import time { Date }
import server/scenarios { kill, start, wait }
import /share/editor { Editor }
import /share/samples { bees, ended, march, noor, sent }
import /share/story { Idea }
import /src/account { joined }
import /src/helpers/book { change_entry, fill_book }
import /src/helpers/clock { jump_to }
import /src/helpers/story_page { mark, names_and_mark, open_story, summary, turn_dates, verdicts }
import /src/helpers/test_story { TestStory, all_four }
import /src/ladders
import /src/main { play }

with scenarios, test_tabs

test "an early refusal moves every turn forward, and brings another editor into reach" {
  play(() => {
    ids = fill_book()
    mine = TestStory(joined("ann"), [ids.mara, ids.otto, ids.noor, ids.pia])
    jump_to(march(4))
    tab = open_story(mine)
    expect summary(tab) == [
      "2 of 4",
      "Pitch Mara at The Ledger",
      "Send it by Mar 13. Otto would usually answer too late.",
    ]

    tab.click("I've pitched it")
    tab.type("Sent on", "2027-03-02")
    tab.click("Log the pitch")
    expect turn_dates(tab)
      == ["Mar 2 – Mar 9", "Mar 9 – Mar 23", "Mar 23 – Mar 26", "Mar 26 – Mar 28"]
    expect names_and_mark(tab) == ["Mara", "Otto", mark, "Noor", "Pia"]
    expect summary(tab) == [
      "1 of 3",
      "With Mara at The Ledger",
      "An answer is due in 5 days. If none comes, move on by Mar 20. Otto would usually answer too late.",
    ]

    tab.click("Refused")
    tab.type("Note", "Ran one last week")
    tab.click("Log the refusal")
    expect turn_dates(tab)
      == ["Mar 2 – Mar 4", "Mar 4 – Mar 18", "Mar 18 – Mar 21", "Mar 21 – Mar 23"]
    expect names_and_mark(tab) == ["Mara", "Otto", "Noor", mark, "Pia"]
    expect verdicts(tab)
      == ["Refused after 2 days", "In time", "Tight: may answer too late", "1 day too late"]
    expect tab.texts(css(".rails")) == ["1", "2", "3", "4"]
    expect summary(tab)[0] == "2 of 3" and tab.is_visible("Ran one last week")
  })
}

test "a writer withdraws from a silent editor, and sells to the next after a restart" {
  play(() => {
    ids = fill_book()
    mine = TestStory(joined("ann"), [ids.noor, ids.otto, ids.pia])
    mine.pitch(march(1))
    jump_to(march(6))
    tab = open_story(mine)
    expect verdicts(tab)[0] == "2 days overdue" and turn_dates(tab)[1] == "Mar 6 – Mar 20"
    expect summary(tab)[2]
      == "An answer was due 2 days ago. Nudge them, or move on today. Pia would usually answer too late."
    expect not tab.is_visible("I've pitched it")

    for step in ["Withdrawn", "Log the withdrawal", "I've pitched it", "Log the pitch"] {
      tab.click(step)
    }

    kill()
    start([])
    tab.reload()
    tab.click("Sold")
    tab.click("Log the sale")
    expect summary(tab) == ["Sold to Otto at Longhand", "It took 2 pitches."]
    expect verdicts(tab) == ["Withdrawn after 5 days", "Sold the same day"]
    expect not tab.is_visible("I've pitched it") and not tab.is_visible("Add an editor")

    tab.click("Undo the sale")
    tab.click("Take it back")
    expect verdicts(tab)[1] == "Answer due in 14 days"
    tab.click("Undo the pitch")
    tab.click("Take it back")
    expect summary(tab)[1] == "Pitch Otto at Longhand"
  })
}

test "an undo asks first, and then says what it took back" {
  play(() => {
    mine = all_four(fill_book())
    mine.pitch(march(1))
    mine.end(ended(:refused, 1))
    tab = open_story(mine)
    tab.click("Undo the refusal")
    tab.press("escape")
    expect verdicts(tab)[0] == "Refused the same day"

    for step in ["Undo the refusal", "Take it back"] { tab.click(step) }
    expect tab.is_visible("Took back the refusal that you logged for Mara.")
    expect verdicts(tab)[0] == "Answer due in 7 days"
  })
}

test "an editor who gets a story back by an undo takes no second turn" {
  play(() => {
    (ids, ann) = (fill_book(), joined("ann"))
    mine = TestStory(ann, [ids.otto])
    mine.pitch(march(1))
    mine.end(ended(:withdrawn, 1))
    for editor_id in [ids.otto, ids.pia] { ann.send(Server.ladders.add(mine.id, editor_id)) }

    tab = open_story(mine)
    tab.click("Undo the withdrawal")
    tab.click("Take it back")
    expect names_and_mark(tab) == ["Otto", "Pia", mark]
    expect turn_dates(tab) == ["Mar 1 – Mar 15", "Mar 15 – Mar 17"]
  })
}

test "a writer is told when waiting would use up all the time that's left" {
  play(() => {
    ids = fill_book()
    mine = TestStory(joined("ann"), [ids.otto, ids.pia], Idea { ..bees(), last_useful: march(9) })
    mine.pitch(march(1))
    expect summary(open_story(mine)) == [
      "0 of 1",
      "With Otto at Longhand",
      "An answer is due in 14 days, after the last useful date. To try Pia, you'd have to withdraw it by Mar 7.",
    ]
  })
}

test "a deadline next year doesn't read as one this week" {
  play(() => {
    ids = fill_book()
    anniversary = Idea { ..bees(), last_useful: Date { year: 2028, month: 3, day: 10 } }
    tab = open_story(TestStory(joined("ann"), [ids.mara, ids.noor], anniversary))
    expect summary(tab)[2] == "Send it by Feb 29, 2028 to leave time for both tries."
    expect names_and_mark(tab) == ["Mara", "Noor", "Time runs out here, after Mar 10, 2028"]
  })
}

test "a writer who types last year's date can see why it's refused" {
  play(() => {
    ids = fill_book()
    mine = TestStory(joined("ann"), [ids.mara])
    mine.pitch(march(1))
    tab = open_story(mine)
    tab.click("Refused")
    tab.type("Refused on", "2026-03-01")
    tab.click("Log the refusal")
    expect tab.is_visible("You didn't pitch it until March 1, 2027.")
  })
}

test "a note that's too long is refused at its field, and one of only spaces is saved as none" {
  play(() => {
    mine = all_four(fill_book())
    mine.pitch(march(1))
    tab = open_story(mine)
    tab.click("Refused")
    tab.type("Note", "x".repeat(501))
    tab.click("Log the refusal")
    expect tab.texts(css(".field-error")) == ["Keep the note to 500 characters."]
    expect tab.is_focused("Note")

    tab.type("Note", "  ")
    tab.click("Log the refusal")
    expect mine.ladder().pitches[0].ending == ended(:refused, 1)
  })
}

test "a stale story takes only a pitch that was sent in time" {
  play(() => {
    ids = fill_book()
    mine = TestStory(joined("ann"), [ids.mara], Idea { ..bees(), last_useful: march(1) })
    jump_to(march(2))
    tab = open_story(mine)
    expect names_and_mark(tab) == ["Time ran out here, after Mar 1", "Mara"]
    tab.click("Log an earlier pitch")
    tab.click("Log the pitch")
    expect tab.is_visible("The story's last useful date is March 1, 2027. Move that first.")
    tab.type("Sent on", "2027-03-01")
    tab.click("Log the pitch")
    expect tab.is_visible("Stale, still out")
  })
}

// The refusal is logged where it's already March 2, and the writer then flies west.
test "a story that came back after its last useful date is stale, whatever the device's date" {
  play(() => {
    ids = fill_book()
    mine = TestStory(joined("ann"), [ids.mara, ids.noor], Idea { ..bees(), last_useful: march(1) })
    mine.pitch(march(1))
    jump_to(march(1), at: 11h)
    mine.end(ended(:refused, 2))
    expect summary(open_story(mine)) == [
      "Time has run out",
      "If the story finds a new peg, edit its last useful date and carry on down the ladder.",
    ]
  })
}

test "a story that was withdrawn after going stale isn't offered an earlier pitch" {
  play(() => {
    ids = fill_book()
    mine = TestStory(joined("ann"), [ids.mara, ids.noor], Idea { ..bees(), last_useful: march(2) })
    mine.pitch(march(1))
    jump_to(march(3))
    (withdrawn_on, has_room) = each((2, true), (3, false))
    mine.end(ended(:withdrawn, withdrawn_on))
    expect open_story(mine).is_visible("Log an earlier pitch") == has_room
  })
}

test "a writer who has flown west can carry on from the day that they last logged" {
  play(() => {
    ids = fill_book()
    mine = TestStory(joined("ann"), [ids.mara, ids.noor])
    jump_to(march(1), at: 11h)
    mine.pitch(march(2))
    tab = open_story(mine)
    tab.click("Refused")
    expect tab.attribute("Refused on", "max") == "2027-03-02"
    for step in ["Log the refusal", "I've pitched it", "Log the pitch"] { tab.click(step) }
    expect mine.ladder().pitches
      == [sent(ids.mara, 2, ended(:refused, 2)), sent(ids.noor, 2, at: noor.outlet)]
  })
}

test "a pitch is logged once, whatever the network does" {
  play(() => {
    ids = fill_book()
    mine = TestStory(joined("ann"), [ids.mara, ids.noor])
    tab = open_story(mine)
    tab.click("I've pitched it")
    tab.set_network(each(:lost_request(1), :lost_reply(1), :repeat(5s)))
    tab.click("Log the pitch")
    wait(45s)
    expect mine.ladder().pitches == [sent(ids.mara, 1)] and not tab.is_visible("Log the pitch")
  })
}

test "a form that was opened for one editor is never applied to the next" {
  play(() => {
    ids = fill_book()
    mine = TestStory(joined("ann"), [ids.mara, ids.noor])
    mine.pitch(march(1))
    tab = open_story(mine)
    tab.click("Refused")

    mine.end(ended(:refused, 1))
    mine.pitch(march(1))
    wait(15s)
    tab.click("Log the refusal")
    expect tab.has_text(css("dialog"), "This story has moved on")
    expect mine.ladder().open_pitch() == sent(ids.noor, 1, at: noor.outlet)
  })
}

test "a sale is logged even if the next editor stops taking pitches while its form is open" {
  play(() => {
    ids = fill_book()
    mine = TestStory(joined("ann"), [ids.mara, ids.noor])
    mine.pitch(march(1))
    tab = open_story(mine)
    tab.click("Sold")
    tab.type("Note", "900 dollars")

    change_entry(ids.noor, noor, Editor { ..noor, takes_pitches: false })
    wait(15s)
    tab.click("Log the sale")
    expect mine.ladder().is_sold() and tab.is_visible("900 dollars")
  })
}

test "a pitch isn't logged if the ranking changes while its form is open" {
  play(() => {
    ids = fill_book()
    mine = TestStory(joined("ann"), [ids.mara, ids.noor])
    tab = open_story(mine)
    tab.click("I've pitched it")

    mine.writer.send(Server.ladders.move(mine.id, ids.noor, ids.mara))
    wait(15s)
    tab.click("Log the pitch")
    expect tab.has_text(css("dialog"), "This story has moved on")
    expect mine.ladder().pitches.is_empty()
  })
}

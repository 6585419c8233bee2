// Selling a story to an editor who had it earlier.
import test_tabs { css }
import server/scenarios { kill, start, wait }
import /share/editor { Editor }
import /share/samples { ended, mara, march, yes_from }
import /src/account { joined }
import /src/helpers/book { EditorIds, change_entry, fill_book, turn_off }
import /src/helpers/clock { jump_to }
import /src/helpers/story_page { names_and_mark, open_story, summary, turn_dates, verdicts }
import /src/helpers/test_story { TestStory }
import /src/ladders
import /src/main { play }

with scenarios, test_tabs

// Mara has the story from March 1 until it's withdrawn on March 9, and then Noor has it.
fn withdrawn_then_with_noor(ids: EditorIds, today: Int) -> TestStory {
  mine = TestStory(joined("ann"), [ids.mara, ids.noor])
  jump_to(march(today))
  mine.pitch(march(1))
  mine.end(ended(:withdrawn, 9))
  mine.pitch(march(9))
  mine
}

test "a stale story is sold on a late yes from an editor who has stopped taking pitches" {
  play(() => {
    ids = fill_book()
    mine = withdrawn_then_with_noor(ids, today: 22)
    mine.end(ended(:refused, 11))
    turn_off(ids.mara, mara)
    (unsold, tab) = (mine.ladder(), open_story(mine))
    tab.click("Log a late yes")
    tab.click("Mara at The Ledger")
    tab.type("Sold on", "2027-03-21")
    tab.type("Note", "900 dollars")
    tab.click("Log the late yes")

    kill()
    start([])
    tab.visit("/?shelf=sold")
    expect tab.texts(css(".story small, .last-note"))
      == ["Sold on Sun, Mar 21, 2027", "900 dollars"]
    tab.click("City bees")
    expect summary(tab) == ["Sold to Mara at The Ledger", "It took 2 pitches."]
    expect names_and_mark(tab) == ["Mara", "Noor", "Mara"]
    expect turn_dates(tab) == ["Mar 1 – Mar 9", "Mar 9 – Mar 11", "Mar 21"]
    expect verdicts(tab) == ["Withdrawn after 8 days", "Refused after 2 days", "Sold on a late yes"]
    expect tab.is_visible("900 dollars") and not tab.is_visible("Log a late yes")
    expect tab.count(css(".next-step .hint")) == 0

    tab.click("Undo the late yes")
    expect tab.is_visible("Take back the late yes that you logged for Mara?")
    tab.click("Take it back")
    expect summary(tab)[0] == "Time has run out" and mine.ladder() == unsold
  })
}

test "a writer is told to withdraw a story before they log a late yes" {
  play(() => {
    tab = open_story(withdrawn_then_with_noor(fill_book(), today: 10))
    hint = "To log another editor's late yes, withdraw the story from Noor first."
    expect tab.is_visible(hint) and not tab.is_visible("Log a late yes")
    for step in ["Withdrawn", "Log the withdrawal", "Log a late yes"] { tab.click(step) }
    expect tab.texts(css("[role=menuitem]")) == ["Mara at The Ledger", "Noor at Fieldnotes"]
    expect not tab.is_visible(hint)
  })
}

test "an editor who was pitched twice is offered once, at the publication of their last pitch" {
  play(() => {
    ids = fill_book()
    mine = withdrawn_then_with_noor(ids, today: 10)
    mine.end(ended(:refused, 10))
    change_entry(ids.mara, mara, Editor { ..mara, outlet: "The Courier" })
    mine.writer.send(Server.ladders.add(mine.id, ids.mara))
    mine.pitch(march(10))
    mine.end(ended(:refused, 10))
    tab = open_story(mine)
    tab.click("Log a late yes")
    expect tab.texts(css("[role=menuitem]")) == ["Noor at Fieldnotes", "Mara at The Courier"]
    for step in ["Mara at The Courier", "Log the late yes"] { tab.click(step) }
    expect summary(tab) == ["Sold to Mara at The Courier", "It took 3 pitches."]
  })
}

test "a form that's open for a late yes can't give a story a second buyer" {
  play(() => {
    ids = fill_book()
    mine = withdrawn_then_with_noor(ids, today: 10)
    mine.end(ended(:refused, 10))
    tab = open_story(mine)
    for step in ["Log a late yes", "Mara at The Ledger"] { tab.click(step) }
    mine.sell_late(yes_from(ids.noor, 10))
    wait(15s)
    tab.click("Log the late yes")
    expect tab.has_text(css("dialog"), "This story has moved on")
    expect mine.ladder().late_yes == yes_from(ids.noor, 10)
  })
}

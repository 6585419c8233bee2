// Editors who aren't taking pitches.
import test_tabs { css }
import server/scenarios
import /share/samples { bees, mara, march, noor, pia }
import /share/story { Idea }
import /src/account { joined }
import /src/helpers/book { fill_book, turn_off }
import /src/helpers/clock { jump_to }
import /src/helpers/story_page { open_story, summary, turn_dates }
import /src/helpers/test_story { TestStory }
import /src/ladders
import /src/main { play }

with scenarios, test_tabs

test "a writer logs a pitch that they sent before its editor was turned off" {
  play(() => {
    ids = fill_book()
    mine = TestStory(joined("ann"), [ids.mara, ids.noor])
    jump_to(march(2))
    turn_off(ids.mara, mara)
    jump_to(march(3))
    tab = open_story(mine)
    expect summary(tab)[1] == "Pitch Noor at Fieldnotes"
    expect turn_dates(tab) == ["Skipped", "Mar 3 – Mar 6"]

    tab.click("I pitched a skipped editor")
    tab.click("Mara at The Ledger")
    expect tab.has_text(css("dialog .alert"), "Mara isn't taking pitches.")
    tab.type("Sent on", "2027-03-01")
    tab.click("Log the pitch")
    expect summary(tab)[1] == "With Mara at The Ledger"
    expect turn_dates(tab) == ["Mar 1 – Mar 8", "Mar 8 – Mar 11"]
    expect not tab.is_visible("I pitched a skipped editor")
  })
}

test "a pitch is offered and accepted down to the first editor who is taking them" {
  (place, is_accepted) = each((0, true), (1, true), (2, true), (3, false))
  play(() => {
    (ids, ann) = (fill_book(), joined("ann"))
    ranked = [ids.pia, ids.noor, ids.otto, ids.mara]
    mine = TestStory(ann, ranked)
    for (id, entry) in [(ids.pia, pia), (ids.noor, noor), (ids.mara, mara)] { turn_off(id, entry) }
    tab = open_story(mine)
    tab.click("I pitched a skipped editor")
    expect tab.texts(css("[role=menuitem]")) == ["Pia at The Daily", "Noor at Fieldnotes"]

    reply = ann.post_call(Server.ladders.log_pitch(mine.seen(), ranked[place], march(1), none))
    expect reply.status() == (if is_accepted { 200 } else { 400 })
  })
}

test "a skipped editor below the next one can't be pitched, and the next one's form has no warning" {
  play(() => {
    (ids, ann) = (fill_book(), joined("ann"))
    mine = TestStory(ann, [ids.noor, ids.mara])
    turn_off(ids.mara, mara)
    expect ann.send(Server.ladders.log_pitch(mine.seen(), ids.mara, march(1), none)) fails e
      and e.message.contains("has moved on")

    tab = open_story(mine)
    expect not tab.is_visible("I pitched a skipped editor")
    tab.click("I've pitched it")
    expect tab.count(css("dialog .alert")) == 0
    tab.click("Log the pitch")
    expect summary(tab)[0] == "With Noor at Fieldnotes"
  })
}

test "a stale story whose only editor is skipped still takes a pitch that was sent in time" {
  play(() => {
    ids = fill_book()
    mine = TestStory(joined("ann"), [ids.mara], Idea { ..bees(), last_useful: march(1) })
    turn_off(ids.mara, mara)
    jump_to(march(2))
    tab = open_story(mine)
    for step in ["I pitched a skipped editor", "Mara at The Ledger", "Log the pitch"] {
      tab.click(step)
    }

    expect tab.is_visible("The story's last useful date is March 1, 2027. Move that first.")
    tab.type("Sent on", "2027-03-01")
    tab.click("Log the pitch")
    expect tab.is_visible("Stale, still out")
  })
}

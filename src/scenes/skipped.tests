// Scenes start on March 1. Mara takes 7 days, Noor 3, Otto 14 and Pia 2, and the story's last
// useful date is March 20.
import test_tabs { css }
import server/scenarios { wait }
import /share/editor { Editor }
import /src/account { joined }
import /src/editors { change_entry, fill_book, mara }
import /src/ladders { TestStory }
import /src/main { play }
import ./logging { summary }
import ./ranking { open_story, turn_dates }

with scenarios, test_tabs

pub fn turn_off(id: Str, entry: Editor) {
  change_entry(id, entry, Editor { ..entry, takes_pitches: false })
}

test "a writer logs a pitch that they sent before its editor was turned off" {
  play(() => {
    ids = fill_book()
    mine = TestStory(joined("ann"), [ids.mara, ids.noor])
    wait(24h)
    turn_off(ids.mara, mara)
    wait(24h)
    tab = open_story(mine)
    expect summary(tab)[1] == "Pitch Noor at Fieldnotes"
    expect turn_dates(tab) == ["Skipped", "Mar 3 – Mar 6"]

    tab.click("I pitched a skipped editor")
    tab.click("Mara at The Ledger")
    expect tab.has_text(css("dialog .alert"), "Mara isn't taking pitches.")
    tab.type("Sent on", "2027-03-01")
    tab.click("Log the pitch")
    expect summary(tab)[1] == "With Mara at The Ledger"
    expect turn_dates(tab) == ["Mar 1 – Mar 8", "Mar 8 – Mar 11"]
    expect not tab.is_visible("I pitched a skipped editor")
  })
}

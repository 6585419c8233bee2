// Picking editors for a ladder and putting them in order.
import email { Email }
import test_tabs { css }
import server/scenarios { becomes_true, wait }
import /share/editor { Editor }
import /share/samples { ended, mara, march, pia }
import /src/account { joined, signed_in }
import /src/editors
import /src/helpers/book { change_entry, fill_book }
import /src/helpers/story_page {
  mark, names_and_mark, open_story, status, style_of, summary, turn_dates, verdicts,
}
import /src/helpers/test_story { TestStory }
import /src/main { play }

with scenarios, test_tabs

test "a writer builds a ladder, and sees each turn and where time runs out" {
  play(() => {
    _ = fill_book()
    tab = open_story(TestStory(joined("ann"), []))
    for typed in ["ledger", "noor", "otto"] {
      tab.type("Add an editor", typed)
      tab.press("enter")
    }

    expect names_and_mark(tab) == ["Mara", "Noor", "Otto", mark]
    tab.type("Add an editor", "a")
    expect tab.texts(css("[role=option] span")) == ["Pia, The Daily"]
    tab.press("enter")
    expect names_and_mark(tab) == ["Mara", "Noor", "Otto", mark, "Pia"]
    expect turn_dates(tab)
      == ["Mar 1 – Mar 8", "Mar 8 – Mar 11", "Mar 11 – Mar 25", "Mar 25 – Mar 27"]
    expect verdicts(tab) == ["In time", "In time", "Tight: may answer too late", "5 days too late"]

    tab.click("Take Mara off the ladder")
    expect names_and_mark(tab) == ["Noor", "Otto", "Pia", mark]
  })
}

test "with an empty book, a new story needs editors, and has no picker" {
  play(() => {
    tab = open_story(TestStory(joined("ann"), []))
    expect status(tab) == "Needs editors" and summary(tab)[0] == "Choose who to try"
    expect tab.texts(css(".picker"))
      == ["The editor book is empty. A coordinator has to fill it first."]
    expect not tab.is_visible("Add an editor")
  })
}

test "the picker matches every word, in a name, a publication or what an editor wants" {
  play(() => {
    ids = fill_book()
    change_entry(ids.pia, pia, Editor { ..pia, wants: "Short science pieces" })
    tab = open_story(TestStory(joined("ann"), []))
    tab.type("Add an editor", "science daily")
    expect tab.texts(css("[role=option] span")) == ["Pia, The Daily"]
    tab.type("Add an editor", "science ledger")
    expect tab.count(css(".candidate")) == 0
    expect tab.is_visible("No other editor in the book matches.")
  })
}

test "a move changes the dates at once, and is then saved" {
  play(() => {
    ids = fill_book()
    mine = TestStory(joined("ann"), [ids.mara, ids.otto, ids.pia])
    tab = open_story(mine)
    tab.set_network(:late_request(5s))
    tab.press_in(css(".waiting > li:nth-child(3) > button"), "space")
    tab.press("up")
    tab.press("space")
    expect names_and_mark(tab) == ["Mara", "Pia", "Otto", mark]
    expect turn_dates(tab) == ["Mar 1 – Mar 8", "Mar 8 – Mar 10", "Mar 10 – Mar 24"]
    wait(10s)
    expect mine.ladder().waiting == [ids.mara, ids.pia, ids.otto]
  })
}

test "an open ladder follows the coordinator's changes to the book" {
  play(() => {
    ids = fill_book()
    tab = open_story(TestStory(joined("ann"), [ids.mara, ids.noor]))
    slower = Editor { ..mara, wait_days: 20 }
    change_entry(ids.mara, mara, slower)
    expect becomes_true(15s, () => names_and_mark(tab) == ["Mara", mark, "Noor"])
    change_entry(ids.mara, slower, Editor { ..slower, takes_pitches: false })
    expect becomes_true(15s, () => turn_dates(tab) == ["Skipped", "Mar 1 – Mar 4"])
    expect names_and_mark(tab) == ["Mara", "Noor", mark]
  })
}

// The calendar has 25 days, from the day before the first turn to three days after the last.
test "the bars and lines are drawn at their dates" {
  play(() => {
    ids = fill_book()
    tab = open_story(TestStory(joined("ann"), [ids.mara, ids.otto]))
    expect tab.texts(css(".axis span")) == ["Mar 1", "Mar 8", "Mar 15", "Mar 22"]
    expect style_of(tab, ".track .tone-in-time") == "left: 4%; width: 28%;"
    expect style_of(tab, ".track .tone-tight") == "left: 32%; width: 56%;"
    expect style_of(tab, ".tone-tight .today") == "left: 4%;"
    expect style_of(tab, ".tone-tight .stale-zone") == "left: 82%;"
  })
}

test "the picker opens at a click, and offers an editor who has been tried last" {
  play(() => {
    ids = fill_book()
    mine = TestStory(joined("ann"), [ids.noor, ids.otto])
    mine.pitch(march(1))
    mine.end(ended(:withdrawn, 1))
    change_entry(ids.mara, mara, Editor { ..mara, takes_pitches: false })
    tab = open_story(mine)
    tab.click("Add an editor")
    expect tab.texts(css(".candidate > *"))
      == ["Pia, The Daily", "Usually 2 days", "Noor, Fieldnotes", "Already tried · Usually 3 days"]
  })
}

test "a ladder with the longest names and waits fits a phone, and links to the next editor" {
  play(() => {
    slowest = Editor {
      ..mara,
      outlet: "W".repeat(80),
      wait_days: 365,
      email: Email.read("desk@ledger.example"),
    }

    admin = signed_in("admin")
    ids = ["A", "B", "C"].map(letter => admin.send(Server.editors.add(Editor {
      ..slowest,
      name: letter.repeat(80),
    })))

    mine = TestStory(joined("ann"), ids)
    mine.limit_editor(ids[0], 365)
    tab = open_story(mine)
    tab.resize(360, 740)
    expect verdicts(tab) == ["Tight: may answer too late", "346 days too late", "711 days too late"]
    expect not tab.overflows_horizontally(css("html"))
    expect tab.attribute("Email them", "href") == "mailto:desk@ledger.example"
  })
}

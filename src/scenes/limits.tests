// A story's limit, an editor's own, and the offer to fit everyone in.
import test_tabs { css }
import server/scenarios { wait }
import /share/editor { Editor }
import /share/samples { bees, march, otto }
import /share/story { Idea }
import /src/account { signed_in }
import /src/editors
import /src/helpers/book { fill_book, turn_off }
import /src/helpers/story_page {
  mark, names_and_mark, offer, open_story, summary, turn_dates, type_limit,
}
import /src/helpers/test_story { TestStory, all_four }
import /src/ladders
import /src/main { play }

with scenarios, test_tabs

test "limits set the turns, the count, the advice and the story list" {
  play(() => {
    tab = open_story(all_four(fill_book()))
    expect summary(tab)[0] == "3 of 4"

    type_limit(tab, "Set a story limit", "4")
    expect turn_dates(tab)
      == ["Mar 1 – Mar 5", "Mar 5 – Mar 8", "Mar 8 – Mar 12", "Mar 12 – Mar 14"]
    expect names_and_mark(tab) == ["Mara", "Noor", "Otto", "Pia", mark]
    expect summary(tab)
      == ["4 of 4", "Pitch Mara at The Ledger", "Send it by Mar 7 to leave time for all 4 tries."]

    type_limit(tab, "Set a limit for Mara", "10")
    expect turn_dates(tab)
      == ["Mar 1 – Mar 11", "Mar 11 – Mar 14", "Mar 14 – Mar 18", "Mar 18 – Mar 20"]
    expect summary(tab)[2] == "Send it today to leave time for all 4 tries."
    expect tab.texts(css(".who small")) == [
      "The Ledger · usually 7 days, own limit 10 days",
      "Fieldnotes · usually 3 days",
      "Longhand · usually 14 days, limit 4 days",
      "The Daily · usually 2 days",
    ]

    tab.click("Stories")
    expect tab.texts(css(".story small")) == ["Last useful in 19 days · time to try 4 of 4 waiting"]
  })
}

test "a limit's form shows it, refuses 0 and 366, and clears it if it's left blank" {
  opener = each("Story limit: 4 days", "Set a limit for Mara")
  play(() => {
    ids = fill_book()
    mine = all_four(ids)
    mine.limit_story(4)
    mine.limit_editor(ids.mara, 4)
    (limited, tab) = (mine.ladder(), open_story(mine))
    tab.click(opener)
    expect tab.value("Limit in days") == "4"
    for days in ["0", "366"] {
      tab.type("Limit in days", days)
      tab.click("Save")
      expect tab.is_visible("Enter a number of days from 1 to 365.") and mine.ladder() == limited
    }

    tab.type("Limit in days", "")
    tab.click("Save")
    is_for_mara = opener.ends_with("Mara")
    expect mine.ladder().own_limits.is_empty() == is_for_mara
    expect (mine.ladder().story_limit is none) != is_for_mara
  })
}

test "the advice says that a tight editor's limit runs past the last useful date, if one applies" {
  (story_limit, own_limit, warning) = each<(Int, Int?, Str)>(
    (13, none, "Otto's limit runs past the last useful date."),
    (14, none, "Otto would usually answer too late."),
    (14, 14, "Otto's limit runs past the last useful date."),
  )
  play(() => {
    ids = fill_book()
    mine = all_four(ids)
    mine.limit_story(story_limit)
    mine.limit_editor(ids.otto, own_limit)
    expect summary(open_story(mine))[2] == "Send it by Mar 10. {warning}"
  })
}

test "a limit's form that's open for an editor who has left the ranking is refused" {
  play(() => {
    ids = fill_book()
    mine = all_four(ids)
    tab = open_story(mine)
    tab.click("Set a limit for Mara")
    tab.type("Limit in days", "5")
    mine.writer.send(Server.ladders.remove(mine.id, ids.mara))
    wait(15s)
    tab.click("Save")
    expect tab.has_text(css("dialog"), "no longer waiting") and mine.ladder().own_limits.is_empty()
  })
}

test "one click sets the longest story limit that fits everyone in" {
  play(() => {
    tab = open_story(all_four(fill_book()))
    expect offer(tab)
      == ["A story limit of 7 days would leave time for every answer.", "Fit everyone in"]
    tab.click("Fit everyone in")
    expect turn_dates(tab)[3] == "Mar 18 – Mar 20" and tab.is_visible("Story limit: 7 days")
    expect offer(tab).is_empty()

    type_limit(tab, "Set a limit for Otto", "12")
    tab.click("Fit everyone in")
    expect tab.is_visible("Story limit: 2 days") and turn_dates(tab)[2] == "Mar 5 – Mar 17"
    type_limit(tab, "Set a limit for Otto", "17")
    expect offer(tab) == ["No story limit fits everyone in, not even one day."]
  })
}

test "there's no offer if everyone who is taking pitches fits" {
  play(() => {
    ids = fill_book()
    mine = all_four(ids)
    turn_off(ids.otto, otto)
    expect offer(open_story(mine)).is_empty()
  })
}

test "a full ladder gets its offer, on a phone" {
  play(() => {
    admin = signed_in("admin")
    ids = List.filled_by(50, i => admin.send(Server.editors.add(Editor {
      ..otto,
      name: "Editor {i}",
      wait_days: 365,
    })))

    in_100_days = Idea { ..bees(), last_useful: march(1).plus_days(100) else never }
    tab = open_story(TestStory(admin, ids, in_100_days))
    tab.resize(360, 740)
    expect summary(tab)[0] == "1 of 50" and not tab.overflows_horizontally(css("html"))
    tab.click("Fit everyone in")
    expect summary(tab)[0] == "50 of 50" and tab.is_visible("Story limit: 2 days")
  })
}

// A writer's list of stories.
import calls { Edit }
import test_tabs { css }
import server/scenarios { TestClient }
import /share/pitch { Ending, LateYes }
import /share/samples { bees, ended, march }
import /share/story { Idea }
import /src/account { joined }
import /src/helpers/book { fill_book }
import /src/helpers/clock { jump_to }
import /src/helpers/story_page { style_of }
import /src/helpers/test_story { TestStory }
import /src/main { play }
import /src/stories

with scenarios, test_tabs

fn about(subject: Str, last_useful: Int) -> Idea {
  Idea { subject, last_useful: march(last_useful) }
}

// Gives Ann a story of each kind, as of March 6.
fn busy_writer() -> TestClient {
  (ids, ann) = (fill_book(), joined("ann"))
  _ = TestStory(joined("bo"), [ids.mara], about("Bo's scoop", 9))
  _ = TestStory(ann, [], about("Unranked", 30))
  _ = TestStory(ann, [ids.mara, ids.otto, ids.pia], about("Fresh", 20))
  _ = TestStory(ann, [ids.mara], about("Long gone", 2))
  _ = TestStory(ann, [ids.mara], about("Missed", 5))
  TestStory(ann, [ids.noor, ids.pia], about("Unanswered", 7)).pitch(march(1))
  TestStory(ann, [ids.otto, ids.pia], about("Patient", 10)).pitch(march(1))
  bought = TestStory(ann, [ids.pia, ids.otto], about("Bought", 4))
  bought.pitch(march(1))
  jump_to(march(6))
  bought.end(Ending { ..ended(:sold, 3), note: "$400" })
  ann
}

test "stories are grouped by whose move it is, with the soonest to go stale first" {
  play(() => {
    tab = busy_writer().open_tab("/")
    expect tab.texts(css("[role=tab]")) == ["In play (4)", "Sold (1)", "Stale (2)"]
    expect tab.texts(css("[aria-label='Your move'] a")) == ["Unanswered", "Fresh", "Unranked"]
    expect tab.texts(css("[aria-label='Their move'] a")) == ["Patient"]
    expect tab.texts(css(".story .badge"))
      == ["Answer overdue", "Ready to pitch", "Needs editors", "Awaiting answer"]
    expect tab.texts(css(".story small")) == [
      "Last useful tomorrow · time to try 1 of 1 waiting",
      "Last useful in 14 days · time to try 2 of 3 waiting",
      "Last useful in 24 days",
      "Last useful in 4 days · time to try 0 of 1 waiting",
    ]

    // Otto's 14 days, and the 5 that Noor has had so far, start 2 days into a calendar of 49.
    expect style_of(tab, ".track .tone-out") == "left: 4.1%; width: 28.6%;"
    expect style_of(tab, ".track .tone-overdue") == "left: 4.1%; width: 10.2%;"

    tab.click("Sold (1)")
    expect tab.texts(css(".story a, .story small, .last-note"))
      == ["Bought", "Sold on Wed, Mar 3, 2027", "$400"]
    tab.click("Stale (2)")
    tab.reload()
    expect tab.texts(css(".story a")) == ["Missed", "Long gone"]
  })
}

test "the list has every pitch's bar, the open one's deadline, and the last entry's note" {
  play(() => {
    (ids, ann) = (fill_book(), joined("ann"))
    mine = TestStory(ann, [ids.mara, ids.noor])
    jump_to(march(6))
    mine.pitch(march(1), deadline: march(9))
    mine.end(Ending { ..ended(:refused, 3), note: "Too local" })
    mine.pitch(march(4), deadline: march(12))
    mine.give_until(march(5))
    tab = ann.open_tab("/")
    expect tab.texts(css(".story .badge")) == ["Time's up"]
    expect ["past", "overdue"].map(
      tone => tab.attribute(css(".track .tone-{tone}"), "data-tip") else ""
    ) == ["Mara, The Ledger: Mar 1 – Mar 3", "Noor, Fieldnotes: Mar 4 – Mar 5"]

    mine.end(Ending { ..ended(:withdrawn, 6), note: "No word" })
    _ = ann.send(Server.stories.update(mine.id, Edit.of(bees(), about("Scooped", 5))))
    tab.visit("/?shelf=stale")
    expect tab.texts(css(".story a, .last-note")) == ["Scooped", "No word"]

    mine.sell_late(LateYes { editor_id: ids.mara, day: march(6), note: "$400" })
    tab.visit("/?shelf=sold")
    expect tab.texts(css(".step span, .last-note"))
      == ["Sold", "Sold to Mara at The Ledger", "$400"]
  })
}

test "an empty shelf says what it's for" {
  play(() => {
    mine = TestStory(joined("ann"), [])
    tab = mine.writer.open_tab("/")
    tab.click("Sold (0)")
    expect tab.texts(css(".empty")) == ["The stories that you sell will be kept here."]
    tab.click("Stale (0)")
    expect tab.texts(css(".empty")) == ["None of your stories has run out of time."]
  })
}

test "sold stories are listed latest first, by the day of a sale or a late yes as corrected" {
  play(() => {
    (ids, ann) = (fill_book(), joined("ann"))
    three = [about("Bees", 20), about("Tides", 8), about("Rents", 4)].map(
      idea => TestStory(ann, [ids.mara], idea)
    )
    jump_to(march(10))
    for i, ending in [ended(:sold, 3), ended(:sold, 6), ended(:withdrawn, 2)] {
      three[i].pitch(march(1))
      three[i].end(ending)
    }

    tab = ann.open_tab("/?shelf=stale")
    expect tab.texts(css(".story a, .step span, .story small"))
      == ["Rents", "Stale", "Time has run out", "Last useful on Thu, Mar 4, 2027"]

    for step in ["Rents", "Log a late yes", "Mara at The Ledger"] { tab.click(step) }
    tab.type("Sold on", "2027-03-09")
    for step in ["Log the late yes", "Stories"] { tab.click(step) }
    expect tab.texts(css(".empty")) == ["Nothing is in play. Time for a new idea?"]
    tab.click("Sold (3)")
    expect tab.texts(css(".story a")) == ["Rents", "Tides", "Bees"]

    for step in ["Rents", "Correct Mara's late yes"] { tab.click(step) }
    tab.type("Sold on", "2027-03-05")
    for step in ["Save", "Stories", "Sold (3)"] { tab.click(step) }
    expect tab.texts(css(".story a")) == ["Tides", "Rents", "Bees"]
  })
}

test "the browser's title, which goes in its history, never has a subject" {
  play(() => {
    tab = TestStory(joined("ann"), []).writer.open_tab("/")
    expect tab.title() == "Your stories"
    tab.click("City bees")
    expect tab.title() == "Your story"
  })
}

test "a story is still in play on its last useful date" {
  play(() => {
    (ids, ann) = (fill_book(), joined("ann"))
    _ = TestStory(ann, [ids.mara, ids.pia], about("Last call", 1))
    tab = ann.open_tab("/")
    expect tab.texts(css(".story small")) == ["Last useful today · time to try 1 of 2 waiting"]
  })
}

test "the screens fit a phone" {
  play(() => {
    tab = busy_writer().open_tab("/")
    tab.resize(360, 740)
    for link in ["Fresh", "Editor book", "Stories"] {
      tab.click(link)
      expect not tab.overflows_horizontally(css("html"))
    }
  })
}

test "clicking and typing at random never breaks the page" {
  set_time_limit(2m)
  play(() => {
    tab = busy_writer().open_tab("/")
    tab.click(each("Fresh", "Unanswered"))
    tab.run_random_steps(60)
  })
}

// Giving an open pitch a new deadline.
import test_tabs { BrowserTab, css }
import server/scenarios { wait }
import /share/samples { ended, march }
import /src/editors
import /src/helpers/book { fill_book }
import /src/helpers/clock { jump_to }
import /src/helpers/story_page { offer, open_story, status, turn_dates, type_deadline, verdicts }
import /src/helpers/test_story { TestStory, all_four }
import /src/main { play }

with scenarios, test_tabs

fn deadlines(tab: BrowserTab) -> List<Text> { tab.texts(css(".deadline")) }

test "a writer gives an editor more time, and takes that back" {
  play(() => {
    mine = all_four(fill_book())
    mine.limit_story(4)
    mine.pitch(march(1), deadline: march(5))
    jump_to(march(6))
    tab = open_story(mine)
    type_deadline(tab, "2027-03-12")
    expect status(tab) == "Awaiting answer"
    expect deadlines(tab) == ["Deadline Mar 12, at first Mar 5"]
    expect turn_dates(tab)
      == ["Mar 1 – Mar 12", "Mar 12 – Mar 15", "Mar 15 – Mar 19", "Mar 19 – Mar 21"]
    expect verdicts(tab)[3] == "Tight: may answer too late"
    expect offer(tab)[0] == "A story limit of 3 days would leave time for every answer."

    for (day, refusal) in [
      ("2027-02-28", "You didn't pitch it until March 1, 2027."),
      ("2027-03-12", "That's already the deadline."),
    ] {
      type_deadline(tab, day)
      expect tab.texts(css(".field-error")) == [refusal]
      tab.click("Cancel")
    }

    tab.click("Undo the new deadline")
    expect tab.is_visible("Take back the new deadline that you logged for Mara?")
    tab.click("Take it back")
    expect deadlines(tab) == ["Deadline Mar 5"] and status(tab) == "Time's up"
  })
}

test "a refusal before the deadline moves the turns forward, and is timed from the day sent" {
  play(() => {
    ids = fill_book()
    mine = all_four(ids)
    mine.pitch(march(1))
    mine.give_until(march(12))
    jump_to(march(8))

    // With these two, the middle answer of three is the one that's logged below.
    for (sent_on, refused_on) in [(2, 8), (-1, 8)] {
      other = TestStory(mine.writer, [ids.mara])
      other.pitch(march(1).plus_days(sent_on - 1) else never)
      other.end(ended(:refused, refused_on))
    }

    tab = open_story(mine)
    expect turn_dates(tab)[1] == "Mar 12 – Mar 15"
    for step in ["Refused", "Log the refusal"] { tab.click(step) }
    expect turn_dates(tab)[1] == "Mar 8 – Mar 11" and deadlines(tab) == ["Deadline Mar 12"]
    figures = mine.writer.send(Server.editors.activity())
    expect figures.first_where(it => it.editor_id == ids.mara)?.recent_wait == 7

    for step in ["Undo the refusal", "Take it back"] { tab.click(step) }
    expect turn_dates(tab)[0] == "Mar 1 – Mar 12"
    for step in ["Undo the new deadline", "Take it back"] { tab.click(step) }
    expect turn_dates(tab)[0] == "Mar 1 – Mar 8" and verdicts(tab)[0] == "Answer due today"
    expect deadlines(tab).is_empty() and tab.is_visible("Undo the pitch")
  })
}

test "a form that's open for one editor's deadline never gives it to the next, who takes ten" {
  play(() => {
    mine = all_four(fill_book())
    mine.pitch(march(1))
    phone = open_story(mine)
    phone.click("New deadline")
    phone.type("Theirs until", "2027-03-05")
    mine.end(ended(:refused, 1))
    mine.pitch(march(1))
    wait(15s)
    phone.click("Log the new deadline")
    expect phone.has_text(css("dialog"), "This story has moved on") and deadlines(phone).is_empty()

    phone.click("Cancel")
    for day in 11..=21 { type_deadline(phone, "{march(day)}") }
    expect phone.is_visible("A pitch has room for 10 new deadlines.")
    expect deadlines(phone) == ["Deadline Mar 20, at first Mar 11"]
  })
}

test "a stale story takes a new deadline, and an ended pitch still shows its first if that differs" {
  (last, shown) = each((3, "Deadline Mar 3, at first Mar 5"), (5, "Deadline Mar 5"))
  play(() => {
    mine = all_four(fill_book())
    mine.pitch(march(1), deadline: march(5))
    jump_to(march(22))
    tab = open_story(mine)
    for day in [30, last] {
      type_deadline(tab, "{march(day)}")
      expect status(tab) == "Stale, still out"
    }

    for step in ["Sold", "Log the sale"] { tab.click(step) }
    expect deadlines(tab) == [shown] and not tab.is_visible("New deadline")
  })
}

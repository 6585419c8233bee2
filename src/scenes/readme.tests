// The example in README.md, step by step.
import test_tabs { css, open_tab }
import server/scenarios
import /share/samples { mara, noor, otto }
import /src/account { sign_in_by_form }
import /src/helpers/story_page { mark, names_and_mark, summary, turn_dates, verdicts }
import /src/main { play }

with scenarios, test_tabs

test "a newcomer fills the book, pitches a story, and sees a refusal move the turns" {
  play(() => {
    tab = open_tab("/")
    sign_in_by_form(tab, "admin", "a-password")
    tab.click("Editor book")
    for editor in [mara, otto, noor] {
      tab.click("Add an editor")
      tab.type("Name", editor.name)
      tab.type("Publication", editor.outlet)
      tab.type("Usual wait in days", "{editor.wait_days}")
      tab.click("Add to the book")
    }

    for step in ["Stories", "New story"] { tab.click(step) }
    tab.type("Subject", "City bees")
    tab.type("Last useful date", "2027-03-20")
    tab.click("Start its ladder")
    for name in ["Mara", "Otto", "Noor"] {
      tab.click("Add an editor")
      tab.click(css("[role=option]", showing: name))
    }

    expect summary(tab)[0] == "2 of 3" and names_and_mark(tab) == ["Mara", "Otto", mark, "Noor"]
    expect turn_dates(tab) == ["Mar 1 – Mar 8", "Mar 8 – Mar 22", "Mar 22 – Mar 25"]
    expect verdicts(tab) == ["In time", "Tight: may answer too late", "2 days too late"]

    for step in ["I've pitched it", "Log the pitch"] { tab.click(step) }
    expect summary(tab)[1] == "With Mara at The Ledger"
      and verdicts(tab)[0] == "Answer due in 7 days"

    for step in ["Refused", "Log the refusal"] { tab.click(step) }
    expect names_and_mark(tab) == ["Mara", "Otto", "Noor", mark]
    expect turn_dates(tab) == ["Mar 1", "Mar 1 – Mar 15", "Mar 15 – Mar 18"]
    expect verdicts(tab) == ["Refused the same day", "In time", "In time"]
  })
}

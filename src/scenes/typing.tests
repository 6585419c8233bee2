// What someone has typed in a dialog isn't lost by accident.
import test_tabs { BrowserTab }
import server/scenarios { wait }
import /share/samples { bees, ended, march }
import /share/story { Idea }
import /src/account { joined, signed_in }
import /src/helpers/book { fill_book }
import /src/helpers/clock { jump_to }
import /src/helpers/test_story { TestStory }
import /src/ladders
import /src/main { play }

with scenarios, test_tabs

test "a stray Escape doesn't throw away a new story's notes" {
  play(() => {
    tab = joined("ann").open_tab("/")
    tab.click("New story")
    tab.type("Notes", "Ask Jo about the hives")
    tab.press("escape")
    tab.click("Keep editing")
    expect tab.value("Notes") == "Ask Jo about the hives"

    tab.press("escape")
    tab.click("Discard it")
    expect not tab.is_visible("Notes")
  })
}

table Form   | screen: Str   | menu: Str?       | opener: Str               | field: Str {
  new_story  | "Stories"     | none             | "New story"               | "Subject"
  story      | "City bees"   | none             | "Edit"                    | "Notes"
  sale       | "City bees"   | none             | "Sold"                    | "Note"
  late_yes   | "Turned down" | "Log a late yes" | "Mara at The Ledger"      | "Note"
  correction | "Turned down" | none             | "Correct pitch 1 to Mara" | "Note"
  new_editor | "Editor book" | none             | "Add an editor"           | "What they want"
  editor     | "Editor book" | none             | "Edit Mara"               | "What they want"
}

fn open(form: Form) -> BrowserTab {
  (ids, admin) = (fill_book(), signed_in("admin"))
  TestStory(admin, [ids.mara]).pitch(march(1))
  refused = TestStory(admin, [ids.mara], Idea { ..bees(), subject: "Turned down" })
  refused.pitch(march(1))
  refused.end(ended(:refused, 1))
  tab = admin.open_tab("/")
  tab.click(form.screen)
  open_in(tab, form)
  tab
}

fn open_in(tab: BrowserTab, form: Form) {
  if form.menu is some(menu) { tab.click(menu) }
  tab.click(form.opener)
}

type Accident = escape | reload

test "what's typed in any dialog can still be read after an accident" {
  (form, accident) = (each(Form.all), each(Accident.all))
  play(() => {
    tab = open(form)
    tab.type(form.field, "Hard-won words")
    wait(2s)
    match accident {
      :escape => tab.press("escape")
      :reload => tab.reload()
    }

    expect tab.screen().contains("Hard-won words")
  })
}

test "a dialog closes at once by Cancel, or by Escape if nothing was typed" {
  form = each(Form.all)
  play(() => {
    tab = open(form)
    tab.type(form.field, "Second thoughts")
    tab.click("Cancel")
    open_in(tab, form)
    expect tab.value(form.field) == ""
    tab.press("escape")
    expect not tab.is_visible("Cancel") and not tab.is_visible("Keep editing")
  })
}

// These forms have no field for words.
test "a stray Escape doesn't throw away a number or a date" {
  (opener, field, typed) = each(
    ("Set a story limit", "Limit in days", "4"),
    ("Set a limit for Noor", "Limit in days", "4"),
    ("New deadline", "Theirs until", "2027-03-12"),
  )
  play(() => {
    (ids, ann) = (fill_book(), joined("ann"))
    mine = TestStory(ann, [ids.mara, ids.noor])
    mine.pitch(march(1))
    tab = ann.open_tab("/stories/{mine.id}")
    tab.click(opener)
    tab.type(field, typed)
    tab.press("escape")
    tab.click("Keep editing")
    expect tab.value(field) == typed

    for step in ["Cancel", opener] { tab.click(step) }
    expect tab.value(field) == ""
    tab.press("escape")
    expect not tab.is_visible("Cancel") and not tab.is_visible("Keep editing")
  })
}

test "what was typed for one editor doesn't come back in the next one's form" {
  play(() => {
    (ids, ann) = (fill_book(), joined("ann"))
    mine = TestStory(ann, [ids.mara, ids.noor])
    mine.pitch(march(1))
    jump_to(march(3))
    tab = ann.open_tab("/stories/{mine.id}")
    tab.click("Refused")
    tab.type("Refused on", "2027-03-02")
    tab.type("Note", "Too local")
    wait(2s)
    mine.end(ended(:refused, 2))
    mine.pitch(march(2))

    tab.reload()
    expect tab.screen().contains("Too local")
    tab.click("Refused")
    expect tab.value("Refused on") == "2027-03-03" and tab.value("Note") == ""
  })
}

test "what was typed for one rung doesn't come back in another's form" {
  play(() => {
    (ids, ann) = (fill_book(), joined("ann"))
    mine = TestStory(ann, [ids.mara, ids.noor])
    jump_to(march(3))
    mine.pitch(march(1))
    mine.end(ended(:refused, 2))
    tab = ann.open_tab("/stories/{mine.id}")
    tab.click("Correct pitch 1 to Mara")
    tab.type("Refused on", "2027-03-01")
    tab.type("Note", "Too local")
    wait(2s)

    // Noor comes after Mara, or takes her place.
    is_replaced = each(false, true)
    if is_replaced {
      for _ in 0..2 { ann.send(Server.ladders.undo(mine.seen())) }
      ann.send(Server.ladders.remove(mine.id, ids.mara))
    }

    mine.pitch(march(2))
    mine.end(ended(:refused, 2))
    tab.reload()
    expect tab.screen().contains("Too local")
    tab.click("Correct pitch {if is_replaced { 1 } else { 2 }} to Noor")
    expect tab.value("Refused on") == "2027-03-02" and tab.value("Note") == ""
  })
}

// A device's timers stop while it sleeps, so when it wakes, only its clock has moved on.
import test_tabs { BrowserTab, css }
import server/scenarios { wait }
import /share/pitch { Ending }
import /share/samples { bees, january }
import /share/story { Idea }
import /src/account { joined }
import /src/helpers/book { fill_book }
import /src/helpers/clock { jump_to }
import /src/helpers/story_page { open_story, verdicts }
import /src/helpers/test_story { TestStory }
import /src/main { play }

with scenarios, test_tabs

test "a refusal and a pitch that are logged on waking have the new day" {
  play(() => {
    jump_to(january(7))
    ids = fill_book()
    mine =
      TestStory(joined("ann"), [ids.mara, ids.noor], Idea { ..bees(), last_useful: january(20) })
    mine.limit_story(2)
    mine.pitch(january(4))
    tab = open_story(mine)

    jump_to(january(8))
    for step in ["Refused", "Log the refusal"] { tab.click(step) }
    expect verdicts(tab)[0] == "Refused after 4 days"
    tab.click("I've pitched it")
    expect (tab.value("Sent on"), tab.value("Deadline")) == ("2027-01-08", "2027-01-10")
  })
}

test "the list has the new day two seconds after waking" {
  play(() => {
    jump_to(january(7))
    (ids, ann) = (fill_book(), joined("ann"))
    _ = TestStory(ann, [ids.mara], Idea { ..bees(), last_useful: january(7) })
    tab = ann.open_tab("/")
    expect tab.is_visible("Thu, Jan 7, 2027") and tab.is_visible("Ready to pitch")

    jump_to(january(8))
    wait(2s)
    expect tab.is_visible("Fri, Jan 8, 2027")
    expect tab.texts(css("[role=tab]")) == ["In play (0)", "Sold (0)", "Stale (1)"]
  })
}

// ## Any form or screen, after any sleep

table Form   | story: Str | steps: List<Text>                        | field: Str {
  pitch      | "Returned" | ["I've pitched it"]                      | "Sent on"
  late_yes   | "Returned" | ["Log a late yes", "Mara at The Ledger"] | "Sold on"
  correction | "Returned" | ["Correct pitch 1 to Mara"]              | "Refused on"
  refusal    | "Out"      | ["Refused"]                              | "Refused on"
  withdrawal | "Out"      | ["Withdrawn"]                            | "Withdrawn on"
  sale       | "Out"      | ["Sold"]                                 | "Sold on"
}

type Nights = Int where 1 <= it <= 9
type Tenths = Int where 0 <= it <= 19
data Sleep { awake_for: Tenths, nights: Nights, is_hidden: Bool }

// Opens a list on January 7. Mara has one of its stories, and refused the other on January 5.
fn open_list() -> BrowserTab {
  jump_to(january(7))
  (ids, ann) = (fill_book(), joined("ann"))
  for subject in ["Out", "Returned"] {
    mine = TestStory(ann, [ids.mara, ids.noor], Idea { subject, last_useful: january(20) })
    mine.limit_story(2)
    mine.pitch(january(4))
    if subject == "Returned" { mine.end(Ending { outcome: :refused, day: january(5) }) }
  }

  ann.open_tab("/")
}

// Returns the device's date on waking.
fn Sleep.happen(self, tab: BrowserTab) -> Text {
  wait(100ms * @awake_for)
  if @is_hidden { tab.hide() }
  jump_to(january(7 + @nights))
  if @is_hidden { tab.show() }
  "{january(7 + @nights)}"
}

fn Form.expect_to_go_by(self, tab: BrowserTab, today: Str) {
  expect tab.attribute(@field, "max") == today
  expect tab.value(@field) == (if self is :correction { "2027-01-05" } else { today })
}

test "a form goes by the device's date from the moment that it opens" (form: Form, sleep: Sleep) {
  play(() => {
    tab = open_list()
    tab.click(form.story)
    today = sleep.happen(tab)
    for step in form.steps { tab.click(step) }
    form.expect_to_go_by(tab, today)
  })
}

test "an open form catches up, but keeps a typed date" (form: Form, sleep: Sleep, types: Bool) {
  play(() => {
    tab = open_list()
    for step in [Text(form.story)] + form.steps { tab.click(step) }
    if types { tab.type(form.field, "2027-01-06") }
    today = sleep.happen(tab)
    wait(2s)
    if types {
      expect (tab.value(form.field), tab.attribute(form.field, "max")) == ("2027-01-06", today)
    } else {
      form.expect_to_go_by(tab, today)
    }

    if form is :pitch {
      expect tab.value("Deadline") == "{january(if types { 8 } else { 9 + sleep.nights })}"
    }
  })
}

// All that has a date in it. A bar's label has none, and reading one would take Chromium.
const dated = "hgroup, [role=tab], .story, .axis, .next-step, .who, .when, .cutoff"

type Screen = Int where 0 <= it <= 2

test "two seconds after waking, a screen is as a reload would show it" (
  screen: Screen,
  sleep: Sleep,
) {
  play(() => {
    tab = open_list()
    tab.click(["Stories", "Out", "Returned"][screen])
    _ = sleep.happen(tab)
    wait(2s)
    woken = tab.texts(css(dated))
    tab.reload()
    expect woken == tab.texts(css(dated))
  })
}

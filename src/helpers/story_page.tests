// Opening a story's screen, reading it back and filling in its forms.
import test_tabs { BrowserTab, css }
import ./test_story { TestStory }

pub fn open_story(mine: TestStory) -> BrowserTab { mine.writer.open_tab("/stories/{mine.id}") }

// ## Reading the top of the screen

pub fn status(tab: BrowserTab) -> Text { tab.texts(css(".badge")).join(", ") }

// How many editors can be tried, if that shows, and then the headline and the advice.
pub fn summary(tab: BrowserTab) -> List<Text> {
  tab.texts(css(".tally strong, .standing h2, .advice"))
}

// ## Reading the ladder

pub const mark = "Time runs out here, after Mar 20"

pub fn names_and_mark(tab: BrowserTab) -> List<Text> { tab.texts(css(".who strong, .cutoff")) }
pub fn turn_dates(tab: BrowserTab) -> List<Text> { tab.texts(css(".when span")) }
pub fn verdicts(tab: BrowserTab) -> List<Text> { tab.texts(css(".when small")) }
pub fn offer(tab: BrowserTab) -> List<Text> { tab.texts(css(".fit-offer > *")) }

pub fn style_of(tab: BrowserTab, selector: Str) -> Text {
  tab.attribute(css(selector), "style") else ""
}

// ## Filling in a form

pub fn type_limit(tab: BrowserTab, opener: Str, days: Str) {
  tab.click(opener)
  tab.type("Limit in days", days)
  tab.click("Save")
}

pub fn type_deadline(tab: BrowserTab, day: Str) {
  tab.click("New deadline")
  tab.type("Theirs until", day)
  tab.click("Log the new deadline")
}

// Scenes start on March 1. Mara takes 7 days, Noor 3, Otto 14 and Pia 2, and the story's last
// useful date is March 20.
import test_tabs { BrowserTab, css }
import server/scenarios { wait }
import /share/pitch { march }
import /src/account { joined }
import /src/editors { fill_book }
import /src/ladders { TestStory }
import /src/main { play }
import ./logging { summary }
import ./ranking { open_story }

with scenarios, test_tabs

pub fn status(tab: BrowserTab) -> Text { tab.texts(css(".badge")).join(", ") }

test "when time's up it's the writer's move, even if nobody else is waiting" {
  (waiting, timing) =
    each((1, "Move on by Mar 17 to leave time for Noor."), (0, "Nobody else is waiting for it."))
  play(() => {
    ids = fill_book()
    mine = TestStory(joined("ann"), [ids.mara, ids.noor][..1 + waiting])
    mine.pitch(march(1), deadline: march(5))
    wait(24h * 5)
    tab = open_story(mine)
    expect status(tab) == "Time's up"
    expect summary(tab).last()
      == "Their deadline was yesterday. Withdraw it, or give them more time. {timing}"
    tab.click("Stories")
    expect tab.texts(css("[aria-label='Your move'] .badge")) == ["Time's up"]
  })
}

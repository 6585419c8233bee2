// Mara is at The Ledger, and then moves.
import test_tabs { css }
import server/scenarios { kill, start }
import /share/editor { Editor }
import /share/pitch { ended, march }
import /src/account { joined }
import /src/editors { change_entry, fill_book, mara }
import /src/ladders { TestStory }
import /src/main { play }
import ./logging { summary }
import ./ranking { open_story }

with scenarios, test_tabs

const moved = Editor { ..mara, name: "Mara Lee", outlet: "The Courier", wait_days: 5 }

test "a sale keeps its publication when the editor moves, and a waiting rung follows them" {
  play(() => {
    (ids, ann) = (fill_book(), joined("ann"))
    (sold, unsent) = (TestStory(ann, [ids.mara]), TestStory(ann, [ids.mara]))
    sold.pitch(march(1))
    sold.end(ended(:sold, 1))
    change_entry(ids.mara, mara, moved)
    expect summary(open_story(sold))[0] == "Sold to Mara Lee at The Ledger"

    kill()
    start([])
    tab = open_story(sold)
    expect summary(tab)[0] == "Sold to Mara Lee at The Ledger"
    expect tab.texts(css(".who small")) == ["The Ledger · usually 5 days"]
    expect summary(open_story(unsent))[1] == "Pitch Mara Lee at The Courier"
  })
}

// How a ladder's dates read, however far off they are.
import test_tabs { css }
import time
import server/scenarios
import /share/editor { Editor, WaitDays }
import /share/samples { bees, mara, march, pia }
import /share/story { Idea }
import /src/account { signed_in }
import /src/editors
import /src/helpers/test_story { TestStory }
import /src/main { play }

with scenarios, test_tabs

type Distance = Int where 0 <= it <= 1_000

const months = ["Jan", "Feb", "Mar", "Apr", "May", "Jun", "Jul", "Aug", "Sep", "Oct", "Nov", "Dec"]

// How many days from today a writer would take this to be. With no year, they assume this one.
fn as_read(shown: Str) -> Int? {
  words = shown.replace(",", "").words().list().map(word => Text(word))
  month = 1 + (try months.find_where(name => name == words[0]))
  date = try time.Date.parse(
    "{words.get(2) else "2027"}-{month.zero_pad(2)}-{words[1].pad_start(2, '0')}"
  )
  time.days_between(march(1), date)
}

test "a ladder's dates read as the days that they are" (
  ago: Distance,
  usual: WaitDays,
  left: Distance,
) {
  play(() => {
    admin = signed_in("admin")
    ids = [Editor { ..mara, wait_days: usual }, pia].map(it => admin.send(Server.editors.add(it)))
    mine =
      TestStory(admin, ids, Idea { ..bees(), last_useful: march(1).plus_days(left) else never })
    mine.pitch(march(1).plus_days(-ago) else never)

    tab = admin.open_tab("/stories/{mine.id}")
    turn = copy tab.texts(css(".when span"))[0]
    expect turn.split_text(" – ").list().filter_map(as_read) == [-ago, usual - ago]
    mark = copy tab.texts(css(".cutoff"))[0]
    expect as_read(mark.cut_text("after ").1 else never) == left
  })
}

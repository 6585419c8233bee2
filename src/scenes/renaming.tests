// Names follow the book, so a coordinator is asked before changing one.
import test_tabs { BrowserTab, css }
import server/scenarios
import /share/editor { Editor }
import /share/pitch { ended, march }
import /src/account { joined, signed_in }
import /src/editors { change_entry, fill_book, noor }
import /src/ladders { TestStory }
import /src/main { play }
import /src/people { invited }
import ./logging { summary }
import ./ranking { open_story }

with scenarios, test_tabs

const warning = "Every writer's past pitches and sales will show the new name. If someone has taken over from them, add their successor as a new editor instead."

fn is_asking(tab: BrowserTab) -> Bool {
  tab.is_visible("Change Noor's name?") and tab.is_visible(warning)
}

fn saved(editor_id: Str) -> Editor? {
  signed_in("admin").send(Server.editors.list()).first_where(it => it.id == editor_id)?.editor
}

test "a coordinator declines one rename, agrees to another, and isn't asked about a wait" {
  play(() => {
    ids = fill_book()
    mine = TestStory(joined("ann"), [ids.noor])
    mine.pitch(march(1))
    mine.end(ended(:sold, 1))

    tab = invited("cora", :coordinator).0.open_tab("/editors")
    tab.click("Edit Noor")
    tab.type("Name", "Quinn")
    tab.type("Usual wait in days", "5")
    tab.click("Save")
    expect saved(ids.noor) == noor and is_asking(tab)
    tab.click("Keep editing")
    expect saved(ids.noor) == noor
    expect (tab.value("Name"), tab.value("Usual wait in days")) == ("Quinn", "5")

    tab.type("Name", "Noor Aziz")
    for step in ["Save", "Change the name"] { tab.click(step) }
    expect summary(open_story(mine))[0] == "Sold to Noor Aziz at Fieldnotes"
    expect saved(ids.noor)?.wait_days == 5

    tab.click("Edit Noor Aziz")
    tab.type("Usual wait in days", "6")
    tab.click("Save")
    expect saved(ids.noor)?.wait_days == 6 and not tab.is_visible("Save")
  })
}

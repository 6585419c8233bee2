// Names follow the book, so a coordinator is asked before changing one.
import test_tabs { BrowserTab }
import server/scenarios
import /share/editor { Editor, Name }
import /share/samples { ended, march, noor }
import /src/account { joined, signed_in }
import /src/editors
import /src/helpers/book { change_entry, fill_book }
import /src/helpers/story_page { open_story, summary }
import /src/helpers/test_story { TestStory }
import /src/main { play }
import /src/people { invited }

with scenarios, test_tabs

const warning = "Every writer's past pitches and sales will show the new name. If someone has taken over from them, add their successor as a new editor instead."

fn is_asking(tab: BrowserTab) -> Bool {
  tab.is_visible("Change Noor's name?") and tab.is_visible(warning)
}

fn saved(editor_id: Str) -> Editor? {
  signed_in("admin").send(Server.editors.list()).first_where(it => it.id == editor_id)?.editor
}

test "a coordinator declines one rename, agrees to another, and isn't asked about a wait" {
  play(() => {
    ids = fill_book()
    mine = TestStory(joined("ann"), [ids.noor])
    mine.pitch(march(1))
    mine.end(ended(:sold, 1))

    tab = invited("cora", :coordinator).0.open_tab("/editors")
    tab.click("Edit Noor")
    tab.type("Name", "Quinn")
    tab.type("Usual wait in days", "5")
    tab.click("Save")
    expect saved(ids.noor) == noor and is_asking(tab)
    tab.click("Keep editing")
    expect saved(ids.noor) == noor
    expect (tab.value("Name"), tab.value("Usual wait in days")) == ("Quinn", "5")

    tab.type("Name", "Noor Aziz")
    for step in ["Save", "Change the name"] { tab.click(step) }
    expect summary(open_story(mine))[0] == "Sold to Noor Aziz at Fieldnotes"
    expect saved(ids.noor)?.wait_days == 5

    tab.click("Edit Noor Aziz")
    tab.type("Usual wait in days", "6")
    tab.click("Save")
    expect saved(ids.noor)?.wait_days == 6 and not tab.is_visible("Save")
  })
}

type Answer = agree | decline | escape

test "whatever else is edited, a name changes just if that's agreed to" (
  moves: Bool,
  leaves: Bool,
  was_pitched: Bool,
  answer: Answer,
) {
  name: Name = each("Noor", "NOOR", "Noor ", "Quinn")
  play(() => {
    (ids, admin) = (fill_book(), signed_in("admin"))
    if was_pitched { TestStory(admin, [ids.noor]).pitch(march(1)) }
    tab = admin.open_tab("/editors")
    tab.click("Edit Noor")
    tab.type("Name", name)
    if moves { tab.type("Publication", "The Courier") }
    if leaves { tab.click("Taking pitches") }
    tab.click("Save")

    expect is_asking(tab) == (name != "Noor")
    if name != "Noor" {
      match answer {
        :agree => tab.click("Change the name")
        :decline => tab.click("Keep editing")
        :escape => tab.press("escape")
      }
    }

    now = saved(ids.noor) else never
    if name == "Noor" or answer is :agree {
      expect (now.name, now.outlet != noor.outlet, not now.takes_pitches) == (name, moves, leaves)
    } else {
      expect now == noor
        and tab.value("Name") == name
        and tab.is_checked("Taking pitches") != leaves
    }
  })
}

test "another coordinator's rename isn't asked about" {
  play(() => {
    (ids, tab) = (fill_book(), signed_in("admin").open_tab("/editors"))
    tab.click("Edit Noor")
    tab.type("Usual wait in days", "5")
    change_entry(ids.noor, noor, Editor { ..noor, name: "Noor Aziz" })
    tab.click("Save")
    expect tab.is_visible("This changed to “Noor Aziz” while you were editing.")
    tab.click("Save")
    expect saved(ids.noor) == Editor { ..noor, name: "Noor Aziz", wait_days: 5 }
  })
}

test "a yes doesn't overwrite a change that was made while the question showed" {
  play(() => {
    (ids, tab) = (fill_book(), signed_in("admin").open_tab("/editors"))
    tab.click("Edit Noor")
    tab.type("Name", "Quinn")
    tab.click("Save")
    expect is_asking(tab)
    change_entry(ids.noor, noor, Editor { ..noor, name: "Noor Aziz" })
    scenarios.wait(2s)
    tab.click("Change the name")
    expect saved(ids.noor)?.name == "Noor Aziz" and tab.value("Name") == "Quinn"
  })
}

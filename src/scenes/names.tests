// Which names the book takes as the same, and which as blank.
import calls { Edit }
import test_tabs { css }
import server/scenarios
import /share/editor { Editor, Name }
import /share/pitch { march }
import /share/story { Idea }
import /src/account { signed_in }
import /src/editors { change_entry }
import /src/main { play }
import /src/stories { bees }
import ./invitations { january_disk }
import ./publications { recovered_admin }

with scenarios, test_tabs

const unseen = "\u{200b}"

fn at(outlet: Name, name: Name) -> Editor { Editor { name, outlet, wait_days: 7 } }

test "a name is the same with a Turkish capital, or with a character that doesn't show" {
  play(() => {
    admin = signed_in("admin")
    for name in ["İpek Işık", "Mara Lee"] { _ = admin.send(Server.editors.add(at("Bianet", name))) }
    for again in [
      at("Bianet", "İPEK IŞIK"),
      at("Bianet", "ipek ışık"),
      at("Bianet", "Mara\u{200b} Lee"),
      at("Bianet", "Ma\u{ad}ra Lee"),
      at("BİANET", "Mara Lee"),
    ] {
      expect admin.send(Server.editors.add(again)) fails e
        and e.message.ends_with("at Bianet is already in the book.")
    }

    _ = admin.send(Server.editors.add(at("Bianet", "Ipek Isik")))
  })
}

test "a name, a publication or a subject that doesn't show is refused as blank" {
  play(() => {
    tab = signed_in("admin").open_tab("/editors")
    tab.click("Add an editor")
    tab.type("Usual wait in days", "7")
    for (name, outlet) in [(unseen, "Bianet"), ("Mara Lee", unseen)] {
      tab.type("Name", name)
      tab.type("Publication", outlet)
      tab.click("Add to the book")
      expect tab.texts(css(".field-error")) == ["Enter a name of up to 80 characters."]
      expect tab.is_focused(if name == unseen { "Name" } else { "Publication" })
    }

    for step in ["Cancel", "Stories", "New story"] { tab.click(step) }
    tab.type("Subject", unseen)
    tab.type("Last useful date", "2027-03-20")
    tab.click("Start its ladder")
    expect tab.texts(css(".field-error")) == ["Say what it's about, in up to 160 characters."]
  })
}

// On this disk, Bianet has these and Mara Lee, and the admin's story has only `unseen` for a
// subject.
const saved_names: List<Name> = ["İpek Işık", "İPEK IŞIK", unseen]

test "what was saved as a duplicate or a blank still opens, and can be edited" {
  play(files: january_disk, () => {
    admin = recovered_admin()
    tab = admin.open_tab("/editors")
    for name in saved_names {
      tab.click(css("[aria-label='Edit {name}']"))
      tab.type("Usual wait in days", "5")
      for step in ["Taking pitches", "Save"] { tab.click(step) }
    }

    book = admin.send(Server.editors.list())
    expect book[..3].map(it => it.editor) == saved_names.map(name => Editor {
      ..at("Bianet", name),
      wait_days: 5,
      takes_pitches: false,
    })

    expect change_entry(book[3].id, book[3].editor, at("Bianet", "ipek ışık")) fails e
      and e.message == "İpek Işık at Bianet is already in the book."

    tab.click("Stories")
    tab.click(css(".story a"))
    tab.click("Edit")
    tab.type("Last useful date", "2027-03-21")
    tab.click("Save")
    expect tab.is_visible("Last useful in 20 days: Sun, Mar 21, 2027")
  })
}

// Which names the book takes as the same, and which as blank.
import calls { Edit }
import test_tabs { css }
import server/scenarios
import /share/editor { Editor, Name }
import /share/samples { bees }
import /share/story { Idea }
import /src/account { signed_in }
import /src/editors
import /src/helpers/book { change_entry }
import /src/helpers/old_releases { disk_before_senders_and_name_checks, recovered_admin }
import /src/main { play }
import /src/people
import /src/stories

with scenarios, test_tabs

const unseen = "\u{200b}"

fn at(outlet: Name, name: Name) -> Editor { Editor { name, outlet, wait_days: 7 } }

test "a name is the same with a Turkish capital, or with a character that doesn't show" {
  play(() => {
    admin = signed_in("admin")
    for name in ["İpek Işık", "Mara Lee"] { _ = admin.send(Server.editors.add(at("Bianet", name))) }
    for again in [
      at("Bianet", "İPEK IŞIK"),
      at("Bianet", "ipek ışık"),
      at("Bianet", "Mara\u{200b} Lee"),
      at("Bianet", "Ma\u{ad}ra Lee"),
      at("BİANET", "Mara Lee"),
    ] {
      expect admin.send(Server.editors.add(again)) fails e
        and e.message.ends_with("at Bianet is already in the book.")
    }

    _ = admin.send(Server.editors.add(at("Bianet", "Ipek Isik")))
  })
}

test "a name, a publication or a subject that doesn't show is refused as blank" {
  play(() => {
    tab = signed_in("admin").open_tab("/editors")
    tab.click("Add an editor")
    tab.type("Usual wait in days", "7")
    for (name, outlet) in [(unseen, "Bianet"), ("Mara Lee", unseen)] {
      tab.type("Name", name)
      tab.type("Publication", outlet)
      tab.click("Add to the book")
      expect tab.texts(css(".field-error")) == ["Enter a name of up to 80 characters."]
      expect tab.is_focused(if name == unseen { "Name" } else { "Publication" })
    }

    for step in ["Cancel", "Stories", "New story"] { tab.click(step) }
    tab.type("Subject", unseen)
    tab.type("Last useful date", "2027-03-20")
    tab.click("Start its ladder")
    expect tab.texts(css(".field-error")) == ["Say what it's about, in up to 160 characters."]
  })
}

test "every kind of blank is refused in the same words in an invitation" {
  play(() => {
    tab = signed_in("admin").open_tab("/people")
    tab.type("Their name", each(" ", unseen, "\u{ad}"))
    tab.type("Their email", "ann@example.com")
    tab.click("Invite")
    expect tab.texts(css(".field-error")) == ["Enter a name of up to 100 characters."]
    expect tab.is_focused("Their name") and not tab.is_visible("Invited")
  })
}

// The first three editors on the old disk.
const saved_names: List<Name> = ["İpek Işık", "İPEK IŞIK", unseen]

test "what was saved as a duplicate or a blank still opens, and can be edited" {
  play(files: disk_before_senders_and_name_checks, () => {
    admin = recovered_admin()
    tab = admin.open_tab("/editors")
    for name in saved_names {
      tab.click(css("[aria-label='Edit {name}']"))
      tab.type("Usual wait in days", "5")
      for step in ["Taking pitches", "Save"] { tab.click(step) }
    }

    book = admin.send(Server.editors.list())
    expect book[..3].map(it => it.editor) == saved_names.map(name => Editor {
      ..at("Bianet", name),
      wait_days: 5,
      takes_pitches: false,
    })

    expect change_entry(book[3].id, book[3].editor, at("Bianet", "ipek ışık")) fails e
      and e.message == "İpek Işık at Bianet is already in the book."

    tab.click("Stories")
    tab.click(css(".story a"))
    tab.click("Edit")
    tab.type("Last useful date", "2027-03-21")
    tab.click("Save")
    expect tab.is_visible("Last useful in 20 days: Sun, Mar 21, 2027")
  })
}

test "a saved duplicate can have its publication respelled, but can't be renamed to another" {
  play(files: disk_before_senders_and_name_checks, () => {
    listed = copy recovered_admin().send(Server.editors.list())[1]
    expect change_entry(listed.id, listed.editor, at("Bianet", "İpek Işık")) fails e
      and e.message == "İpek Işık at Bianet is already in the book."
    change_entry(listed.id, listed.editor, at("BİANET", "İPEK IŞIK"))
  })
}

// ## Any spelling

// Each row is one letter, and no two rows are the same letter.
table Letter  | spellings: List<Text> {
  i           | ["i", "I", "İ", "ı", "I\u{307}"]
  i_acute     | ["í", "Í", "ı\u{301}", "İ\u{301}", "i\u{34f}\u{301}"]
  i_dot_below | ["ị", "Ị", "ı\u{323}", "İ\u{323}", "I\u{323}\u{307}"]
  s           | ["s", "S"]
  s_cedilla   | ["ş", "Ş", "s\u{327}", "S\u{200d}\u{327}"]
  z           | ["z", "Z"]
  z_dot       | ["ż", "Ż", "z\u{307}"]
  gap         | ["x y", "X  Y", "x\u{a0}y", "x \u{200b} y"]
  no_gap      | ["xy", "X\u{200b}Y", "x\u{feff}y"]
}

table Ignorable      | text: Str {
  nothing            | ""
  zero_width_space   | "\u{200b}"
  soft_hyphen        | "\u{ad}"
  direction_mark     | "\u{200f}"
  isolate            | "\u{2066}"
  word_joiner        | "\u{2060}"
  hangul_filler      | "\u{3164}"
  variation_selector | "\u{fe0f}"
  tag                | "\u{e0041}"
}

type Spelling = [(u8, Ignorable); 3]

fn spelled(letters: [Letter], spelling: Spelling) -> Name {
  var name = ""
  for place, letter in letters {
    (choice, after) = spelling[place]
    name += "{letter.spellings[Int(choice) % letter.spellings.size]}{after.text}"
  }

  Name.of(name) else never
}

test "two entries clash just if they have the same letters, and each is saved as typed" (
  letters: [Letter; 3],
  other_last: Letter?,
  spellings: [Spelling; 2],
  is_outlet: Bool,
  is_rename: Bool,
) {
  other_letters = [letters[0], letters[1], other_last else letters[2]]
  typed = [spelled(letters, spellings[0]), spelled(other_letters, spellings[1])]
  entries = typed.map(it => if is_outlet { at(it, "Mara") } else { at("Bianet", it) })
  play(() => {
    admin = signed_in("admin")
    _ = admin.send(Server.editors.add(entries[0]))
    third = at("Bianet", "Mara")
    id = admin.send(Server.editors.add(third))
    reply = if is_rename {
      admin.post_call(Server.editors.update(id, Edit.of(third, entries[1])))
    } else {
      admin.post_call(Server.editors.add(entries[1]))
    }

    is_same = letters == other_letters
    expect reply.contains("is already in the book.") == is_same
    saved = admin.send(Server.editors.list()).map(it => at(it.editor.outlet, it.editor.name))
    expect saved[0] == entries[0] and saved.last() == (if is_same { third } else { entries[1] })
  })
}

test "wherever a name is typed, it's accepted just if some of it shows" (
  parts: [(Ignorable, Bool); 3],
  shows: Bool,
) {
  padding =
    parts.map(((part, has_space)) => "{part.text}{if has_space { " " } else { "" }}").join("")
  typed = "{unseen}{padding}{if shows { "🐝" } else { "" }}"
  play(() => {
    (admin, mara) = (signed_in("admin"), at("Bianet", "Mara"))
    (editor_id, story_id) =
      (admin.send(Server.editors.add(mara)), admin.send(Server.stories.add(bees())))
    idea = Idea { ..bees(), subject: typed }
    replies = [
      admin.post_call(Server.editors.add(at("The Ledger", typed))),
      admin.post_call(Server.editors.add(at(typed, "Noor"))),
      admin.post_call(
        Server.editors.update(
          editor_id,
          Edit.of(mara, each(at("Bianet", typed), at(typed, "Mara"))),
        )
      ),
      admin.post_call(Server.stories.add(idea)),
      admin.post_call(Server.stories.update(story_id, Edit.of(bees(), idea))),
      admin.post_call(Server.people.invite(typed, "ann@example.com", :writer)),
    ]

    expect replies.map(it => it.status()) == List.filled(6, if shows { 200 } else { 400 })
  })
}

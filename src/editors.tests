import test_tabs { css }
import server/scenarios { anonymous }
import ../share/samples { mara, noor }
import ./account { joined, signed_in }
import ./helpers/book { change_entry, fill_book }
import ./main { play }
import ./people { invited }

with scenarios

test "the book starts empty, and is only for those who have signed in" with test_tabs {
  play(() => {
    expect anonymous().send(Server.editors.list()) fails e and e.kind is :signed_out
    tab = joined("ann").open_tab("/editors")
    expect tab.is_visible("The book is empty")
    tab.click("Sign out")
    expect not tab.is_visible("The book is empty")
  })
}

test "a coordinator adds an editor, after being told of a mistake" with test_tabs {
  play(() => {
    tab = invited("cora", :coordinator).0.open_tab("/editors")
    tab.click("Add an editor")
    tab.type("Name", "Mara")
    tab.type("Publication", "The Ledger")
    tab.type("Email", "mara@ledger.example")
    tab.type("What they want", "Money stories")
    tab.type("Usual wait in days", "0")
    tab.click("Add to the book")
    expect tab.is_visible("Enter a number of days from 1 to 365.")
    tab.type("Usual wait in days", "7")
    tab.click("Add to the book")
    expect tab.texts(css(".two-lines > *"))
      == ["Mara", "mara@ledger.example", "The Ledger", "Money stories"]
    expect tab.is_visible("7 days")

    tab.click("Edit Mara")
    tab.click("Taking pitches")
    tab.click("Save")
    expect tab.is_visible("Not taking pitches") and not tab.is_visible("7 days")
  })
}

test "a writer reads and searches the book, but can't change it" with test_tabs {
  play(() => {
    (ids, ann) = (fill_book(), joined("ann"))
    tab = ann.open_tab("/editors")
    expect tab.texts(css("tbody strong")) == ["Mara", "Noor", "Otto", "Pia"]
    expect not tab.is_visible("Add an editor") and not tab.is_visible("Edit Mara")
    tab.type(css("input[type=search]"), "longh")
    scenarios.wait(1s)
    expect tab.texts(css("tbody strong")) == ["Otto"]

    other = Editor { ..mara, name: "Quinn" }
    expect ann.send(Server.editors.add(other)) fails e and e.kind is :forbidden
    expect ann.send(Server.editors.update(ids.mara, Edit.of(mara, other))) fails e
      and e.kind is :forbidden
  })
}

test "an editor is in the book only once for each publication" {
  play(() => {
    (ids, admin) = (fill_book(), signed_in("admin"))
    again = Editor { name: " MARA", outlet: "the ledger", wait_days: 1 }
    refusal = "Mara at The Ledger is already in the book."
    expect admin.send(Server.editors.add(again)) fails e and e.message == refusal
    expect change_entry(ids.noor, noor, again) fails e and e.message == refusal
    _ = admin.send(Server.editors.add(Editor { ..mara, outlet: "Longhand" }))
  })
}

test "a name that's only spaced differently is the same name" {
  play(() => {
    (_, admin) = (fill_book(), signed_in("admin"))
    again = Editor { ..mara, outlet: each("The  Ledger", "The\u{a0}Ledger") }
    expect admin.send(Server.editors.add(again)) fails e
      and e.message == "Mara at The Ledger is already in the book."
  })
}

test "one coordinator's old form doesn't overwrite another's change" {
  play(() => {
    ids = fill_book()
    change_entry(ids.mara, mara, Editor { ..mara, wait_days: 10 })
    expect change_entry(ids.mara, mara, Editor { ..mara, wait_days: 4 }) fails e
      and e.code == "changed_elsewhere"
  })
}

import test_tabs
import server/scenarios { anonymous }
import ./account { joined }
import ./main { play }

with scenarios

test "the book starts empty, and is only for those who have signed in" with test_tabs {
  play(() => {
    expect anonymous().send(Server.editors.list()) fails e and e.kind is :signed_out
    tab = joined("ann").open_tab("/editors")
    expect tab.is_visible("The book is empty")
    tab.click("Sign out")
    expect not tab.is_visible("The book is empty")
  })
}

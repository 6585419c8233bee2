// What someone has typed in a dialog isn't lost by accident.
import test_tabs
import server/scenarios
import /src/account { joined }
import /src/main { play }

with scenarios, test_tabs

test "a stray Escape doesn't throw away a new story's notes" {
  play(() => {
    tab = joined("ann").open_tab("/")
    tab.click("New story")
    tab.type("Notes", "Ask Jo about the hives")
    tab.press("escape")
    tab.click("Keep editing")
    expect tab.value("Notes") == "Ask Jo about the hives"

    tab.press("escape")
    tab.click("Discard it")
    expect not tab.is_visible("Notes")
  })
}

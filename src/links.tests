// Getting from one screen to another.
import test_tabs
import server/scenarios
import ./kitchens { tester }
import ./main { play }

with scenarios, test_tabs

test "the header's first link leads back to the board" {
  play(() => {
    tab = tester("ann", :gas).open_tab("/my-tests")
    tab.click("Board")
    expect tab.address() == "/" and tab.is_visible("Recipes to test")
  })
}

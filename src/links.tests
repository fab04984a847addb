// Getting from one screen to another.
import test_tabs { BrowserTab, css }
import server/scenarios { anonymous }
import ./helpers/accounts { joined, signed_in, tester }
import ./helpers/stories { reported }
import ./main { play }

with scenarios, test_tabs

test "the header's first link leads back to the board" {
  play(() => {
    tab = tester("ann", :gas).open_tab("/my-tests")
    tab.click("Board")
    expect tab.address() == "/" and tab.is_visible("Recipes to test")
    expect tab.texts(css("nav [aria-current]")) == ["Board"]
  })
}

// Clicks every link that can be reached from the tab's screen, and returns where they led.
fn follow_links(tab: BrowserTab) -> List<Text> {
  var reached: List<Text> = [tab.address()], unread: List<Text> = [tab.address()]
  while unread.pop() is some(address) {
    tab.visit(address)
    for label in tab.texts(css("a")) {
      link = css("a", text: label)
      target = tab.attribute(link, "href") else panic("a link leads nowhere")
      if reached.has(target) { continue }

      tab.click(link)
      expect tab.address() == target and not tab.is_visible("Go to the board")  // the error page
      reached.push(target)
      unread.push(target)
      tab.visit(address)
    }
  }

  reached
}

test "every link works, and together they lead each person to just their own screens" {
  play(() => {
    ann = tester("ann", :gas)
    id = reported(ann, "Risotto")
    (person, screens) = each(
      (anonymous(), "/ /forgot-password"),
      (joined("bo"), "/ /kitchen /kitchen?recipe=ID /my-tests /recipes/ID"),
      (ann, "/ /kitchen /my-tests /recipes/ID"),
      (
        signed_in("admin"),
        "/ /desk /desk/new /payments /people /recipes/ID /recipes/ID/edit?round=1 /recipes/ID/new-round?after=1 /reports",
      ),
    )

    expect follow_links(person.open_tab("/")).sorted().join(" ").replace(id, "ID") == screens
  })
}

test "the account menu leads to the form for a new password" {
  play(() => {
    tab = joined("ann").open_tab("/")
    tab.click("Account menu")
    tab.click("Change password")
    expect tab.is_visible("Your account")
  })
}

test "saving a kitchen leads on, whatever recipe its address names" {
  play(() => {
    (named, next) = each(("pie", "/recipes/pie"), ("a/b", "/recipes/a%2Fb"), ("", "/"), ("..", "/"))
    tab = tester("ann", :gas).open_tab("/kitchen?recipe={named}")
    tab.click("Save my kitchen")
    expect tab.address() == next
  })
}

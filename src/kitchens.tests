import test_tabs { css, open_tab }
import server/scenarios
import ./helpers/accounts { join_by_form, tester }
import ./main { play }

test "a tester joins and describes their kitchen, and has to give both answers"
    with scenarios, test_tabs {
  play(() => {
    tab = open_tab("/kitchen")
    join_by_form(tab, "ann")
    tab.click("Induction")
    tab.click("Save my kitchen")
    expect tab.count(css(".field-error")) == 1

    tab.click("Beginner")
    tab.click("Save my kitchen")
    expect tab.is_visible("Your kitchen is saved.")
    other_tab = open_tab("/kitchen")
    expect other_tab.is_checked("Induction") and other_tab.is_checked("Beginner")
  })
}

test "a form that's out of date doesn't overwrite a newer kitchen" with scenarios {
  play(() => {
    ann = tester("ann", :gas)
    stale = Edit.of(none, some(Kitchen { stove: :wood, experience: :expert }))
    expect ann.send(Server.kitchens.describe(stale)) fails e and e.code == "changed_elsewhere"
    expect ann.send(Server.kitchens.mine())?.stove == :gas
  })
}

test "a sign-out clears every tab" with scenarios, test_tabs {
  play(() => {
    tab = open_tab("/kitchen")
    join_by_form(tab, "ann")
    other_tab = open_tab("/kitchen")
    other_tab.click("Account menu")
    other_tab.click("Sign out")
    expect tab.is_visible("Sign in") and not tab.is_visible("Save my kitchen")
  })
}

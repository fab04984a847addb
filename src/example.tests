// Follows the example in README.md, so change the two together.
import test_tabs { css, open_tab }
import server/scenarios
import ./helpers/accounts { join_by_form, sign_in_by_form }
import ./main { play }

test "README.md's example ends with the last place held for an induction cook"
    with scenarios, test_tabs {
  play(() => {
    editors = open_tab("/")
    sign_in_by_form(editors, "admin", "a-password")
    editors.click("New recipe")
    editors.type("Title", "Soup")
    editors.type("Book", "Weeknights")
    editors.type("Minutes to make", "30")
    editors.type("Ingredients, one to a line", "Leeks")
    editors.type("Method, one step to a line", "Simmer them.")
    editors.type("Fee in dollars", "10")
    editors.type("Places", "2")
    editors.type("Reports due", "2099-12-31")
    for label in ["Induction", "Post to the board"] { editors.click(label) }

    testers = open_tab("/", browser: "private")
    join_by_form(testers, "cy")
    for label in [
      "Describe my kitchen",
      "Gas",
      "Confident",
      "Save my kitchen",
      "Soup",
      "Claim a place",
    ] {
      testers.click(label)
    }

    expect testers.texts(css(".explanation"))
      == ["The last place is waiting for an induction cook."]
  })
}

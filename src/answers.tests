// A tester's answers to an editor's questions.
import test_tabs { BrowserTab, css }
import server/scenarios { TestClient }
import ./account { signed_in }
import ./main { play }
import ./moves { claimed_soup }
import ./reports { ask, report_on }

with scenarios, test_tabs

// Cy has reported on the soup, and has been asked about the salt. Returns her and its id.
fn asked_about_salt() -> (TestClient, Text) {
  (cy, id) = claimed_soup()
  report_on(cy, id, "It curdled at step 2.", 30, :failed)
  ask(cy, id, "Did you use salt?")
  (cy, id)
}

test "an answer leaves the report's words as they were" {
  play(() => {
    (cy, id) = asked_about_salt()
    tab = cy.open_tab("/recipes/{id}")
    tab.type(
      if tab.is_visible("Your answer") { "Your answer" } else { "What happened?" },
      "Yes, I did.",
    )
    tab.click(css("form button"))
    card = signed_in("admin").open_tab("/reports").texts(css(".review")).join("")
    expect card.contains("Yes, I did.") and card.contains("It curdled at step 2.")
  })
}

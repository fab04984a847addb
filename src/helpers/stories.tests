// Situations that several tests start from.
import server/scenarios { TestClient }
import ../../share/places { Needs }
import ../main { set_clock }
import ../recipes
import ../round { Fee }
import ./accounts { signed_in, tester }
import ./samples { any_three, june, sample }
import ./steps { accept, claiming, conclude, posted, report_on, rewrite, starting }

// Has the tester claim a new recipe and report on it, and returns its id.
pub fn reported(client: TestClient, title: Str) -> Text {
  id = posted(title)
  client.send(claiming(id))
  report_on(client, id)
  id
}

// Takes the tester through a new recipe as far as their report, and returns its id. The recipe's
// fee is then changed, so that any figure which goes by that will be wrong.
pub fn reported_for(client: TestClient, title: Str, fee: Fee) -> Text {
  (id, editor) = (posted(title), signed_in("admin"))
  rewrite(editor, id, brief => { brief.fee = fee })
  client.send(claiming(id))
  report_on(client, id)
  rewrite(editor, id, brief => { brief.fee = 999 })
  id
}

// The same, as far as its acceptance.
pub fn earned(client: TestClient, title: Str, fee: Fee) -> Text {
  id = reported_for(client, title, fee)
  accept(client, id)
  id
}

// ## The soup

// It's 6 June. Cy, who cooks on a coil, has a place in round 1 of the soup, at $10 and for 20 June.
// Returns her and its id.
pub fn claimed_soup() -> (TestClient, Text) {
  set_clock("06-06T09:00:00")
  var soup = sample("Soup", any_three)
  (soup.brief.fee, soup.brief.due) = (10, june(20))
  (editor, cy) = (signed_in("admin"), tester("cy", :coil))
  id = editor.send(Server.recipes.add(soup, false))
  cy.send(claiming(id))
  (cy, id)
}

// The same, once round 2 has started with a new method and these terms.
pub fn retested_soup(fee: Fee = 15, day: Int = 30, needs: Needs = any_three) -> (TestClient, Text) {
  (cy, id) = claimed_soup()
  _ = signed_in("admin").send(starting(id, written => {
    written.method = "Bake it."
    (written.brief.fee, written.brief.due, written.brief.needs) = (fee, june(day), needs)
  }))

  (cy, id)
}

// What `terms_of` gives for Cy's place, before and after she moves it.
pub const unmoved = "round 1, coil, 10.00, 2027-06-20"
pub const in_round_2 = "round 2, coil, 15.00, 2027-06-30"

// ## The risotto

// Ann's report says that the risotto worked, and Bo's that it didn't. Returns them and its id.
pub fn failed_risotto() -> (TestClient, TestClient, Text) {
  var written =
    sample("Risotto", Needs { places: 2, stoves: [:gas, :induction], wants_beginner: false })
  written.brief.minutes = 60
  id = signed_in("admin").send(Server.recipes.add(written, false))
  (ann, bo) = (tester("ann", :gas), tester("bo", :induction))
  for client in [copy ann, copy bo] { client.send(claiming(id)) }
  conclude(ann, id, :worked, minutes: 60)
  conclude(bo, id, :failed, minutes: 75)
  (ann, bo, id)
}

pub fn rewrite_risotto(id: Str) {
  _ = signed_in("admin").send(starting(id, written => {
    (written.method, written.brief.minutes, written.brief.fee) = ("Bake it.", 75, 50)
  }))
}

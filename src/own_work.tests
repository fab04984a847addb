// What an editor is offered on the work that they did as a tester.
import calls { Seen }
import test_tabs { css }
import server/scenarios { becomes_true }
import server/scenarios { move_clock }
import ../share/stage { Stage }
import ./claims
import ./helpers/accounts { make_editor, signed_in, tester }
import ./helpers/shown { place_of, seen_now }
import ./helpers/steps { accept, ask, claiming, pay_first_debt, posted, report_on }
import ./helpers/stories { earned, reported }
import ./main { play }
import ./payments { Debt, OwedFee }
import ./reports

with scenarios, test_tabs

test "a tester who becomes an editor sees their report and fee, and another editor has the buttons" {
  play(() => {
    (ann, editor) = (tester("ann", :gas), signed_in("admin"))
    (soup, tart) = (earned(ann, "Soup", 10), reported(ann, "Tart"))
    make_editor("ann")

    hers = ann.open_tab("/reports")
    expect hers.texts(css(".review button")) == []
    expect hers.is_visible("It caught.")
      and hers.is_visible("Another editor deals with your own report.")
    hers.click("Payments")
    expect hers.texts(css(".payee :is(li > *, button)")) == ["Soup", "$10"]
    expect hers.is_visible("Another editor deals with your own fees.")

    theirs = editor.open_tab("/reports")
    expect theirs.texts(css(".review button")) == ["Accept for $40", "Ask a question"]
    theirs.click("Accept for $40")
    theirs.click("Payments")
    expect becomes_true(15s, () => hers.count(css(".payee li")) == 2)
    expect (hers.count(css(".payee button")), theirs.count(css(".payee button"))) == (0, 3)
    theirs.click("Mark $50 as paid")
    theirs.click("Yes, it's paid")
    expect place_of(ann, soup).stage is :paid and place_of(ann, tart).stage is :paid
  })
}

test "a waiting report is To read for an editor who may review it, and not for its own tester" {
  play(() => {
    (ann, editor) = (tester("ann", :gas), signed_in("admin"))
    id = reported(ann, "Tart")
    make_editor("ann")
    for address in ["/reports", "/recipes/{id}"] {
      expect editor.open_tab(address).texts(css(".review .stage")) == ["To read"]
      expect ann.open_tab(address).texts(css(".review .stage")) == ["With the editor"]
    }

    accept(ann, id)
    expect editor.open_tab("/recipes/{id}").texts(css(".stage")) == ["Accepted"]
  })
}

test "on each screen and at each stage, an editor has a button just if the server would take it" {
  set_time_limit(5m)
  play(() => {
    (ann, admin, id) = (tester("ann", :gas), signed_in("admin"), posted("Tart"))
    stage = each(Stage.in_review, :sent_back, :cooking, :accepted, :paid)
    ann.send(claiming(id))
    if stage != :cooking { report_on(ann, id) }
    if stage == :sent_back {
      ask(ann, id, "Which pan?")
      move_clock(each(0h, 168h))
    }

    if stage is :accepted | :paid { accept(ann, id) }
    if stage == :paid { pay_first_debt() }
    make_editor("ann")

    seen = seen_now(ann, id)
    debt = Debt {
      tester_id: seen.value.tester_id,
      fees: [OwedFee { recipe_id: id, round: 1, title: "Tart", amount: 40 }],
    }

    (labels, call) = each(
      ("Accept for $40", Server.reports.accept(seen)),
      ("Ask a question", Server.reports.send_back(seen, "Sure?")),
      ("Mark $40 as paid", Server.payments.settle(Seen.of(debt))),
      ("Release the place|Give my place back", Server.claims.free_place(seen)),
    )

    editor = if each(true, false) { ann } else { admin }
    tab = editor.open_tab("/")
    var is_offered = false
    for address in ["/recipes/{id}", "/reports", "/payments"] {
      tab.visit(address)
      if labels.split('|').list().any(label => tab.is_visible(label)) { is_offered = true }
    }

    expect is_offered == (editor.post_call(call).status() == 200)
  })
}

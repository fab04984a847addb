// What an editor is offered on the work that they did as a tester.
import test_tabs { css }
import server/scenarios
import ./account { signed_in }
import ./claims { held_by }
import ./kitchens { tester }
import ./main { play }
import ./payments { earned }
import ./people { id_of }
import ./reports { reported }

with scenarios, test_tabs

test "a tester who becomes an editor sees their report and fee, and another editor has the buttons" {
  play(() => {
    (ann, editor) = (tester("ann", :gas), signed_in("admin"))
    (soup, tart) = (earned(ann, "Soup", 10), reported(ann, "Tart"))
    editor.send(Server.people.set_role(id_of(editor, "ann"), :editor))

    hers = ann.open_tab("/reports")
    expect hers.texts(css(".review button")) == []
    expect hers.is_visible("It caught.")
      and hers.is_visible("Another editor deals with your own report.")
    hers.click("Payments")
    expect hers.texts(css(".payee :is(li > *, button)")) == ["Soup", "$10"]
    expect hers.is_visible("Another editor deals with your own fees.")

    theirs = editor.open_tab("/reports")
    expect theirs.texts(css(".review button")) == ["Accept for $40", "Ask a question"]
    theirs.click("Accept for $40")
    theirs.click("Payments")
    theirs.click("Mark $50 as paid")
    theirs.click("Yes, it's paid")
    expect held_by(ann, soup).stage is :paid and held_by(ann, tart).stage is :paid
  })
}

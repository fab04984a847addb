// Testing a recipe again.
import calls { Edit, Seen }
import sim
import test_tabs { css }
import server/scenarios { checkpoint, stored_rows }
import ../share/places { Needs }
import ./board
import ./claims
import ./desk
import ./helpers/accounts { signed_in, tester }
import ./helpers/samples { first_method, june, march, sample, superseded }
import ./helpers/shown {
  debts, drawn_places, first_debt, mails_to, methods_for, place_of, places_of, seen_as,
}
import ./helpers/steps {
  asking, claiming, close, conclude, give_back, pay_first_debt, posted, release, report_on, rewrite,
  starting, test_again,
}
import ./helpers/stories { failed_risotto, rewrite_risotto }
import ./main { play, restart, set_clock }
import ./payments { Debt }
import ./recipes

with scenarios

fn desk_row() -> Text {
  [row] = signed_in("admin").send(Server.desk.overviews()) else panic("there's one recipe")
  "{row.progress.name}, {row.accepted} of {row.cooks.size}, {row.fees}, {row.overdue} overdue"
}

test "a recipe that needs work is tested again from scratch, and passes" {
  play(() => {
    ((ann, bo, id), editor, cy) = (failed_risotto(), signed_in("admin"), tester("cy", :coil))
    expect desk_row() == "needs_work, 2 of 2, 80.00, 0 overdue"

    since = checkpoint()
    rewrite_risotto(id)
    expect mails_to("ann", since) == [] and mails_to("bo", since) == []
    expect desk_row() == "recruiting, 0 of 0, 80.00, 0 overdue"
    expect cy.send(Server.board.postings()).map(it => (it.listing.round, it.cooks.size)) == [(2, 0)]
    expect cy.send(claiming(id)) fails e
      and e.message == "The last 2 places are waiting for a gas cook and an induction cook."
    expect place_of(bo, id).stated_minutes == 60
    expect methods_for(bo, id) == ["2: -", "1: {first_method}"]

    for client in [copy ann, copy bo] {
      client.send(claiming(id))
      conclude(client, id, :worked)
    }

    expect methods_for(bo, id) == ["2: Bake it.", "1: {first_method}"]
    expect desk_row() == "passed, 2 of 2, 180.00, 0 overdue"

    owed = debts(editor)[1]
    expect owed.fees.map(fee => "{fee.round} {fee.amount}") == ["1 40.00", "2 50.00"]
    editor.send(Server.payments.settle(Seen.of(Debt { ..owed, fees: owed.fees[..1] })))
    expect debts(editor)[1].fees == owed.fees[1..]
  })
}

test "earlier testers keep their place, text, fee, date and seven days" {
  sim.set_max_delay(0ms)  // so that the question is asked on the stroke of 09:00
  play(() => {
    set_clock("06-01T09:00:00")
    (cy, di, eve) = (tester("cy", :coil), tester("di", :gas), tester("eve", :wood))
    var soup = sample("Soup", Needs { places: 2, stoves: [], wants_beginner: false })
    (soup.brief.fee, soup.brief.due) = (10, june(20))
    editor = signed_in("admin")
    id = editor.send(Server.recipes.add(soup, false))
    old_claim = claiming(id)
    for client in [copy cy, copy di] { client.send(old_claim) }
    report_on(di, id)
    question = asking(di, id, "Which pot?")
    set_clock("06-05T09:00:00")
    editor.send(question)

    set_clock("06-06T09:00:00")
    _ = editor.send(starting(id, written => {
      (written.method, written.brief.fee, written.brief.due) = ("Bake it.", 15, june(30))
    }))

    eve.send(claiming(id))
    if each(false, true) { restart() }

    set_clock("06-12T08:59:59")
    expect release(di, id) fails e and e.message.contains("12 June 2027 at 09:00 UTC")
    set_clock("06-12T09:00:00")
    board_before = eve.send(Server.board.postings())
    release(di, id)
    expect eve.send(Server.board.postings()) == board_before
    for client in [copy di, copy eve] {
      expect client.send(old_claim) fails e and e.message == superseded
    }

    expect methods_for(cy, id) == ["2: -", "1: {first_method}"]
    expect methods_for(eve, id) == ["2: Bake it."] and methods_for(di, id) == ["2: -"]
    set_clock("06-21T11:59:59")
    expect desk_row() == "recruiting, 0 of 1, 25.00, 0 overdue"
    set_clock("06-21T12:00:00")
    expect desk_row() == "recruiting, 0 of 1, 25.00, 1 overdue"

    conclude(cy, id, :worked)
    expect desk_row() == "recruiting, 0 of 1, 25.00, 0 overdue"
    pay_first_debt()
    expect editor.send(Server.payments.paid()).map(fee => "{fee.tester} {fee.amount}")
      == ["cy 10.00"]
  })
}

test "a start has a new recipe's checks, and one that's refused changes nothing" {
  play(() => {
    (id, ann, editor) = (posted("Risotto"), tester("ann", :gas), signed_in("admin"))
    draft = editor.send(Server.recipes.add(sample("Bun"), true))
    for unclaimed in [copy id, draft] {
      expect test_again(unclaimed) fails e and e.message.starts_with("Nobody has a place")
    }

    ann.send(claiming(id))
    set_clock("03-05T09:00:00")
    before = editor.send(Server.board.recipe_page(id, none))
    expect editor.send(starting(id, written => { written.brief.needs.places = 1 })) fails e
      and e.message == "Those stove types need at least 2 places."
    expect editor.send(starting(id, written => { written.brief.due = march(2) })) fails e
      and e.message == "That date has already passed."
    expect ann.send(starting(id, _ => {})) fails e and e.kind is :forbidden
    expect editor.send(Server.board.recipe_page(id, none)) == before

    test_again(id)
    expect test_again(id) fails e and e.message.starts_with("Nobody has a place")
  })
}

test "a round can follow one that's closed or past due, but needs a date that's to come" {
  play(() => {
    (id, ann, editor) = (posted("Risotto"), tester("ann", :gas), signed_in("admin"))
    ann.send(claiming(id))
    if each(false, true) { close(id) }

    set_clock("03-20T09:00:00")
    expect test_again(id) fails e and e.message == "That date has already passed."
    _ = editor.send(starting(id, written => { written.brief.due = march(30) }))
    ann.send(claiming(id))
    expect places_of(ann).map(assignment => assignment.due) == [march(15), march(30)]
  })
}

test "a call from a page that shows round 1 is refused, though round 2 is just the same" {
  play(() => {
    (id, ann, editor) = (posted("Risotto"), tester("ann", :gas), signed_in("admin"))
    ann.send(claiming(id))
    (seen, again) = (seen_as(editor, id, :open), starting(id, _ => {}))
    _ = editor.send(again)
    before = editor.send(Server.board.recipe_page(id, none))

    edit_of_it = Server.recipes.revise(id, 1, Edit.of(sample("Risotto"), sample("Pea risotto")))
    for call in [again, edit_of_it] { expect editor.send(call) fails e and e.message == superseded }
    for call in [
      Server.recipes.close(seen),
      Server.recipes.post(seen),
      Server.recipes.delete(seen),
    ] {
      expect editor.send(call) fails e and e.message == superseded
    }

    for client in [ann, tester("bo", :induction)] {
      expect client.send(Server.claims.take_place(seen)) fails e and e.message == superseded
    }

    expect editor.send(Server.board.recipe_page(id, none)) == before
  })
}

test "a recipe is only deleted once no round has a claim, and then all its rounds go" {
  play(() => {
    (id, ann, editor) = (posted("Risotto"), tester("ann", :gas), signed_in("admin"))
    _ = posted("Soup")
    ann.send(claiming(id))
    test_again(id)
    deleting = Server.recipes.delete(seen_as(editor, id, :open))
    expect editor.send(deleting) fails e and e.message.contains("Close it instead")

    give_back(ann, id)
    editor.send(deleting)
    expect editor.send(Server.desk.overviews()).map(row => row.title) == ["Soup"]
    expect stored_rows("methods").size == 1
  })
}

test "a new title is every round's" {
  play(() => {
    ((ann, _, id), editor) = (failed_risotto(), signed_in("admin"))
    pay_first_debt()
    _ = editor.send(starting(id, written => { written.brief.title = "Baked rice" }))
    expect place_of(ann, id).title == "Baked rice"
    rewrite(editor, id, brief => { brief.title = "Oven rice" })
    expect place_of(ann, id).title == "Oven rice"
      and first_debt().value.fees[0].title == "Oven rice"
    expect editor.send(Server.payments.paid())[0].title == "Oven rice (round 1)"
  })
}

test "once a recipe has two rounds, each card and fee names its own" with test_tabs {
  play(() => {
    ((_, bo, id), editor) = (failed_risotto(), signed_in("admin"))
    (first, second) = ("Risotto (round 1)", "Risotto (round 2)")
    rewrite_risotto(id)
    (his, theirs) = (bo.open_tab("/"), editor.open_tab("/desk"))
    expect his.texts(css(".recipe-card :is(h2, .fee)")) == [second, "$50"]
    expect drawn_places(his) == ["Held for a gas cook", "Held for an induction cook"]
    expect theirs.texts(css("tbody :is(th, td)")).filter(text => text != "").join(" | ")
      == "{second} | Weeknights | Finding testers | 0 of 0 | Mar 15, 2027 | $80"

    bo.send(claiming(id))
    report_on(bo, id)
    his.visit("/my-tests")
    expect his.texts(css("li :is(h3, small)")) == [second, "$50", first, "$40"]
    theirs.visit("/reports")
    expect theirs.texts(css(".review h2")) == [second]
    theirs.click("Accept for $50")

    theirs.click("Payments")
    expect theirs.texts(css(".payee li > :not(button)"))
      == [first, "$40", first, "$40", second, "$50"]
    paying_all = Server.payments.settle(Seen.of(debts(editor)[1]))
    theirs.click("Mark as paid: bo's $40 for {first}")
    expect theirs.has_text(css("dialog"), "That's for {first}.")
    theirs.click("Yes, it's paid")
    expect theirs.texts(css(".payee li > :not(button)")) == [first, "$40", second, "$50"]
    expect theirs.texts(css("tbody :is(th, td)"))[..2] == ["bo", first]
    expect editor.send(paying_all) fails e and e.message.contains("the fee for {first} has already")
  })
}

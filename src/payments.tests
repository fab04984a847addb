import calls { ExportCall }
import tasks
import test_tabs { css }
import server/scenarios { TestClient, checkpoint, wait }
import ../share/stage { Stage }
import ./helpers/accounts { id_of, invited, signed_in, tester }
import ./helpers/samples { march }
import ./helpers/shown { first_debt, mails_to, place_of }
import ./helpers/steps {
  accept, accepting, ask, claiming, pay_first_debt, posted, posted_until, report_on,
}
import ./helpers/stories { earned, reported, reported_for }
import ./main { play }
import ./people

// The call that records these fees of Ann's.
fn recording(editor: TestClient, fees: [OwedFee]) -> ExportCall<()> {
  Server.payments.settle(Seen.of(Debt { tester_id: id_of(editor, "ann"), fees }))
}

test "an editor sees what each tester is owed, and records one as paid" with scenarios, test_tabs {
  play(() => {
    (ann, bo) = (tester("ann", :gas), tester("bo", :gas))
    _ = (earned(ann, "Soup", 12.50), earned(bo, "Pie", 100), earned(ann, "Stew", 30))
    _ = reported(ann, "Unread")
    tab = signed_in("admin").open_tab("/payments")
    expect tab.texts(css(".stats dd")) == ["$142.50", "2", "$0"]

    tab.click("Mark $100 as paid")
    tab.click("Yes, it's paid")
    expect tab.texts(css(".stats dd")) == ["$42.50", "1", "$100"]
    expect tab.texts(css(".payee :is(small, li > *, button)")).join(" | ")
      == "ann@example.com | Soup | $12.50 | Mark as paid | Stew | $30 | Mark as paid | Mark $42.50 as paid"
    expect tab.texts(css("tbody :is(th, td)")) == ["bo", "Pie", "Mar 1, 2027", "Admin", "$100"]

    wait(1m)
    tab.click("Mark $42.50 as paid")
    tab.click("Yes, it's paid")
    expect tab.texts(css(".stats dd")) == ["$0", "0", "$142.50"]
    expect tab.texts(css("tbody tr > :first-child")) == ["ann", "ann", "bo"]
  })
}

test "of two editors who record a payment together, one is told that it's done" with scenarios {
  play(() => {
    ann = tester("ann", :gas)
    (soup, _) = (earned(ann, "Soup", 10), earned(ann, "Stew", 30))
    editors = [signed_in("admin"), invited("eve", :editor).0]
    settling = Server.payments.settle(first_debt())
    simulate(only: [], () => {
      replies = tasks.map_index(2, i => editors[i].post_call(settling))
      expect replies.count(reply => reply.contains("already been marked as paid")) == 1
    })

    expect editors[0].send(Server.payments.paid()).sum(fee => fee.amount) == 40
    expect place_of(ann, soup).stage is :paid
  })
}

test "a fee that the editor hasn't seen isn't marked as paid" with scenarios {
  play(() => {
    ann = tester("ann", :gas)
    soup = earned(ann, "Soup", 10)
    stale = Server.payments.settle(first_debt())
    stew = earned(ann, "Stew", 30)
    signed_in("admin").send(stale)
    expect place_of(ann, soup).stage is :paid and place_of(ann, stew).stage is :accepted
  })
}

test "a fee isn't recorded at another amount, or twice in one call" with scenarios {
  play(() => {
    (_, editor) = (earned(tester("ann", :gas), "Soup", 10), signed_in("admin"))
    fee = copy first_debt().value.fees[0]
    forged = each(List.filled(1, OwedFee { ..fee, amount: 11 }), List.filled(2, fee))
    expect editor.send(recording(editor, forged)) fails e and e.code == "changed_elsewhere"
    expect editor.send(Server.payments.paid()).is_empty()
  })
}

test "a confirmation records the fees that it covered, though another has been accepted since"
    with scenarios, test_tabs {
  play(() => {
    (ann, (eve, _)) = (tester("ann", :gas), invited("eve", :editor))
    (soup, tart) = (earned(ann, "Soup", 10), reported(ann, "Tart"))
    (tab, since) = (signed_in("admin").open_tab("/payments"), checkpoint())
    tab.click("Mark $10 as paid")
    eve.send(accepting(ann, tart))
    wait(each(0s, 20s))  // The page may or may not have heard.
    tab.click("Yes, it's paid")

    expect place_of(ann, soup).stage is :paid and place_of(ann, tart).stage is :accepted
    expect tab.texts(css(".stats dd")) == ["$40", "1", "$10"]
    expect mails_to("ann", since) == ["We've paid you $10.00 for testing our recipes. Thank you."]
  })
}

test "a total is refused whole if another editor has recorded some of it"
    with scenarios, test_tabs {
  play(() => {
    (ann, (eve, _)) = (tester("ann", :gas), invited("eve", :editor))
    _ = (earned(ann, "Soup", 10), earned(ann, "Tart", 40))
    (first, second) = (signed_in("admin").open_tab("/payments"), eve.open_tab("/payments"))
    since = checkpoint()
    first.click("Mark $50 as paid")
    expect first.has_text(css("dialog"), "That's for Soup and Tart.")
    second.click("Mark as paid: ann's $40 for Tart")
    expect second.has_text(css("dialog"), "Have you paid ann $40?")
    second.click("Yes, it's paid")
    wait(each(0s, 20s))
    first.click("Yes, it's paid")

    expect first.is_visible(tart_is_paid)
    expect mails_to("ann", since) == ["We've paid you $40.00 for testing our recipes. Thank you."]
    expect first.texts(css(".stats dd")) == ["$10", "1", "$40"]
  })
}

const tart_is_paid = "Nothing was recorded, since the fee for Tart has already been marked as paid."

test "an editor is told that a fee was recorded, though its button went while they confirmed"
    with scenarios, test_tabs {
  play(() => {
    (ann, (eve, _)) = (tester("ann", :gas), invited("eve", :editor))
    _ = (earned(ann, "Tart", 40), earned(ann, "Soup", 10))
    (tab, fees) = (signed_in("admin").open_tab("/payments"), first_debt().value.fees)
    tab.click(each("Mark as paid: ann's $40 for Tart", "Mark $50 as paid"))
    eve.send(recording(eve, fees[..each(1, 2)]))
    wait(20s)
    tab.click("Yes, it's paid")
    expect tab.is_visible(tart_is_paid)
  })
}

test "a fee is recorded by itself, though the tester's other fee was recorded meanwhile"
    with scenarios, test_tabs {
  play(() => {
    (ann, (eve, _)) = (tester("ann", :gas), invited("eve", :editor))
    _ = (earned(ann, "Soup", 10), earned(ann, "Tart", 40))
    tab = signed_in("admin").open_tab("/payments")
    tab.click("Mark as paid: ann's $40 for Tart")
    eve.send(recording(eve, first_debt().value.fees[..1]))
    wait(20s)
    answer = each("Cancel", "Yes, it's paid")
    tab.click(answer)
    expect tab.count(css("dialog")) == 0
    expect tab.texts(css(".stats dd"))[2] == (if answer == "Cancel" { "$10" } else { "$50" })
  })
}

test "any choice of fees is recorded just if each is owed, and the mail gives their sum"
    with scenarios {
  set_time_limit(5m)
  play(() => {
    (ann, editor) = (tester("ann", :gas), signed_in("admin"))
    var fees = List<OwedFee>(), stages = List<Stage>(), chosen = List<Int>()
    for at, title in ["Soup", "Stew", "Tart"] {
      (stage, amount) = (each(Stage.accepted, :paid, :in_review), Usd.units(1_000 << at))
      id = reported_for(ann, title, amount)
      fees.push(OwedFee { recipe_id: id, round: 1, title, amount })
      stages.push(stage)
      if stage != :in_review { accept(ann, id) }
      if stage == :paid { editor.send(recording(editor, [fees[at]])) }
      if each(true, false) { chosen.push(at) }
    }

    wait(1m)
    (since, confirmed) = (checkpoint(), chosen.map(at => copy fees[at]))
    reply = editor.post_call(recording(editor, confirmed))
    is_owed = not chosen.is_empty() and chosen.all(at => stages[at] == :accepted)
    expect reply.status() == (if is_owed { 200 } else { 400 })
    expect reply.contains("already been marked as paid") == chosen.any(at => stages[at] == :paid)

    if is_owed {
      for at in chosen { stages[at] = :paid }
    }

    expect fees.map(fee => place_of(ann, fee.recipe_id).stage) == stages
    thanks =
      "We've paid you ${confirmed.sum(fee => fee.amount)} for testing our recipes. Thank you."
    expect mails_to("ann", since) == (if is_owed { [thanks] } else { [] })
  })
}

test "a tester who has been disabled is still owed their fee" with scenarios {
  play(() => {
    _ = earned(tester("ann", :gas), "Soup", 10)
    (editor, debt) = (signed_in("admin"), first_debt())
    editor.send(Server.people.set_disabled(debt.value.tester_id, true))
    expect first_debt().value == debt.value
    editor.send(Server.payments.settle(debt))
  })
}

test "nobody records their own fee" with scenarios {
  play(() => {
    ann = tester("ann", :gas)
    _ = earned(ann, "Soup", 10)
    debt = first_debt()
    signed_in("admin").send(Server.people.set_role(debt.value.tester_id, each(:tester, :editor)))
    expect ann.send(Server.payments.settle(debt)) fails e and e.kind is :forbidden
  })
}

test "a tester sees their own tests, and what each stage adds up to" with scenarios, test_tabs {
  play(() => {
    ann = tester("ann", :gas)
    tab = ann.open_tab("/my-tests")
    expect tab.is_visible("There's nothing on your stove.")
    tab.close()

    _ = earned(ann, "Soup", 12.50)
    pay_first_debt()
    _ = (earned(ann, "Stew", 30), earned(tester("bo", :gas), "Pie", 100), reported(ann, "Rice"))
    (cake, bread) = (posted("Cake"), posted_until(march(4), "Bread"))
    for id in [cake, copy bread] { ann.send(claiming(id)) }
    report_on(ann, bread)
    ask(ann, bread, "Which flour?")

    later = ann.open_tab("/my-tests")
    expect later.texts(css(".stats dd")) == ["$120", "$30", "$12.50"]
    expect later.texts(css("h3")) == ["Bread", "Cake", "Rice", "Stew", "Soup"]
    expect later.texts(css(".stage"))
      == ["Question asked", "To cook", "With the editor", "Accepted", "Paid"]
    expect later.is_visible("$40 · Report by Mar 4, 2027")
      and later.texts(css("nav .badge")) == ["2"]
  })
}

// Each of these races two calls that touch the same recipe or fee. Whichever way it goes, the
// replies and what's saved have to be those of one call made after the other.
import calls { Edit, Seen }
import tasks
import server/scenarios { Reply, checkpoint, move_clock }
import ../share/kitchen { Kitchen, Stove }
import ../share/places { Needs }
import ./board
import ./claims
import ./helpers/accounts { invited, signed_in, tester }
import ./helpers/samples { sample, superseded, unanswered }
import ./helpers/shown {
  first_debt, mails_to, methods_for, place_of, places_of, rounds_shown, seen_as, terms_of,
}
import ./helpers/steps {
  accepting, answering, ask, asking, claiming, closing, freeing, moving, posted, starting,
}
import ./helpers/stories { earned, in_round_2, reported, retested_soup, unmoved }
import ./kitchens
import ./main { play, restart }
import ./payments { Debt }
import ./recipes { Manuscript }
import ./report { Exchange, Findings }
import ./reports
import ./round { Usd }

with scenarios

const with_gas = Needs { places: 2, stoves: [:gas], wants_beginner: false }

type Order = together | first_ahead | second_ahead

// A simulation might let the same call win every time, so each also gets a head start.
fn race(first: concurrent fn() -> Reply, second: concurrent fn() -> Reply) -> (Reply, Reply) {
  match each(Order.together, :first_ahead, :second_ahead) {
    :together => simulate(only: [], () => tasks.all(first, second))
    :first_ahead => (first(), second())
    :second_ahead => {
      earlier = second()
      (first(), earlier)
    }
  }
}

// Of two calls that can't both succeed, one does, and the other is told why not.
fn has_first_won(replies: (Reply, Reply), first_refusal: Str, second_refusal: Str) -> Bool {
  (first, second) = replies
  has_won = first.status() == 200
  if has_won {
    expect second.contains(second_refusal)
  } else {
    expect first.contains(first_refusal) and second.status() == 200
  }

  has_won
}

fn stoves_on(id: Str) -> List<Stove> {
  signed_in("admin").send(Server.claims.on_recipe(id)).map(card => card.assignment.kitchen.stove)
}

test "a claim races an edit that takes away the last spare place" {
  play(() => {
    (id, ann, editor) = (posted("Pie", with_gas), tester("ann", :wood), signed_in("admin"))
    tighter = each(Needs { ..with_gas, places: 1 }, Needs { ..with_gas, stoves: [:gas, :coil] })
    editing = Server.recipes.revise(id, 1, Edit.of(sample("Pie", with_gas), sample("Pie", tighter)))
    call = claiming(id)
    replies = race(() => ann.post_call(call), () => editor.post_call(editing))

    got_in = has_first_won(replies, "waiting for a gas cook", "counting the 1 already taken")
    expect stoves_on(id).size == (if got_in { 1 } else { 0 })
    expect editor.send(Server.recipes.manuscript(id, 1)).brief.needs
      == (if got_in { with_gas } else { tighter })
  })
}

test "a claim races an edit that asks for a beginner in the only place" {
  play(() => {
    one_place = Needs { ..with_gas, places: 1 }
    (id, ann, editor) = (posted("Pie", one_place), tester("ann", :gas), signed_in("admin"))
    tighter = sample("Pie", Needs { ..one_place, wants_beginner: true })
    (call, editing) =
      (claiming(id), Server.recipes.revise(id, 1, Edit.of(sample("Pie", one_place), tighter)))
    replies = race(() => ann.post_call(call), () => editor.post_call(editing))

    got_in = has_first_won(replies, "who is a beginner", "counting the 1 already taken")
    expect stoves_on(id).size == (if got_in { 1 } else { 0 })
    expect editor.send(Server.recipes.manuscript(id, 1)).brief.needs.wants_beginner != got_in
  })
}

test "a claim that races a cut in the fee, or a closing, is kept at the old fee or is refused" {
  play(() => {
    (id, ann, editor) = (posted("Pie"), tester("ann", :wood), signed_in("admin"))
    var cheaper = sample("Pie")
    cheaper.brief.fee = 5
    cutting = Server.recipes.revise(id, 1, Edit.of(sample("Pie"), cheaper))
    (call, closure) = (claiming(id), closing(id))
    is_closing = each(false, true)
    (claimed, changed) = race(
      () => ann.post_call(call),
      () => if is_closing { editor.post_call(closure) } else { editor.post_call(cutting) },
    )

    listing = ann.send(Server.board.recipe_page(id, none)).latest.listing
    expect changed.status() == 200
    expect if is_closing { listing.status == :closed } else { listing.brief.fee == 5 }
    if claimed.status() == 200 {
      expect place_of(ann, id).fee == 40
    } else {
      expect claimed.contains(
        if is_closing { "taking testers any more" } else { "changed_elsewhere" }
      )
      expect stoves_on(id) == []
    }
  })
}

test "a claim that races a new method keeps the old one, or is made on the new one" {
  play(() => {
    (id, ann, editor) = (posted("Pie"), tester("ann", :wood), signed_in("admin"))
    baked = Manuscript { ..sample("Pie"), method: "Bake it." }
    (call, editing) = (claiming(id), Server.recipes.revise(id, 1, Edit.of(sample("Pie"), baked)))
    (claimed, edited) = race(() => ann.post_call(call), () => editor.post_call(editing))

    expect claimed.status() == 200
    expect edited.status() == 200 or edited.contains("Start a new round")
    expect rounds_shown(ann, id)[0].method
      == (if edited.status() == 200 { baked.method } else { sample("Pie").method })
  })
}

test "a claim races the recipe's deletion" {
  play(() => {
    (id, ann, editor) = (posted("Pie"), tester("ann", :wood), signed_in("admin"))
    (call, deleting) = (claiming(id), Server.recipes.delete(seen_as(editor, id, :open)))
    replies = race(() => ann.post_call(call), () => editor.post_call(deleting))

    left = if has_first_won(replies, "isn't on the board", "Close it instead") { 1 } else { 0 }
    expect ann.send(Server.claims.mine()).size == left
    expect ann.send(Server.board.postings()).size == left
  })
}

test "a claim races the only gas cook giving their place back, which is then held for gas" {
  play(() => {
    (id, ann, bo) = (posted("Pie", with_gas), tester("ann", :wood), tester("bo", :gas))
    call = claiming(id)
    bo.send(call)
    giving_back = freeing(bo, id)
    (claimed, freed) = race(() => ann.post_call(call), () => bo.post_call(giving_back))

    expect claimed.status() == 200 and freed.status() == 200 and stoves_on(id) == [:wood]
    expect tester("cy", :wood).send(call) fails e
      and e.message == "The last place is waiting for a gas cook."
  })
}

test "a claim races the giving back of the only place that it could have" {
  play(() => {
    (id, ann, bo) = (posted("Pie", with_gas), tester("ann", :wood), tester("bo", :coil))
    call = claiming(id)
    bo.send(call)
    giving_back = freeing(bo, id)
    (claimed, freed) = race(() => ann.post_call(call), () => bo.post_call(giving_back))

    expect freed.status() == 200
    if claimed.status() == 200 {
      expect stoves_on(id) == [:wood]
    } else {
      expect claimed.contains("waiting for a gas cook") and stoves_on(id) == []
    }
  })
}

test "a claim that races its tester's profile edit has the kitchen that was let in" {
  play(() => {
    (old_stove, new_stove) = each((Stove.gas, Stove.wood), (:wood, :gas))
    (id, ann) = (posted("Pie", Needs { ..with_gas, places: 1 }), tester("ann", old_stove))
    moved = some(Kitchen { stove: new_stove, experience: :expert })
    editing = Server.kitchens.describe(Edit.of(ann.send(Server.kitchens.mine()), moved))
    call = claiming(id)
    (claimed, edited) = race(() => ann.post_call(call), () => ann.post_call(editing))

    expect edited.status() == 200 and ann.send(Server.kitchens.mine()) == moved
    if claimed.status() == 200 {
      expect stoves_on(id) == [:gas]
    } else {
      expect claimed.contains("waiting for a gas cook") and stoves_on(id) == []
    }
  })
}

test "a tester who claims from two tabs at once gets one place" {
  play(() => {
    (id, ann) = (posted("Pie", with_gas), tester("ann", :gas))
    call = claiming(id)
    replies = race(() => ann.post_call(call), () => ann.post_call(call))

    _ = has_first_won(replies, "You already have a place", "You already have a place")
    expect stoves_on(id) == [:gas]
  })
}

test "a tester gives a place back as the editor accepts its report" {
  play(() => {
    (ann, editor) = (tester("ann", :gas), signed_in("admin"))
    id = reported(ann, "Pie")
    ask(ann, id, "Which pan?")
    (acceptance, giving_back) = (accepting(ann, id), freeing(ann, id))
    replies = race(() => editor.post_call(acceptance), () => ann.post_call(giving_back))

    left = if has_first_won(replies, "has been given back", "changed_elsewhere") { 1 } else { 0 }
    expect stoves_on(id).size == left and editor.send(Server.payments.owed()).size == left
  })
}

test "one editor records a tester's total as another records one of its fees" {
  play(() => {
    (ann, editor, (eve, _)) = (tester("ann", :gas), signed_in("admin"), invited("eve", :editor))
    _ = (earned(ann, "Soup", 10), earned(ann, "Tart", 40))
    (total, since) = (first_debt(), checkpoint())
    tart = Seen.of(Debt { ..total.value, fees: total.value.fees[1..] })
    (paying_all, paying_tart) = (Server.payments.settle(total), Server.payments.settle(tart))
    replies = race(() => editor.post_call(paying_all), () => eve.post_call(paying_tart))

    refusal = "the fee for Tart has already been marked as paid"
    paid: Usd = if has_first_won(replies, refusal, refusal) { 50 } else { 40 }
    expect editor.send(Server.payments.paid()).sum(fee => fee.amount) == paid
    expect mails_to("ann", since) == ["We've paid you ${paid} for testing our recipes. Thank you."]
  })
}

test "one editor asks another question as a second releases the place" {
  play(() => {
    (ann, editor, (eve, _)) = (tester("ann", :gas), signed_in("admin"), invited("eve", :editor))
    id = reported(ann, "Pie")
    ask(ann, id, "Which pan?")
    move_clock(168h)
    (question, releasing) = (asking(ann, id, "Which pan?"), freeing(ann, id))
    replies = race(() => editor.post_call(question), () => eve.post_call(releasing))

    left = if has_first_won(replies, "given back or released", "until 15 March") { 1 } else { 0 }
    expect stoves_on(id).size == left
  })
}

test "an answer races the replacing of its question" {
  play(() => {
    (ann, editor) = (tester("ann", :gas), signed_in("admin"))
    id = reported(ann, "Pie")
    ask(ann, id, "Which pan?")
    (sending, replacing) = (answering(place_of(ann, id), "A wok."), asking(ann, id, "Salt?"))
    replies = race(() => ann.post_call(sending), () => editor.post_call(replacing))

    card = editor.send(Server.claims.on_recipe(id))[0]
    if has_first_won(replies, "The new one is: Salt?", "changed_elsewhere") {
      expect card.answered == [Exchange { question: "Which pan?", answer: "A wok." }]
        and card.assignment.question is none
    } else {
      expect card.answered == [] and card.assignment.question == unanswered("Salt?")
    }
  })
}

test "an answer that corrects a failure races the release of its place" {
  play(() => {
    (ann, editor) = (tester("ann", :gas), signed_in("admin"))
    id = reported(ann, "Pie")
    ask(ann, id, "Sure?")
    move_clock(168h)
    worked = Findings { outcome: :worked, minutes: 60, notes: "It was fine." }
    (sending, releasing) = (answering(place_of(ann, id), "No.", worked), freeing(ann, id))
    replies = race(() => ann.post_call(sending), () => editor.post_call(releasing))

    has_answered = has_first_won(replies, "given back or released", "changed_elsewhere")
    failures = rounds_shown(editor, id)[0].failures
    expect (stoves_on(id).size, failures.size) == (if has_answered { (1, 0) } else { (0, 1) })
  })
}

test "of two editors who start a round together, one is told that it has started" {
  play(() => {
    (id, editor, (eve, _)) = (posted("Pie"), signed_in("admin"), invited("eve", :editor))
    tester("ann", :gas).send(claiming(id))
    baking = starting(id, written => { written.method = "Bake it." })
    frying = starting(id, written => { written.method = "Fry it." })
    replies = race(() => editor.post_call(baking), () => eve.post_call(frying))

    method = if has_first_won(replies, superseded, superseded) { "Bake it." } else { "Fry it." }
    expect methods_for(editor, id) == ["2: {method}", "1: {sample("Pie").method}"]
  })
}

test "a claim that races the start of a round ends in round 1 or is refused" {
  play(() => {
    (id, bo, editor) = (posted("Pie"), tester("bo", :induction), signed_in("admin"))
    tester("ann", :gas).send(claiming(id))
    (call, again) = (claiming(id), starting(id, _ => {}))
    (claimed, started) = race(() => bo.post_call(call), () => editor.post_call(again))

    expect started.status() == 200
    expect editor.send(Server.board.recipe_page(id, none)).latest.cooks == []
    if claimed.status() == 200 {
      expect place_of(bo, id).round == 1
    } else {
      expect claimed.contains(superseded) and stoves_on(id) == [:gas]
    }
  })
}

test "the only tester gives their place back as a round starts" {
  play(() => {
    (id, ann, editor) = (posted("Pie"), tester("ann", :gas), signed_in("admin"))
    ann.send(claiming(id))
    (giving_back, again) = (freeing(ann, id), starting(id, _ => {}))
    (freed, started) = race(() => ann.post_call(giving_back), () => editor.post_call(again))

    expect freed.status() == 200 and stoves_on(id) == []
    expect started.status() == 200 or started.contains("Nobody has a place")
    expect methods_for(editor, id).size == (if started.status() == 200 { 2 } else { 1 })
  })
}

test "an acceptance or a payment that races the start of a round goes through" {
  play(() => {
    (ann, editor, (eve, _)) = (tester("ann", :gas), signed_in("admin"), invited("eve", :editor))
    (id, is_paying) = (reported(ann, "Pie"), each(false, true))
    acceptance = accepting(ann, id)
    if is_paying { editor.send(acceptance) }
    call = if is_paying { Server.payments.settle(first_debt()) } else { acceptance }
    again = starting(id, written => { written.brief.fee = 50 })
    (dealt_with, started) = race(() => editor.post_call(call), () => eve.post_call(again))

    expect dealt_with.status() == 200 and started.status() == 200
    assignment = place_of(ann, id)
    expect assignment.fee == 40 and assignment.stage == (if is_paying { :paid } else { :accepted })
  })
}

// ## Moves

test "a move races the release of its place, and a restart changes neither outcome" {
  play(() => {
    ((cy, id), editor, since) = (retested_soup(), signed_in("admin"), checkpoint())
    (call, releasing) = (moving(cy, id), freeing(cy, id))
    replies = race(() => cy.post_call(call), () => editor.post_call(releasing))

    has_moved = has_first_won(replies, "given back or released", "moved to a newer round")
    left: List<Text> = if has_moved { [in_round_2] } else { [] }
    expect terms_of(cy) == left and mails_to("cy", since).size == 1 - left.size
    restart()
    expect terms_of(cy) == left and mails_to("cy", since).size == 1 - left.size
  })
}

test "a move races a claim or another move for the last place that isn't held" {
  play(() => {
    (cy, id) = retested_soup()
    (di, editor) = (tester("di", :wood), signed_in("admin"))
    di.send(claiming(id))
    _ = editor.send(starting(id, written => { written.brief.needs = with_gas }))
    (call, rival) = (moving(cy, id), if each(false, true) { moving(di, id) } else { claiming(id) })
    before = places_of(di)
    replies = race(() => cy.post_call(call), () => di.post_call(rival))

    if has_first_won(replies, "waiting for a gas cook", "waiting for a gas cook") {
      expect place_of(cy, id).round == 3 and places_of(di) == before
    } else {
      expect terms_of(cy) == [unmoved] and place_of(di, id).round == 3
    }
  })
}

test "a move races its own tester's report, claim or second move" {
  play(() => {
    (cy, id) = retested_soup()
    (call, rival) = (moving(cy, id), each("report", "claim", "move"))
    findings = Findings { outcome: :failed, minutes: 60, notes: "It stuck." }
    (sending, claim_afresh) =
      (Server.reports.send(id, 1, Edit.of(none, some(findings))), claiming(id))
    replies = race(
      () => cy.post_call(call),
      () => match rival {
        "report" => cy.post_call(sending)
        "claim" => cy.post_call(claim_afresh)
        else => cy.post_call(call)
      },
    )

    (gone, taken) = ("moved to a newer round", "You already have a place")
    expected: List<Text> = match rival {
      "report" => if has_first_won(replies, "sent this place's report", gone) {
        [in_round_2]
      } else {
        [unmoved]
      }
      "claim" => if has_first_won(replies, taken, taken) {
        [in_round_2]
      } else {
        [unmoved, in_round_2]
      }
      else => {
        _ = has_first_won(replies, gone, gone)
        [in_round_2]
      }
    }

    expect terms_of(cy) == expected
  })
}

test "a move that races a closing, a cut in the fee or a new round is as confirmed or refused" {
  play(() => {
    ((cy, id), editor) = (retested_soup(), signed_in("admin"))
    tester("di", :gas).send(claiming(id))
    saved = editor.send(Server.recipes.manuscript(id, 2))
    var cheaper = copy saved
    cheaper.brief.fee = 12
    cutting = Server.recipes.revise(id, 2, Edit.of(saved, cheaper))
    (call, again) = (moving(cy, id), starting(id, _ => {}))
    closure = closing(id)
    refusal = each("isn't taking testers", "has been changed", "isn't the latest")
    (move, change) = race(
      () => cy.post_call(call),
      () => match refusal {
        "isn't taking testers" => editor.post_call(closure)
        "has been changed" => editor.post_call(cutting)
        else => editor.post_call(again)
      },
    )

    expect change.status() == 200
    if move.status() == 200 {
      expect terms_of(cy) == [in_round_2]
    } else {
      expect move.contains(refusal) and terms_of(cy) == [unmoved]
    }
  })
}

// Moving a place to the latest round. src/move_pages.tests has the button and its confirmation.
import calls { ExportCall }
import server/scenarios { TestClient, checkpoint }
import ../share/places { Needs }
import ./claims
import ./desk
import ./helpers/accounts { make_editor, set_kitchen, signed_in, tester }
import ./helpers/samples { first_method, june }
import ./helpers/shown {
  first_debt, mails_to, methods_for, moves_for, place_of, rounds_shown, terms_of,
}
import ./helpers/steps {
  accept, ask, claiming, close, conclude, moving, pay_first_debt, reopen, report_on, rewrite,
  starting,
}
import ./helpers/stories { in_round_2, retested_soup, unmoved }
import ./main { play, restart, set_clock }

with scenarios

// Makes a call that has to be refused and to change nothing, and returns the reason.
fn why_not(client: TestClient, id: Str, call: ExportCall<()>) -> Text {
  editor = signed_in("admin")
  before = editor.send(Server.claims.on_recipe(id))
  client.send(call) catch refused {
    expect editor.send(Server.claims.on_recipe(id)) == before
    return refused.message
  }

  panic("the move was taken")
}

fn desk_row() -> desk.Overview { signed_in("admin").send(Server.desk.overviews())[0] }

test "a move gives a higher fee, a later date and the new method, and mails nobody" {
  play(() => {
    ((cy, id), since) = (retested_soup(), checkpoint())
    expect desk_row().fees == 10
    cy.send(moving(cy, id))
    if each(false, true) { restart() }

    expect terms_of(cy) == [in_round_2]
    expect methods_for(cy, id) == ["2: Bake it."] and moves_for(cy, id) == []
    expect rounds_shown(signed_in("admin"), id).map(page => page.posting.cooks.size) == [1, 0]
    expect desk_row().fees == 15
    expect mails_to("cy", since) == [] and mails_to("admin", since) == []
  })
}

test "a move keeps a fee and a date that are better than the new round's" {
  play(() => {
    ((cy, id), di) = (retested_soup(8, 15), tester("di", :gas))
    cy.send(moving(cy, id))
    di.send(claiming(id))
    expect terms_of(cy) == ["round 2, coil, 10.00, 2027-06-20"]
    expect terms_of(di) == ["round 2, gas, 8.00, 2027-06-15"]

    set_clock("06-16T12:00:00")
    expect place_of(di, id).is_overdue and not place_of(cy, id).is_overdue
    conclude(cy, id, :worked)
    expect first_debt().value.fees.map(fee => "{fee.round} {fee.amount}") == ["2 10.00"]
  })
}

test "a move keeps a date that an edit had put off, and a later edit can't bring it forward" {
  play(() => {
    ((cy, id), editor) = (retested_soup(8, 15), signed_in("admin"))
    cy.send(moving(cy, id))
    rewrite(editor, id, brief => { brief.due = june(25) })
    _ = editor.send(starting(id, written => { written.brief.due = june(12) }))
    cy.send(moving(cy, id))
    rewrite(editor, id, brief => { (brief.fee, brief.due) = (5, june(8)) })
    expect terms_of(cy) == ["round 3, coil, 10.00, 2027-06-25"]
  })
}

test "a tester who is overdue may move, until the latest round is past due" {
  play(() => {
    (cy, id) = retested_soup(15, 22)
    (call, is_late) = (moving(cy, id), each(false, true))
    set_clock(if is_late { "06-23T12:00:00" } else { "06-23T11:59:00" })
    expect place_of(cy, id).is_overdue and moves_for(cy, id).is_empty() == is_late
    if is_late {
      expect why_not(cy, id, call) == "Round 2's due date has passed."
    } else {
      cy.send(call)
      expect not place_of(cy, id).is_overdue
    }
  })
}

test "a place doesn't move once its report is sent, whatever becomes of that" {
  play(() => {
    (cy, id) = retested_soup()
    call = moving(cy, id)
    report_on(cy, id)
    for step in ["wait", "ask", "accept", "pay"] {
      if step == "ask" { ask(cy, id, "Which pot?") }

      if step == "accept" { accept(cy, id) }
      if step == "pay" { pay_first_debt() }
      expect moves_for(cy, id) == []
      expect why_not(cy, id, call) == "You've sent this place's report, so it can't move."
    }
  })
}

test "only the tester moves their place, and not once they're an editor" {
  play(() => {
    ((cy, id), editor) = (retested_soup(), signed_in("admin"))
    call = moving(cy, id)
    for other in [copy editor, tester("di", :coil)] {
      expect moves_for(other, id) == []
      expect why_not(other, id, call) == "Only its own tester can move a place."
    }

    make_editor("cy")
    expect moves_for(cy, id) == [] and why_not(cy, id, call) == "Editors can't take testing places."
  })
}

test "a move is refused while the round is closed, or once another has followed it" {
  play(() => {
    ((cy, id), editor) = (retested_soup(), signed_in("admin"))
    call = moving(cy, id)
    close(id)
    expect moves_for(cy, id) == []
    expect why_not(cy, id, call) == "Round 2 isn't taking testers any more."
    expect terms_of(cy) == [unmoved] and methods_for(cy, id) == ["2: -", "1: {first_method}"]

    reopen(id)
    tester("di", :gas).send(claiming(id))  // A round only follows one that has a claim.
    _ = editor.send(starting(id, _ => {}))
    expect why_not(cy, id, call) == "Round 2 isn't the latest round any more."
    cy.send(moving(cy, id))
    expect terms_of(cy) == ["round 3, coil, 15.00, 2027-06-30"]
  })
}

test "a move is refused if an edit changes what was confirmed, and not for any other" {
  play(() => {
    (cy, id) = retested_soup()
    (call, part) = (moving(cy, id), each("fee", "due", "ingredients", "minutes", "summary"))
    rewrite(signed_in("admin"), id, brief => {
      if part == "fee" { brief.fee = 12 }
      if part == "due" { brief.due = june(25) }
      if part == "ingredients" { brief.ingredients = "Lobster" }
      if part == "minutes" { brief.minutes = 600 }
      if part == "summary" { brief.summary = "Watch the salt." }
    })

    if part == "summary" {
      cy.send(call)
    } else {
      expect why_not(cy, id, call).starts_with("Round 2 has been changed")
      cy.send(moving(cy, id))
    }

    expect place_of(cy, id).round == 2
  })
}

test "a move can't choose its own fee or date, go back, or be made twice" {
  play(() => {
    (cy, id) = retested_soup()
    offer = moves_for(cy, id)[0]
    for forged in [Move { ..offer, fee: 99 }, Move { ..offer, due: june(29) }] {
      expect why_not(cy, id, Server.moves.move_place(Seen.of(forged))).contains("has been changed")
    }

    call = moving(cy, id)
    cy.send(call)
    expect why_not(cy, id, call).ends_with("or has moved to a newer round.")
    back = Server.moves.move_place(Seen.of(Move { ..offer, from: 2, to: each(1, 2) }))
    expect why_not(cy, id, back) == "A place can only move to a newer round."
  })
}

test "a move takes no place that's held for another kitchen, whatever the profile now says" {
  play(() => {
    (cy, id) = retested_soup(needs: Needs { places: 2, stoves: [:gas], wants_beginner: false })
    (call, no_place) =
      (moving(cy, id), "Round 2 has no place for you as an electric coil cook (confident).")
    set_kitchen(cy, :gas, :expert)
    tester("di", :wood).send(claiming(id))
    expect moves_for(cy, id) == []
    expect why_not(cy, id, call) == "{no_place} The last place is waiting for a gas cook."

    tester("ed", :gas).send(claiming(id))
    expect moves_for(cy, id) == [] and why_not(cy, id, call) == "{no_place} Every place is taken."
  })
}

test "a move takes the place that's held for the kitchen that it was claimed with" {
  play(() => {
    (cy, id) = retested_soup(needs: Needs { places: 1, stoves: [:coil], wants_beginner: false })
    set_kitchen(cy, :wood, :expert)
    cy.send(moving(cy, id))
    expect terms_of(cy) == [in_round_2]
  })
}

test "a tester with two earlier places moves one, and never has two in a round" {
  play(() => {
    (cy, id) = retested_soup()
    call = moving(cy, id)
    cy.send(claiming(id))
    expect moves_for(cy, id) == []
      and why_not(cy, id, call) == "You already have a place in round 2."

    _ = signed_in("admin").send(starting(id, written => { written.brief.fee = 12 }))
    offered = moves_for(cy, id)
    expect offered.map(it => "{it.from} to {it.to} at {it.fee}")
      == ["2 to 3 at 15.00", "1 to 3 at 12.00"]
    cy.send(Server.moves.move_place(Seen.of(offered[0])))
    expect terms_of(cy) == [unmoved, "round 3, coil, 15.00, 2027-06-30"] and moves_for(cy, id) == []
  })
}

test "a move is saved whole and once, through crashes and lost replies" {
  set_time_limit(5m)
  play(() => {
    (cy, id) = retested_soup()
    (call, same_request) = (moving(cy, id), cy.with_header("idempotency-key", "first-move"))
    reply = simulate(() => same_request.post_call(call))
    restart()
    expect terms_of(cy) == [in_round_2] or (terms_of(cy) == [unmoved] and reply.end != :status(200))
    same_request.send(call)
    expect terms_of(cy) == [in_round_2]
  })
}

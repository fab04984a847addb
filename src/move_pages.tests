// The button that moves a place, and its confirmation.
import test_tabs { BrowserTab, css }
import server/scenarios { TestClient, becomes_true, wait }
import ../share/places { Needs }
import ./helpers/accounts { make_editor, set_kitchen, signed_in, tester }
import ./helpers/samples { any_three }
import ./helpers/shown { drawn_places, moves_for, results, terms_of }
import ./helpers/steps {
  accept, ask, claiming, close, conclude, give_back, release, reopen, report_on, rewrite, starting,
}
import ./helpers/stories { retested_soup, unmoved }
import ./main { play }

with scenarios, test_tabs

const button = "Move my place to round 2"

fn sheet(tab: BrowserTab) -> Text {
  tab.texts(css("h1, .facts span, .fee, .explanation, .method li")).join(" | ")
}

// How often round 1's method has reached this browser.
fn old_methods_sent(tab: BrowserTab) -> Int {
  tab.received_text().split_text("Toast the rice.").list().size - 1
}

fn buttons(tab: BrowserTab) -> List<Text> { tab.texts(css(".newer-round button")) }

test "a tester moves from either round's page, and then has just the new round" {
  play(() => {
    (cy, id) = retested_soup()
    tab = cy.open_tab("/recipes/{id}{each("", "?round=1", "?round=2")}")
    tab.click(button)
    expect tab.texts(css("dialog :is(h2, p)")) == [
      "Move your place to round 2?",
      "Your fee will be $15, and your report will be due by Jun 30, 2027.",
      "You'll lose round 1's method, and you can't move back. If you've already cooked it, stay and send your report.",
    ]
    tab.click("Stay in round 1")
    expect terms_of(cy) == [unmoved]

    tab.click(button)
    sent_before = old_methods_sent(tab)
    tab.click("Move my place")
    expect tab.is_visible("Your place is now in round 2.")
    expect sheet(tab)
      == "Soup (round 2) | 1 hr 15 min | Report by Jun 30, 2027 | $15 | 2 places are open to anyone. | Bake it."
    expect tab.count(css(".newer-round")) == 0 and not tab.is_visible("Round 1")
    tab.visit("/my-tests")
    expect tab.texts(css("li :is(h3, small)")) == ["Soup (round 2)", "$15 · Report by Jun 30, 2027"]

    tab.visit("/recipes/{id}?round=1")
    expect old_methods_sent(tab) == sent_before
    theirs = signed_in("admin").open_tab("/recipes/{id}")
    expect theirs.has_text(css("#round-1"), "Nobody has a place in this round.")
  })
}

test "the confirmation gives her own fee and date when they're better, and it moves her once" {
  play(() => {
    (cy, id) = retested_soup(8, 15)
    tab = cy.open_tab("/recipes/{id}")
    tab.type("What happened?", "Round 1 stuck.")
    tab.click(button)
    expect tab.is_visible("Your fee will be $10, and your report will be due by Jun 20, 2027.")
    tab.set_network(each(:ok, :lost_reply(1), :repeat(5s)))
    tab.click("Move my place")
    wait(45s)
    expect sheet(tab)
      == "Soup (round 2) | 1 hr 15 min | Report by Jun 20, 2027 | $10 | 2 places are open to anyone. | Bake it."
    expect tab.value("What happened?") == "" and not tab.screen().contains("given back")
  })
}

test "a moved place is drawn and counted with the kitchen that it was claimed with" {
  play(() => {
    (cy, id) = retested_soup()
    set_kitchen(cy, :wood, :confident)
    tab = cy.open_tab("/recipes/{id}")
    for label in [button, "Move my place"] { tab.click(label) }
    expect drawn_places(tab)[0] == "Taken by an electric coil cook"
    conclude(cy, id, :worked)
    expect results(id)
      == ["Round | Coil | Beginners", "Round 2 | 1 × Worked as written | –", "Round 1 | – | –"]
  })
}

test "there's no button once she has reported, or while the round is closed" {
  play(() => {
    (cy, id) = retested_soup()
    tab = cy.open_tab("/recipes/{id}?round={each(1, 2)}")
    for step in ["close", "reopen", "report", "ask", "accept"] {
      if step == "close" { close(id) }

      if step == "reopen" { reopen(id) }

      if step == "report" { report_on(cy, id) }
      if step == "ask" { ask(cy, id, "Which pot?") }

      if step == "accept" { accept(cy, id) }
      tab.reload()
      expect buttons(tab).size == (if step == "reopen" { 1 } else { 0 })
    }
  })
}

test "a confirmation that round 3 overtakes is refused, and she can then move straight there" {
  play(() => {
    (cy, id) = retested_soup()
    tab = cy.open_tab("/recipes/{id}")
    tab.click(button)
    tester("di", :gas).send(claiming(id))
    _ = signed_in("admin").send(starting(id, _ => {}))
    wait(each(0s, 20s))
    tab.click("Move my place")
    expect tab.has_text(css("#notices"), "Round 2 isn't the latest round any more.")
    expect terms_of(cy) == [unmoved]

    expect becomes_true(15s, () => buttons(tab) == ["Move my place to round 3"])
    for label in ["Move my place to round 3", "Move my place"] { tab.click(label) }
    expect terms_of(cy) == ["round 3, coil, 15.00, 2027-06-30"]
  })
}

test "she's told why a confirmation is refused, even if its button has changed or gone" {
  play(() => {
    ((cy, id), editor) = (retested_soup(), signed_in("admin"))
    tab = cy.open_tab("/recipes/{id}")
    tab.click(button)
    reason =
      each("has been changed", "isn't taking testers", "given back or released", "Editors can't")
    match reason {
      "has been changed" => rewrite(editor, id, brief => { brief.fee = 12 })
      "isn't taking testers" => close(id)
      "given back or released" => release(cy, id)
      else => make_editor("cy")
    }

    wait(20s)
    expect tab.has_text(css("dialog"), "Your fee will be $15")
    tab.click("Move my place")
    expect tab.has_text(css("#notices"), reason) and terms_of(cy).all(it => it == unmoved)
  })
}

test "each earlier place's button moves that place" {
  play(() => {
    (cy, id) = retested_soup()
    cy.send(claiming(id))
    _ = signed_in("admin").send(starting(id, written => { written.brief.fee = 12 }))
    tab = cy.open_tab("/recipes/{id}?round=3")
    expect buttons(tab).size == 2
    tab.click(css(".newer-round + .newer-round button"))
    expect tab.has_text(css("dialog"), "Your fee will be $12") and tab.is_visible("Stay in round 1")
    tab.click("Move my place")
    expect terms_of(cy) == ["round 2, coil, 15.00, 2027-06-30", "round 3, coil, 12.00, 2027-06-30"]
    expect buttons(tab) == []
  })
}

test "after a move, her page stays on that round when another starts" {
  play(() => {
    (cy, id) = retested_soup()
    tab = cy.open_tab("/my-tests")
    for label in ["Soup (round 1)", button, "Move my place"] { tab.click(label) }
    tab.type("What happened?", "Half way")
    _ = signed_in("admin").send(starting(id, written => { written.brief.ingredients = "Barley" }))
    wait(20s)
    if each(false, true) { tab.reload() }
    expect tab.texts(css("h1, .ingredients li, .method li"))
      == ["Soup (round 2)", "Rice", "Stock", "Bake it."]
    expect tab.value("What happened?") == "Half way"
    expect tab.has_text(css(".newer-round"), "Round 3 is a newer round of this recipe.")
  })
}

// ## Claiming in place of moving

test "claiming asks first where she could move, and she can then decline, or have both places" {
  play(() => {
    (cy, id) = retested_soup(8, 15)
    tab = cy.open_tab("/recipes/{id}?round=2")
    tab.click("Claim a place")
    expect terms_of(cy) == [unmoved]
    expect tab.texts(css("dialog :is(h2, p)")) == [
      "Claim a second place?",
      "This is a second place, which pays $8 and is due by Jun 15, 2027. You'll still have round 1 to cook, and you then can't move it here.",
    ]
    tab.click("Don't claim it")
    expect terms_of(cy) == [unmoved]

    if each(true, false) {
      for label in [button, "Move my place"] { tab.click(label) }
      expect terms_of(cy) == ["round 2, coil, 10.00, 2027-06-20"]
    } else {
      for label in ["Claim a place", "Claim it"] { tab.click(label) }
      expect terms_of(cy) == [unmoved, "round 2, coil, 8.00, 2027-06-15"] and buttons(tab) == []
    }
  })
}

type Situation = cooking | two_places | reported | questioned | old_stove_barred | no_place

// Returns Cy and the soup's id. Whatever her situation, she could claim its latest round.
fn able_to_claim(situation: Situation) -> (TestClient, Text) {
  only_gas = Needs { places: 1, stoves: [:gas], wants_beginner: false }
  (cy, id) = retested_soup(8, 15, if situation is :old_stove_barred { only_gas } else { any_three })
  match situation {
    :cooking => {}
    :two_places => {
      cy.send(claiming(id))
      _ = signed_in("admin").send(starting(id, _ => {}))
    }
    :reported | :questioned => report_on(cy, id)
    :old_stove_barred => set_kitchen(cy, :gas, :confident)
    :no_place => give_back(cy, id)
  }

  if situation is :questioned { ask(cy, id, "Which pan?") }
  (cy, id)
}

test "wherever a move is offered, it's bolder than a claim, and no one press takes it away" {
  set_time_limit(5m)
  play(() => {
    (cy, id) = able_to_claim(Situation.all[each(0..Situation.all.size)])
    (offered, places) = (moves_for(cy, id), terms_of(cy))
    tab = cy.open_tab("/recipes/{id}?round={each(1, 2, 3)}")
    expect tab.count(css(".newer-round button:not(.primary)")) == 0
    for notice in tab.texts(css(".newer-round")) {
      has_button = notice.contains("Move my place")
      expect notice.contains("You can stay") == has_button
      expect not (has_button and notice.contains("should still cook"))
    }

    labels = tab.texts(css("main button:not(.newer-round *)"))
    if labels.is_empty() { return }  // Her report is with the editor.
    label = labels[each(0..labels.size)]
    if label == "Claim a place" {
      expect tab.is_visible(css(".primary", text: label)) == offered.is_empty()
    }

    tab.click(label)
    expect moves_for(cy, id) == offered
    is_claimed = label == "Claim a place" and offered.is_empty()
    expect terms_of(cy).size == places.size + (if is_claimed { 1 } else { 0 })
  })
}

test "a second place is only claimed on the terms that she was asked about" {
  play(() => {
    ((cy, id), editor) = (retested_soup(8, 15), signed_in("admin"))
    tester("di", :gas).send(claiming(id))
    tab = cy.open_tab("/recipes/{id}?round=2")
    tab.click("Claim a place")
    if each(true, false) {
      rewrite(editor, id, brief => { brief.fee = 5 })
    } else {
      _ = editor.send(starting(id, _ => {}))
    }

    wait(each(0s, 20s))
    tab.click("Claim it")
    expect terms_of(cy) == [unmoved] and tab.texts(css("#notices")).join("") != ""
  })
}

test "a tester who could move either of two places is told that she'll have both to cook" {
  play(() => {
    (cy, id) = able_to_claim(:two_places)
    tab = cy.open_tab("/recipes/{id}?round=3")
    tab.click("Claim a place")
    expect tab.has_text(css("dialog"), "You'll still have round 1 and round 2 to cook")
  })
}

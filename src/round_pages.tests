// What a recipe's page shows once it has several rounds.
import test_tabs { BrowserTab, css }
import server/scenarios { TestClient, becomes_true, wait }
import ./desk
import ./helpers/accounts { make_editor, signed_in, tester }
import ./helpers/samples { sample, superseded }
import ./helpers/shown { methods_for, place_of, places_of, rounds_shown }
import ./helpers/steps {
  answer_on, answer_question, ask, claiming, posted, report_on, rewrite, starting, test_again,
}
import ./helpers/stories { claimed_soup, failed_risotto, rewrite_risotto }
import ./main { play }
import ./recipes

with scenarios, test_tabs

const still_cook = "There's a newer round of this recipe, but you should still cook the text that you claimed, which is below."

const report_is_below = "There's a newer round of this recipe. Your report is on the text that you claimed, which is below."

const stay_or_move = "Round 2 is a newer round of this recipe. You can stay in round 1 and cook the text that you claimed, or move your place."

fn sheet(tab: BrowserTab) -> Text {
  tab.texts(css("h1, .facts span, .fee, .ingredients li, .method li")).join(" | ")
}

// The words of each notice of a newer round, and then its button if it has one.
fn notices(tab: BrowserTab) -> List<Text> { tab.texts(css(".newer-round > *")) }

test "an editor's page has every round, newest first, with its own text and reports" {
  play(() => {
    (ann, _, id) = failed_risotto()
    rewrite_risotto(id)
    tab = signed_in("admin").open_tab("/recipes/{id}")
    expect tab.texts(css(".round-heading h2")) == ["Round 2", "Round 1"]
    expect tab.texts(css("#round-2 :is(.facts span, .fee, .method li, .review)"))
      == ["1 hr 15 min", "Report by Mar 15, 2027", "$50", "Bake it."]
    expect tab.texts(css("#round-1 .method li")) == ["Toast the rice.", "Add the stock."]
    expect tab.texts(css("#round-1 .findings > :not(small)")) == [
      "Worked as written", "Took 1 hr, as the recipe says",
      "Didn't work", "Took 1 hr 15 min (15 min over)",
    ]
    expect not tab.is_visible("Delete")
    expect not tab.has_text(css("#round-1"), "waiting for")

    ann.send(claiming(id))
    tab.reload()
    expect tab.texts(css(".review :is(.book, h3)"))
      == ["Round 2", "ann", "Round 1", "ann", "Round 1", "bo"]
  })
}

test "a tester's page stays on the text that they claimed, and they report on that" {
  play(() => {
    (id, cy) = (posted("Soup"), tester("cy", :gas))
    cy.send(claiming(id))
    tab = cy.open_tab("/recipes/{id}")
    tab.type("What happened?", "It stuck.")
    _ = signed_in("admin").send(starting(id, written => {
      (written.method, written.brief.ingredients) = ("Bake it.", "Barley")
      (written.brief.title, written.brief.minutes, written.brief.fee) = ("Stew", 20, 15)
    }))

    expect becomes_true(15s, () => tab.is_visible(stay_or_move))
    expect sheet(tab)
      == "Stew (round 1) | 1 hr 15 min | Report by Mar 15, 2027 | $40 | Rice | Stock | Toast the rice. | Add the stock."
    expect tab.value("What happened?") == "It stuck."

    tab.click("Round 2")
    expect sheet(tab) == "Stew (round 2) | 20 min | Report by Mar 15, 2027 | $15 | Barley"
    expect tab.is_visible(stay_or_move)
    expect not tab.received_text().contains("Bake it.")
    for label in ["Claim a place", "Claim it"] { tab.click(label) }
    expect tab.has_text(css(".newer-round"), "For your place in round 1, you should still cook")
    expect tab.texts(css(".method li")) == ["Bake it."] and tab.value("What happened?") == ""

    tab.click("Round 1")
    expect tab.value("What happened?") == "It stuck."
    tab.click("Didn't work")
    tab.type("Minutes it took you", "60")
    tab.click("Send my report")
    expect tab.is_visible("Took 1 hr (15 min under)") and not tab.is_visible(still_cook)
    expect places_of(cy).map(assignment => assignment.stage) == [:in_review, :cooking]
  })
}

// The round that a tester's page shows at this address, and whether they have a place in it.
fn shown_at(client: TestClient, id: Str, asked: Int?) -> (Int, Bool) {
  [page] = rounds_shown(client, id, asked) else panic("a tester is shown one round")
  (page.posting.listing.round, page.own is not none)
}

test "whatever its address, a new round never takes over a page that shows a tester's place" {
  play(() => {
    (id, ann, cy) = (posted("Soup"), tester("ann", :gas), tester("cy", :induction))
    var addresses: List<Int?> = [none]
    for round in 1..=3 {
      addresses.push(round)
      ann.send(claiming(id))
      if each(false, true) { cy.send(claiming(id)) }
      before = addresses.map(asked => shown_at(cy, id, asked))
      test_again(id)
      for i, asked in addresses {
        expect shown_at(cy, id, asked) == (if before[i].1 { before[i] } else { (round + 1, false) })
      }
    }
  })
}

test "each address shows a tester one round, with one notice of the newer" {
  play(() => {
    (cy, id) = claimed_soup()
    report_on(cy, id)
    test_again(id)
    cy.send(claiming(id))
    test_again(id)

    offer: List<Text> = [
      "Round 3 is a newer round of this recipe. You can stay in round 2 and cook the text that you claimed, or move your place.",
      "Move my place to round 3",
    ]
    tab = cy.open_tab("/")
    for (query, round) in [
      ("", 2), ("?round=0", 2), ("?round=2", 2), ("?round=3", 3), ("?round=9", 3),
    ] {
      tab.visit("/recipes/{id}{query}")
      expect tab.texts(css("h1")) == ["Soup (round {round})"] and notices(tab) == offer
    }

    tab.visit("/recipes/{id}?round=1")
    expect tab.texts(css("h1")) == ["Soup (round 1)"] and notices(tab) == [report_is_below]
  })
}

test "the board leads to the latest round, and a tester's own list to the one that they claimed" {
  play(() => {
    (id, cy) = (posted("Soup"), tester("cy", :gas))
    cy.send(claiming(id))
    test_again(id)
    tab = cy.open_tab("/")
    tab.click("Soup (round 2)")
    for label in ["Claim a place", "Claim it"] { tab.click(label) }
    tab.visit("/my-tests")
    tab.click("Soup (round 1)")
    expect tab.is_visible(still_cook)

    tab.click("Give my place back")
    expect tab.has_text(css("dialog"), "you can't claim it again")
    tab.click("Give it back")
    expect tab.texts(css("h1, .method li")) == ["Soup (round 2)", "Bake it."]
    expect not tab.is_visible("Round 1") and place_of(cy, id).round == 2
  })
}

test "a claim on the round that a tester was reading never lands in the next" {
  play(() => {
    (id, bo, has_heard) = (posted("Soup"), tester("bo", :induction), each(false, true))
    tester("ann", :gas).send(claiming(id))
    (tab, again) = (bo.open_tab("/recipes/{id}"), starting(id, _ => {}))
    if not has_heard {
      tab.set_network(:late_request(2s))
      tab.click("Claim a place")
    }

    _ = signed_in("admin").send(again)
    wait(20s)
    if has_heard { tab.click("Claim a place") }
    expect places_of(bo).is_empty()
    expect tab.has_text(css("#notices"), if has_heard { "changed" } else { superseded })

    // The page stops one press once it has heard of the change, whatever the server has refused.
    tab.set_network(:ok)
    if not has_heard { tab.click("Claim a place") }
    expect places_of(bo).is_empty()
    tab.click("Claim a place")
    expect place_of(bo, id).round == 2
  })
}

test "a tester who becomes an editor can still report on an earlier round" {
  play(() => {
    (id, cy) = (posted("Soup"), tester("cy", :gas))
    cy.send(claiming(id))
    test_again(id)
    make_editor("cy")
    tab = cy.open_tab("/recipes/{id}")
    expect tab.has_text(css("#round-1"), still_cook)
    tab.click("Didn't work")
    tab.type("Minutes it took you", "60")
    tab.type("What happened?", "It stuck.")
    tab.click("Send my report")
    expect place_of(cy, id, 1).stage is :in_review
  })
}

test "a tester who becomes an editor answers on an editor's page, where both her cards show it" {
  play(() => {
    (cy, id) = claimed_soup()
    report_on(cy, id, "It curdled.")
    ask(cy, id, "Did you use salt?")
    answer_question(cy, id, "Yes.")
    ask(cy, id, "Which pan?")
    test_again(id)
    make_editor("cy")

    tab = cy.open_tab("/recipes/{id}")
    expect tab.texts(css(".round-heading h2")) == ["Round 2", "Round 1"]
    expect notices(tab) == [still_cook]
    expect tab.has_text(css(".review"), "Another editor deals with your own report.")
    answer_on(tab, "A wok.")
    for card in [".review", "#report-1"] {
      expect tab.texts(css("{card} :is(.stage, .exchange p)")) == [
        "With the editor", "The editor asked: Did you use salt?", "Answer: Yes.",
        "The editor asked: Which pan?", "Answer: A wok.",
      ]
    }

    expect notices(tab) == [report_is_below]
  })
}

// ## The forms

const method_box = "Method, one step to a line"

test "an editor who can't change a claimed text starts a round from it, and edits that" {
  play(() => {
    (id, editor) = (posted("Soup"), signed_in("admin"))
    tab = editor.open_tab("/recipes/{id}")
    expect not tab.is_visible("Start a new round")
    tester("ann", :gas).send(claiming(id))
    tab.visit("/recipes/{id}/edit")
    tab.type(method_box, "Bake it.")
    tab.click("Save changes")
    expect tab.has_text(css("form"), "Start a new round to change them.")

    tab.click("start a new round")
    expect [tab.value("Title"), tab.value(method_box), tab.value("Reports due")]
      == ["Soup", sample("Soup").method, "2027-03-15"]
    expect tab.count(css(".place.taken")) == 0 and tab.is_checked("Induction")
    tab.type("Places", "1")
    tab.click("Start round 2")
    expect tab.texts(css(".field-error")) == ["Those stove types need at least 2 places."]
    tab.type("Places", "2")
    tab.type(method_box, "Fry it.")
    tab.click("Start round 2")
    expect tab.texts(css("#round-2 .method li")) == ["Fry it."]
    expect not tab.is_visible("Start a new round")

    tab.click("Edit")
    expect tab.value(method_box) == "Fry it." and not tab.is_visible("start a new round")
    tab.type(method_box, "Steam it.")
    tab.click("Save changes")
    expect methods_for(editor, id) == ["2: Steam it.", "1: {sample("Soup").method}"]
  })
}

test "a round can be started with nothing changed, once, whatever the network does" {
  play(() => {
    (id, editor) = (posted("Soup"), signed_in("admin"))
    tester("ann", :gas).send(claiming(id))
    tab = editor.open_tab("/recipes/{id}")
    tab.click("Start a new round")
    tab.set_network(each(:ok, :lost_reply(1), :repeat(5s)))
    tab.click("Start round 2")
    wait(45s)
    expect tab.texts(css(".round-heading h2")) == ["Round 2", "Round 1"]
    expect editor.send(Server.recipes.manuscript(id, 2)) == sample("Soup")
  })
}

test "a form from round 1 is refused once round 2 has started, even if its page has heard" {
  play(() => {
    (id, editor) = (posted("Soup"), signed_in("admin"))
    tester("ann", :gas).send(claiming(id))
    (link, button) = each(("Edit", "Save changes"), ("Start a new round", "Start round 2"))
    tab = editor.open_tab("/recipes/{id}")
    tab.click(link)
    tab.type("Fee in dollars", "99")
    _ = editor.send(starting(id, _ => {}))
    tester("bo", :gas).send(claiming(id))
    wait(each(0s, 20s))
    tab.click(button)
    expect tab.has_text(css("form"), superseded) and tab.value("Fee in dollars") == "99"
    expect editor.send(Server.desk.overviews())[0].round == 2
    for round in [1, 2] {
      expect editor.send(Server.recipes.manuscript(id, round)) == sample("Soup")
    }

    wait(20s)
    tab.click("Go to the recipe")
    tab.click(link)
    expect tab.value("Fee in dollars") == "40.00"
  })
}

test "starting a round doesn't undo another editor's new title" {
  play(() => {
    (id, editor) = (posted("Soup"), signed_in("admin"))
    tester("ann", :gas).send(claiming(id))
    stale = starting(id, _ => {})
    rewrite(editor, id, brief => { brief.title = "Broth" })
    expect editor.send(stale) fails e and e.code == "changed_elsewhere"
  })
}

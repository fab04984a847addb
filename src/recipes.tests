import test_tabs { BrowserTab, css }
import server/scenarios { wait }
import ./board
import ./helpers/accounts { invited, joined, set_kitchen, signed_in, tester }
import ./helpers/samples { march, sample, usual_needs }
import ./helpers/shown { seen_as }
import ./helpers/steps { claiming, close, give_back, posted, rewrite }
import ./main { play, set_clock }
import ./people

test "a recipe needs a place for each stove type, but none extra for the beginner" with scenarios {
  play(() => {
    _ = posted("Risotto", Needs { ..usual_needs, places: 2 })
    expect posted("Risotto", Needs { ..usual_needs, places: 1 }) fails e
      and e.message == "Those stove types need at least 2 places."
  })
}

test "a date that has passed can't be chosen or posted, but doesn't stop other edits"
    with scenarios {
  play(() => {
    editor = signed_in("admin")
    var written = sample("Risotto")
    written.brief.due = march(1)
    id = editor.send(Server.recipes.add(written, true))
    wait(48h)
    expect editor.send(Server.recipes.add(written, false)) fails e
      and e.message == "That date has already passed."
    expect editor.send(Server.recipes.post(seen_as(editor, id, :draft))) fails e
      and e.message.starts_with("Its due date has passed.")

    rewrite(editor, id, brief => { brief.title = "Pea risotto" })
    rewrite(editor, id, brief => { brief.due = march(9) })
    expect rewrite(editor, id, brief => { brief.due = march(1) }) fails e
      and e.message == "That date has already passed."
    editor.send(Server.recipes.post(seen_as(editor, id, :draft)))
  })
}

test "a draft isn't posted with a fee that the editor hasn't seen, or by closing it"
    with scenarios {
  play(() => {
    editor = signed_in("admin")
    id = editor.send(Server.recipes.add(sample("Risotto"), true))
    stale = seen_as(editor, id, :draft)
    expect editor.send(Server.recipes.close(stale)) fails e and e.message.starts_with("A draft")
    rewrite(editor, id, brief => { brief.fee = 400 })
    expect editor.send(Server.recipes.post(stale)) fails e and e.code == "changed_elsewhere"
  })
}

test "a tester can't write, post, close or delete a recipe" with scenarios {
  play(() => {
    (ann, id, written) = (joined("ann"), posted("Risotto"), sample("Risotto"))
    seen = seen_as(signed_in("admin"), id, :open)
    expect ann.send(Server.recipes.add(written, false)) fails e and e.kind is :forbidden
    expect ann.send(Server.recipes.manuscript(id, 1)) fails e and e.kind is :forbidden
    expect ann.send(Server.recipes.revise(id, 1, Edit.of(written, written))) fails e
      and e.kind is :forbidden
    for call in [
      Server.recipes.post(seen),
      Server.recipes.close(seen),
      Server.recipes.delete(seen),
    ] {
      expect ann.send(call) fails e and e.kind is :forbidden
    }
  })
}

test "one editor's save doesn't undo another's" with scenarios {
  play(() => {
    (id, editor) = (posted("Risotto"), signed_in("admin"))
    rewrite(invited("eve", :editor).0, id, brief => { brief.fee = 55 })
    stale = Edit.of(sample("Risotto"), sample("Pea risotto"))
    expect editor.send(Server.recipes.revise(id, 1, stale)) fails e
      and e.code == "changed_elsewhere"
  })
}

test "while anyone has a place, an edit of the ingredients, method or time is refused whole"
    with scenarios {
  play(() => {
    (editor, ann, id) = (signed_in("admin"), tester("ann", :gas), posted("Risotto"))
    ann.send(claiming(id))
    var cheaper = sample("Risotto")
    cheaper.brief.fee = 25
    rewritten = each(
      Manuscript { ..cheaper, method: "Bake it." },
      Manuscript { ..cheaper, brief: Brief { ..cheaper.brief, ingredients: "Barley" } },
      Manuscript { ..cheaper, brief: Brief { ..cheaper.brief, minutes: 60 } },
    )
    expect editor.send(Server.recipes.revise(id, 1, Edit.of(sample("Risotto"), rewritten))) fails e
      and e.message.ends_with("Start a new round to change them.")
    expect editor.send(Server.recipes.manuscript(id, 1)) == sample("Risotto")

    _ = editor.send(Server.recipes.revise(id, 1, Edit.of(sample("Risotto"), cheaper)))
    expect editor.send(Server.recipes.manuscript(id, 1)) == cheaper
    give_back(ann, id)
    _ = editor.send(Server.recipes.revise(id, 1, Edit.of(cheaper, rewritten)))
    expect editor.send(Server.recipes.manuscript(id, 1)) == rewritten
  })
}

// ## Through the page

fn fill_in(tab: BrowserTab) {
  tab.type("Title", "Caramel")
  tab.type("Book", "Sweets")
  tab.type("Minutes to make", "20")
  tab.type("Ingredients, one to a line", "Sugar\nCream")
  tab.type("Method, one step to a line", "Melt it.")
  tab.type("Fee in dollars", "27.50")
  tab.type("Places", "3")
  tab.type("Reports due", "2027-03-09")
  for label in ["Gas", "Coil", "Beginner"] { tab.click(label) }
}

test "an editor previews a recipe's places, and posts it" with scenarios, test_tabs {
  play(() => {
    (ann, _, _) = (tester("ann", :gas), tester("bo", :gas, :beginner), tester("cy", :wood))
    editor = signed_in("admin")
    set_kitchen(editor, :coil, :beginner)
    (di, di_id) = invited("di")
    set_kitchen(di, :ceramic, :beginner)
    editor.send(Server.people.set_disabled(di_id, true))

    tab = editor.open_tab("/")
    tab.click("New recipe")
    expect tab.texts(css(".tile small"))
      == ["2 testers", "0 testers", "0 testers", "0 testers", "1 tester", "1 tester"]
    fill_in(tab)
    preview = tab.texts(css(".explanation"))
    expect preview[0].ends_with("a gas cook and an electric coil cook, one of them a beginner.")
    tab.click("Post to the board")

    board = ann.open_tab("/")
    expect board.texts(css(".book, h2, .fee")) == ["Sweets", "Caramel", "$27.50"]
    expect board.texts(css(".explanation")) == preview
  })
}

test "each mistake in a recipe is explained at its field" with scenarios, test_tabs {
  play(() => {
    tab = signed_in("admin").open_tab("/desk/new")
    fill_in(tab)
    (field, typed, message) = each(
      ("Places", "1", "Those stove types need at least 2 places."),
      ("Places", "0", "Offer from 1 to 24 places."),
      ("Fee in dollars", "0", "Offer a fee from $1 to $10,000."),
      ("Reports due", "2027-02-20", "That date has already passed."),
    )
    tab.type(field, typed)
    tab.click("Post to the board")
    expect tab.texts(css(".field-error")) == [message]
    expect tab.attribute(field, "aria-invalid") == "true" and tab.value("Title") == "Caramel"
  })
}

test "an editor drafts, edits, posts, closes, reopens and deletes a recipe"
    with scenarios, test_tabs {
  play(() => {
    (ann, tab) = (joined("ann"), signed_in("admin").open_tab("/desk/new"))
    fill_in(tab)
    tab.click("Save as a draft")
    tab.click("Edit")
    tab.click("Gas")
    tab.click("Save changes")
    expect tab.texts(css(".requirements li")) == ["Coil stove missing", "A beginner missing"]
    expect ann.send(Server.board.postings()).is_empty()

    for (button, on_board) in [
      ("Post to the board", 1),
      ("Close to new testers", 0),
      ("Reopen", 1),
    ] {
      tab.click(button)
      expect ann.send(Server.board.postings()).size == on_board
    }

    tab.click("Delete")
    tab.click("Delete it")
    expect ann.send(Server.board.postings()).is_empty() and tab.is_visible("New recipe")
  })
}

test "a past-due recipe needs a later date before Post or Reopen is offered"
    with scenarios, test_tabs {
  play(() => {
    (is_draft, button, verb) =
      each((true, "Post to the board", "posted"), (false, "Reopen", "reopened"))
    editor = signed_in("admin")
    id = editor.send(Server.recipes.add(sample("Risotto"), is_draft))
    if not is_draft { close(id) }

    set_clock("03-16T11:59:00")
    (tab, hint) = (editor.open_tab("/recipes/{id}"), "It needs a later date before it's {verb}.")
    expect tab.is_visible(button) and not tab.is_visible(hint)

    set_clock("03-16T12:00:00")
    tab.reload()
    expect tab.is_visible(hint) and not tab.is_visible(button)
    tab.click("Edit")
    tab.type("Reports due", "2027-03-30")
    tab.click("Save changes")
    tab.click(button)
    expect editor.send(Server.board.postings()).size == 1
  })
}

test "a tester who finds an editor's screen is told that it isn't for them"
    with scenarios, test_tabs {
  play(() => {
    id = posted("Risotto")
    tab = joined("ann").open_tab("/recipes/{id}")
    expect not tab.is_visible("Edit")
    tab.visit(each("/desk/new", "/recipes/{id}/edit", "/recipes/{id}/new-round"))
    expect tab.is_visible("That's only for editors.")
  })
}

test "the preview of an edit counts the places that are taken" with scenarios, test_tabs {
  play(() => {
    id = posted("Risotto")
    tester("ann", :wood).send(claiming(id))
    tab = signed_in("admin").open_tab("/recipes/{id}/edit")
    tab.type("Places", "2")
    expect tab.is_visible("This needs at least 3 places, counting the 1 already taken.")
    tab.click("Induction")
    expect tab.is_visible("The last place is waiting for a gas cook who is a beginner.")
  })
}

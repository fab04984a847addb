import server/scenarios { TestClient, wait }
import ./account { joined, signed_in }
import ./main { play }

// Three places, of which a gas cook, an induction cook and a beginner need two.
pub const usual_needs = Needs { places: 3, stoves: [:gas, :induction], wants_beginner: true }

// A scene starts on March 1.
pub fn march(day: Int) -> time.Date { time.Date.of(2027, 3, day) else panic("March has 31 days") }

pub fn sample(title: Str, needs: Needs = usual_needs) -> Manuscript {
  brief = Brief {
    title,
    book: "Weeknights",
    summary: "Tell us whether it catches.",
    minutes: 75,
    ingredients: "Rice\n\nStock",
    fee: 40,
    due: march(15),
    needs,
  }

  Manuscript { brief, method: "Toast the rice.\nAdd the stock." }
}

// Has the admin post a recipe, and returns its id.
pub fn posted(title: Str, needs: Needs = usual_needs) -> Text {
  signed_in("admin").send(Server.recipes.add(sample(title, needs), false))
}

pub fn rewrite(editor: TestClient, id: Str, make_edit: fn(edit Brief)) {
  saved = editor.send(Server.recipes.manuscript(id))
  var written = copy saved
  make_edit(edit written.brief)
  _ = editor.send(Server.recipes.revise(id, Edit.of(saved, written)))
}

pub fn seen_as(editor: TestClient, id: Str, status: Status) -> Seen<Listing> {
  Seen.of(Listing { id, brief: editor.send(Server.recipes.manuscript(id)).brief, status })
}

test "a recipe needs a place for each stove type, but none extra for the beginner" with scenarios {
  play(() => {
    _ = posted("Risotto", Needs { ..usual_needs, places: 2 })
    expect posted("Risotto", Needs { ..usual_needs, places: 1 }) fails e
      and e.message == "Those stove types need at least 2 places."
  })
}

test "a date that has passed can't be chosen or posted, but doesn't stop other edits"
    with scenarios {
  play(() => {
    editor = signed_in("admin")
    var written = sample("Risotto")
    written.brief.due = march(1)
    id = editor.send(Server.recipes.add(written, true))
    wait(48h)
    expect editor.send(Server.recipes.add(written, false)) fails e
      and e.message == "That date has already passed."
    expect editor.send(Server.recipes.post(seen_as(editor, id, :draft))) fails e
      and e.message.starts_with("Its due date has passed.")

    rewrite(editor, id, brief => { brief.title = "Pea risotto" })
    rewrite(editor, id, brief => { brief.due = march(9) })
    expect rewrite(editor, id, brief => { brief.due = march(1) }) fails e
      and e.message == "That date has already passed."
    editor.send(Server.recipes.post(seen_as(editor, id, :draft)))
  })
}

test "a draft isn't posted with a fee that the editor hasn't seen, or by closing it"
    with scenarios {
  play(() => {
    editor = signed_in("admin")
    id = editor.send(Server.recipes.add(sample("Risotto"), true))
    stale = seen_as(editor, id, :draft)
    expect editor.send(Server.recipes.close(stale)) fails e and e.message.starts_with("A draft")
    rewrite(editor, id, brief => { brief.fee = 400 })
    expect editor.send(Server.recipes.post(stale)) fails e and e.code == "changed_elsewhere"
  })
}

test "a tester can't write, post, close or delete a recipe" with scenarios {
  play(() => {
    (ann, id, written) = (joined("ann"), posted("Risotto"), sample("Risotto"))
    seen = seen_as(signed_in("admin"), id, :open)
    expect ann.send(Server.recipes.add(written, false)) fails e and e.kind is :forbidden
    expect ann.send(Server.recipes.manuscript(id)) fails e and e.kind is :forbidden
    expect ann.send(Server.recipes.revise(id, Edit.of(written, written))) fails e
      and e.kind is :forbidden
    for call in [
      Server.recipes.post(seen),
      Server.recipes.close(seen),
      Server.recipes.delete(seen),
    ] {
      expect ann.send(call) fails e and e.kind is :forbidden
    }
  })
}

// Starts on the files in before_rounds/, which a scene saved with the last build that had no
// rounds.
// - Risotto: Ann's report said that it worked, and was paid. Bo's said that it needed changes, and
//   was accepted.
// - Soup: Ann hasn't reported. Cy was asked a question and Di was released, and both mails are
//   still queued.
// - Bun is a draft.
import server/scenarios { checkpoint, wait }
import ./board
import ./claims
import ./desk
import ./helpers/accounts { signed_in }
import ./helpers/samples { first_method, sample }
import ./helpers/shown { mails_to, methods_for, moves_for, rounds_shown }
import ./helpers/steps { moving, starting }
import ./main { play_on_old_data, restart }
import ./payments
import ./recipes

with scenarios

const before_rounds = embed "before_rounds/"

fn places_on(id: Str) -> List<Text> {
  signed_in("admin").send(Server.claims.on_recipe(id)).map(card => {
    assignment = card.assignment
    words = "{assignment.findings?.notes else "-"} {assignment.question?.words else "-"}"
    "{assignment.tester_name} {assignment.round} {assignment.kitchen.stove.name} {assignment.fee} {assignment.stage.name} {words}"
  })
}

const old_risotto: List<Text> = [
  "ann 1 gas 40.00 paid Lovely. -",
  "bo 1 induction 40.00 accepted It caught. -",
]

test "each saved recipe becomes round 1, with its claims, reports, questions, fees and mail" {
  play_on_old_data(before_rounds, () => {
    (since, editor) = (checkpoint(), signed_in("admin"))
    rows = editor.send(Server.desk.overviews())
    expect rows.map(row => "{row.title} {row.progress.name}")
      == ["Risotto needs_work", "Soup recruiting", "Bun draft"]
    expect places_on(rows[0].id) == old_risotto
    expect places_on(rows[1].id)
      == ["ann 1 gas 40.00 cooking - -", "cy 1 coil 40.00 sent_back Too thin. Which pan?"]
    expect editor.send(Server.recipes.manuscript(rows[2].id, 1)) == sample("Bun")
    expect editor.send(Server.payments.owed()).map(payee => payee.name) == ["bo"]
    expect editor.send(Server.payments.paid()).map(fee => fee.tester) == ["ann"]

    page = rounds_shown(signed_in("cy"), rows[1].id)[0]
    expect page.method == sample("Soup").method and page.own?.assignment.kept_until is not none
    wait(11m)
    expect mails_to("cy", since).map(mail => mail.starts_with("The editor has a question"))
      == [true]
    expect mails_to("di", since)
      == ["The editor has released your place on Soup, so please don't cook it for us."]
  })
}

test "a saved recipe gets a second round, and both last through a restart" {
  play_on_old_data(before_rounds, () => {
    editor = signed_in("admin")
    id = copy editor.send(Server.desk.overviews())[0].id

    // Scenes number their calls alike, so the usual key is one that the saved data has seen.
    afresh = editor.with_header("idempotency-key", "second-round")
    _ = afresh.send(starting(id, written => { written.method = "Bake it." }))
    before = editor.send(Server.board.recipe_page(id, none))
    restart()
    expect editor.send(Server.board.recipe_page(id, none)) == before
      and places_on(id) == old_risotto
    expect methods_for(editor, id) == ["2: Bake it.", "1: {first_method}"]
  })
}

test "a place from before there were rounds can move, unless its report was sent" {
  play_on_old_data(before_rounds, () => {
    (editor, ann) = (signed_in("admin"), signed_in("ann"))
    id = copy editor.send(Server.desk.overviews())[1].id
    cheaper = starting(id, written => { written.brief.fee = 5 })
    _ = editor.with_header("idempotency-key", "second-round").send(cheaper)
    ann.with_header("idempotency-key", "move").send(moving(ann, id))
    expect moves_for(signed_in("cy"), id) == []
    expect places_on(id).sorted()
      == ["ann 2 gas 40.00 cooking - -", "cy 1 coil 40.00 sent_back Too thin. Which pan?"]
  })
}

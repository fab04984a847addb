// What a round remembers of the reports whose places were freed.
import calls { Edit }
import test_tabs { css }
import server/scenarios { TestClient, move_clock, stored_rows }
import ./desk { Progress }
import ./helpers/accounts { set_kitchen, signed_in, tester }
import ./helpers/shown { results, rounds_shown, seen_as }
import ./helpers/steps {
  answer_question, ask, claiming, close, conclude, freeing, give_back, report_on, rewrite,
  test_again,
}
import ./helpers/stories { claimed_soup }
import ./main { play, restart }
import ./payments
import ./recipes
import ./report { Findings, Outcome }

with scenarios, test_tabs

// Cy's report, if she sends one, is sent back, and her place is then freed.
fn leave(cy: TestClient, id: Str, outcome: Outcome? = :failed, is_released: Bool = false) {
  if outcome is some(said) {
    report_on(cy, id, "It curdled.", outcome: said)
    ask(cy, id, "Did you use salt?")
  }

  if is_released { move_clock(168h) }
  freer = if is_released { signed_in("admin") } else { copy cy }
  freer.send(freeing(cy, id))
}

fn pass(di: TestClient, id: Str) {
  di.send(claiming(id))
  conclude(di, id, :worked)
}

fn progress_once_closed(id: Str) -> Progress {
  editor = signed_in("admin")
  close(id)
  editor.send(Server.desk.overviews())[0].progress
}

fn failures_shown(client: TestClient, id: Str, round: Int = 1) -> List<Text> {
  client.open_tab("/recipes/{id}").texts(css("#round-{round} .failure"))
}

const cys_failure = `A report from an electric coil cook (confident) said "Didn't work", and its place was then freed.`

test "a round isn't Passed if a freed place's report said that it failed or needed changes" {
  play(() => {
    ((cy, id), di, editor) = (claimed_soup(), tester("di", :gas), signed_in("admin"))
    outcome: Outcome? = each(some(Outcome.failed), some(:needed_changes), some(:worked), none)
    pass(di, id)
    leave(cy, id, outcome, is_released: each(false, true))
    if each(false, true) { restart() }

    expect editor.send(Server.desk.overviews()).map(row => (row.progress, row.accepted, row.fees))
      == [(:recruiting, 1, 10)]
    expect progress_once_closed(id)
      == (if outcome is none | some(:worked) { :passed } else { :needs_work })
    expect editor.send(Server.payments.owed()).map(payee => payee.name) == ["di"]
  })
}

test "editors see each failure with the kitchen that was claimed, and nobody sees its words" {
  play(() => {
    ((cy, id), di, editor) = (claimed_soup(), tester("di", :gas), signed_in("admin"))
    pass(di, id)
    set_kitchen(cy, :wood, :beginner)
    leave(cy, id, is_released: each(false, true))
    cy.send(claiming(id))
    leave(cy, id, :needed_changes)
    if each(false, true) { restart() }

    expect failures_shown(editor, id) == [
      cys_failure,
      `A report from a wood stove cook (beginner) said "Needed changes", and its place was then freed.`,
    ]
    expect results(id) == ["Round | Gas | Beginners", "Round 1 | 1 × Worked as written | –"]
    expect not editor.open_tab("/recipes/{id}").received_text().contains("curdled")
    for client in [cy, di] { expect rounds_shown(client, id)[0].failures == [] }
  })
}

test "a failure goes by the report as it was corrected, and outlasts a new title" {
  play(() => {
    ((cy, id), editor) = (claimed_soup(), signed_in("admin"))
    (first, corrected) = each((Outcome.failed, Outcome.worked), (:worked, :failed))
    report_on(cy, id, outcome: first)
    ask(cy, id, "Sure?")
    answer_question(cy, id, "No.", Findings { outcome: corrected, minutes: 90, notes: "I erred." })
    ask(cy, id, "Which pan?")
    give_back(cy, id)
    if each(false, true) {
      rewrite(editor, id, brief => { brief.title = "Broth" })
    }

    pass(tester("di", :gas), id)
    has_failed = corrected == :failed
    expect progress_once_closed(id) == (if has_failed { :needs_work } else { :passed })
    expect failures_shown(editor, id) == (if has_failed { [cys_failure] } else { [] })
  })
}

test "a new round starts clean, and the failure stays under its own" {
  play(() => {
    ((cy, id), di, editor) = (claimed_soup(), tester("di", :gas), signed_in("admin"))
    is_freed_first = each(true, false)
    pass(di, id)
    if is_freed_first { leave(cy, id) }
    test_again(id)
    if not is_freed_first { leave(cy, id) }
    pass(di, id)
    expect progress_once_closed(id) == :passed
    expect failures_shown(editor, id, 1) == [cys_failure] and failures_shown(editor, id, 2) == []
  })
}

test "a round starts clean when its ingredients, method or time are edited, but not its fee" {
  play(() => {
    ((cy, id), editor) = (claimed_soup(), signed_in("admin"))
    leave(cy, id)
    expect editor.open_tab("/recipes/{id}").is_visible("Nobody has a place in this round.")

    (part, saved) =
      (each("fee", "ingredients", "method", "time"), editor.send(Server.recipes.manuscript(id, 1)))
    var written = copy saved
    match part {
      "fee" => written.brief.fee = 12
      "ingredients" => written.brief.ingredients = "Barley"
      "method" => written.method = "Bake it."
      else => written.brief.minutes = 20
    }

    _ = editor.send(Server.recipes.revise(id, 1, Edit.of(saved, written)))
    expect failures_shown(editor, id) == (if part == "fee" { [cys_failure] } else { [] })
    pass(tester("di", :gas), id)
    expect progress_once_closed(id) == (if part == "fee" { :needs_work } else { :passed })
  })
}

test "deleting a recipe deletes the failures of all its rounds" {
  play(() => {
    ((cy, id), editor) = (claimed_soup(), signed_in("admin"))
    test_again(id)
    leave(cy, id)
    cy.send(claiming(id))
    leave(cy, id)
    expect stored_rows("failures").size == 2
    editor.send(Server.recipes.delete(seen_as(editor, id, :open)))
    expect stored_rows("failures").is_empty()
  })
}

// What people do. A name that ends in -ing gives the call that an up-to-date page would make, for a
// test to send later, as someone else, or in a race. The others take the step.
import calls { Edit, ExportCall, Seen }
import test_tabs { BrowserTab }
import time
import server/scenarios { TestClient }
import ../../share/places { Needs }
import ../claims { Assignment }
import ../moves
import ../recipe { Brief, Lines }
import ../recipes { Manuscript }
import ../report { Findings, Notes, Outcome }
import ../reports { Answer }
import ./accounts { signed_in }
import ./samples { sample, usual_needs }
import ./shown { held_by, latest_listing, moves_for, seen_as, seen_now }

// ## Recipes

// Has the admin post a recipe, and returns its id.
pub fn posted(title: Str, needs: Needs = usual_needs) -> Text {
  signed_in("admin").send(Server.recipes.add(sample(title, needs), false))
}

pub fn posted_until(due: time.Date, title: Str = "Risotto") -> Text {
  var written = sample(title)
  written.brief.due = due
  signed_in("admin").send(Server.recipes.add(written, false))
}

pub fn rewrite(editor: TestClient, id: Str, make_edit: fn(edit Brief)) {
  round = latest_listing(editor, id).round
  saved = editor.send(Server.recipes.manuscript(id, round))
  var written = copy saved
  make_edit(edit written.brief)
  _ = editor.send(Server.recipes.revise(id, round, Edit.of(saved, written)))
}

// The call that starts the next round, with this edit of the latest one's manuscript.
pub fn starting(id: Str, make_edit: fn(edit Manuscript)) -> ExportCall<Manuscript> {
  editor = signed_in("admin")
  round = latest_listing(editor, id).round
  saved = editor.send(Server.recipes.manuscript(id, round))
  var written = copy saved
  make_edit(edit written)
  Server.recipes.start_round(id, round, Edit.of(saved, written))
}

// Has the admin start a round that only differs in its method.
pub fn test_again(id: Str, method: Lines = "Bake it.") {
  _ = signed_in("admin").send(starting(id, written => { written.method = method }))
}

// ## Places

pub fn claiming(id: Str) -> ExportCall<()> {
  Server.claims.take_place(seen_as(signed_in("admin"), id, :open))
}

// The call for the one move that this tester is offered.
pub fn moving(client: TestClient, id: Str) -> ExportCall<()> {
  [move] = moves_for(client, id) else panic("they should be offered one move")
  Server.moves.move_place(Seen.of(move))
}

// ## Reports

// If their report was sent back, this corrects it and answers the question.
pub fn report_on(
  client: TestClient,
  id: Str,
  notes: Notes = "It caught.",
  minutes: Int = 90,
  outcome: Outcome = :needed_changes,
  round: Int? = none,
) {
  findings = Findings { outcome, minutes, notes }
  held = held_by(client, id, round)
  if held.stage is :sent_back {
    _ = client.send(answering(held, "Yes.", findings))
  } else {
    _ = client.send(Server.reports.send(id, held.round, Edit.of(held.findings, some(findings))))
  }
}

// Has the admin send the tester's report back.
pub fn ask(client: TestClient, id: Str, question: Notes) {
  signed_in("admin").send(Server.reports.send_back(seen_now(client, id), question))
}

pub fn answering(
  held: Assignment,
  words: Notes?,
  corrected: Findings? = none,
) -> ExportCall<Answer> {
  given = Answer {
    findings: if corrected is none { held.findings } else { corrected },
    question: held.question,
    words,
  }

  Server.reports.answer(
    held.recipe_id,
    held.round,
    Edit.of(Answer { findings: held.findings }, given),
  )
}

pub fn answer_on(tab: BrowserTab, words: Str) {
  tab.type("Your answer", words)
  tab.click("Send my answer")
}

// Has the tester report on their place, and the admin accept that.
pub fn conclude(client: TestClient, id: Str, outcome: Outcome, minutes: Int = 90) {
  report_on(client, id, minutes: minutes, outcome: outcome)
  signed_in("admin").send(Server.reports.accept(seen_now(client, id)))
}

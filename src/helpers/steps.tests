// What people do. A name that ends in -ing gives the call that an up-to-date page would make, for a
// test to send later, as someone else, or in a race. The others take the step, and the admin takes
// an editor's. `client` is always the tester whose place it is.
import calls { Edit, ExportCall, Seen }
import test_tabs { BrowserTab }
import time
import server/scenarios { TestClient }
import ../../share/places { Needs }
import ../claims { Assignment }
import ../moves
import ../payments
import ../recipes { Manuscript }
import ../report { Findings, Notes, Outcome }
import ../reports { Answer }
import ../round { Brief, Lines }
import ./accounts { signed_in }
import ./samples { sample, usual_needs }
import ./shown { first_debt, latest_listing, moves_for, place_of, seen_as, seen_now }

// ## Recipes

// Has the admin post a recipe, and returns its id.
pub fn posted(title: Str, needs: Needs = usual_needs) -> Text {
  signed_in("admin").send(Server.recipes.add(sample(title, needs), false))
}

pub fn posted_until(due: time.Date, title: Str = "Risotto") -> Text {
  var written = sample(title)
  written.brief.due = due
  signed_in("admin").send(Server.recipes.add(written, false))
}

pub fn rewrite(editor: TestClient, id: Str, make_edit: fn(edit Brief)) {
  round = latest_listing(editor, id).round
  saved = editor.send(Server.recipes.manuscript(id, round))
  var written = copy saved
  make_edit(edit written.brief)
  _ = editor.send(Server.recipes.revise(id, round, Edit.of(saved, written)))
}

// The call that starts the next round, with this edit of the latest one's manuscript.
pub fn starting(id: Str, make_edit: fn(edit Manuscript)) -> ExportCall<Manuscript> {
  editor = signed_in("admin")
  round = latest_listing(editor, id).round
  saved = editor.send(Server.recipes.manuscript(id, round))
  var written = copy saved
  make_edit(edit written)
  Server.recipes.start_round(id, round, Edit.of(saved, written))
}

// Has the admin start a round that only differs in its method.
pub fn test_again(id: Str, method: Lines = "Bake it.") {
  _ = signed_in("admin").send(starting(id, written => { written.method = method }))
}

pub fn closing(id: Str) -> ExportCall<()> {
  Server.recipes.close(seen_as(signed_in("admin"), id, :open))
}

pub fn close(id: Str) { signed_in("admin").send(closing(id)) }

pub fn reopen(id: Str) {
  editor = signed_in("admin")
  editor.send(Server.recipes.post(seen_as(editor, id, :closed)))
}

// ## Places

pub fn claiming(id: Str) -> ExportCall<()> {
  Server.claims.take_place(seen_as(signed_in("admin"), id, :open))
}

// The call for the one move that this tester is offered.
pub fn moving(client: TestClient, id: Str) -> ExportCall<()> {
  [move] = moves_for(client, id) else panic("they should be offered one move")
  Server.moves.move_place(Seen.of(move))
}

pub fn freeing(client: TestClient, id: Str) -> ExportCall<()> {
  Server.claims.free_place(seen_now(client, id))
}

pub fn give_back(client: TestClient, id: Str) { client.send(freeing(client, id)) }

pub fn release(client: TestClient, id: Str) { signed_in("admin").send(freeing(client, id)) }

// ## Reports and fees

// This is refused if they've sent a report already, even one that's waiting for their answer.
pub fn report_on(
  client: TestClient,
  id: Str,
  notes: Notes = "It caught.",
  minutes: Int = 90,
  outcome: Outcome = :needed_changes,
) {
  (assignment, findings) = (place_of(client, id), Findings { outcome, minutes, notes })
  _ = client.send(
    Server.reports.send(id, assignment.round, Edit.of(assignment.findings, some(findings)))
  )
}

pub fn asking(client: TestClient, id: Str, question: Notes, round: Int? = none) -> ExportCall<()> {
  Server.reports.send_back(seen_now(client, id, round), question)
}

pub fn ask(client: TestClient, id: Str, question: Notes, round: Int? = none) {
  signed_in("admin").send(asking(client, id, question, round))
}

pub fn answering(
  assignment: Assignment,
  words: Notes?,
  corrected: Findings? = none,
) -> ExportCall<Answer> {
  given = Answer {
    findings: if corrected is none { assignment.findings } else { corrected },
    question: assignment.question?.words,
    words,
  }

  Server.reports.answer(
    assignment.recipe_id,
    assignment.round,
    Edit.of(Answer { findings: assignment.findings }, given),
  )
}

// The report stays as it was, unless it's `corrected`.
pub fn answer_question(
  client: TestClient,
  id: Str,
  words: Notes,
  corrected: Findings? = none,
  round: Int? = none,
) {
  _ = client.send(answering(place_of(client, id, round), words, corrected))
}

pub fn answer_on(tab: BrowserTab, words: Str) {
  tab.type("Your answer", words)
  tab.click("Send my answer")
}

pub fn accepting(client: TestClient, id: Str) -> ExportCall<()> {
  Server.reports.accept(seen_now(client, id))
}

pub fn accept(client: TestClient, id: Str) { signed_in("admin").send(accepting(client, id)) }

// Has the tester report on their place, and the admin accept that.
pub fn conclude(client: TestClient, id: Str, outcome: Outcome, minutes: Int = 90) {
  report_on(client, id, minutes: minutes, outcome: outcome)
  accept(client, id)
}

pub fn pay_first_debt() {
  signed_in("admin").send(Server.payments.settle(first_debt()))
}

// For the scenes that two_worlds plays.
import calls { Edit, Seen }
import server/scenarios { TestClient }
import ../claims { Assignment }
import ../moves { Move }
import ../payments { Debt, OwedFee }
import ../recipes { Listing, Manuscript }
import ../reports
import ./samples { sample }
import ./steps { answering }

// two_worlds can't make up a call whose arguments have to agree with one another. So each scene
// ends with these, about a place and a manuscript that are right in just one of its worlds. A
// refusal that compared them with what's saved would then confirm the guess.
pub fn try_guesses(
  outsiders: [TestClient],
  assignment: Assignment,
  written: Manuscript = sample("Soup"),
) {
  (id, round, seen) = (assignment.recipe_id, assignment.round, Seen.of(assignment))
  listing = Seen.of(Listing { id, round, brief: written.brief, status: :draft })
  fee = OwedFee { recipe_id: id, round, title: assignment.title, amount: assignment.fee }
  move = Move {
    tester_id: assignment.tester_id,
    recipe_id: id,
    from: round,
    to: round + 1,
    fee: written.brief.fee,
    due: written.brief.due,
    ingredients: written.brief.ingredients,
    minutes: written.brief.minutes,
  }

  for outsider in outsiders {
    _ = outsider.post_call(Server.recipes.revise(id, round, Edit.of(written, sample("Stew"))))
    _ = outsider.post_call(Server.recipes.start_round(id, round, Edit.of(written, sample("Stew"))))
    _ = outsider.post_call(Server.reports.send(id, round, Edit.of(assignment.findings, none)))
    _ = outsider.post_call(answering(assignment, "Yes."))
    for call in [
      Server.recipes.post(listing),
      Server.recipes.close(listing),
      Server.recipes.delete(listing),
      Server.claims.take_place(listing),
      Server.claims.free_place(seen),
      Server.moves.move_place(Seen.of(move)),
      Server.reports.accept(seen),
      Server.reports.send_back(seen, "Is it?"),
      Server.payments.settle(Seen.of(Debt { tester_id: assignment.tester_id, fees: [fee] })),
    ] {
      expect 400 <= outsider.post_call(call).status() < 500
    }
  }
}

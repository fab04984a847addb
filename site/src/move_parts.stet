// The notice of a newer round, which may offer to move a tester's place there, and the move's
// confirmation.
import calls { Seen }
import locale
import widgets/dialog
import ../../src/claims { Assignment }
import ../../src/moves { Move }
import ./formats { dollars }

// `own` is the reader's place in an earlier round, and `shown` is the round that they're reading.
pub view NewerRound(own: Assignment, shown: Int, moves: [Move] = [], on.choose: Move) {
  live offer = moves.first_where(it => it.from == own.round)

  <p class="alert warning newer-round">
    <span>{advice(own, shown, @offer)}</span>
    if @offer is some(move) {
      <button class="primary" on.click={on.choose(move)}>"Move my place to round {move.to}"</button>
    }
  </p>
}

fn advice(own: Assignment, shown: Int, offer: Move?) -> Text {
  if offer is some(move) {
    "Round {move.to} is a newer round of this recipe. You can stay in round {own.round} and cook the text that you claimed, or move your place."
  } else if shown != own.round {
    "This is a newer round. For your place in round {own.round}, you should still cook the text that you claimed."
  } else if own.stage.is_testers_turn() {
    "There's a newer round of this recipe, but you should still cook the text that you claimed, which is below."
  } else {
    "There's a newer round of this recipe. Your report is on the text that you claimed, which is below."
  }
}

pub view MoveConfirmation(move: Move, on.confirm: Seen<Move>, on.close) {
  live decision = calls.deciding_on(move)
  live question = "Move your place to round {move.to}?"

  <dialog.AlertDialog aria-label={@question} on.close={on.close()}>
    <h2>{@question}</h2>
    <p>
      "Your fee will be {dollars(move.fee)}, and your report will be due by {locale.date(move.due)}."
    </p>
    <p>
      "You'll lose round {move.from}'s method, and you can't move back. If you've already cooked it, stay and send your report."
    </p>
    <footer>
      <button on.click={on.close()}>"Stay in round {move.from}"</button>
      <button class="primary" on.click={await on.confirm(@decision.seen)}>"Move my place"</button>
    </footer>
  </dialog.AlertDialog>
}

// The notice that offers to move a tester's place to the latest round, and its confirmation.
import calls { Seen }
import locale
import widgets/dialog
import ../../src/moves { Move }
import ./formats { dollars }

// Offers the choice of staying or moving, if one of `moves` is for the place in round `from`.
// Otherwise it says `children`.
pub view NewerRound(moves: [Move], from: Int, on.choose: Move, children: view()) {
  <p class="alert warning newer-round">
    if moves.first_where(it => it.from == from) is some(move) {
      <span>
        "Round {move.to} is a newer round of this recipe. You can stay in round {from} and cook the text that you claimed, or move your place."
      </span>
      <button class="primary" on.click={on.choose(move)}>"Move my place to round {move.to}"</button>
    } else {
      <span>children()</span>
    }
  </p>
}

pub view MoveConfirmation(move: Move, on.confirm: Seen<Move>, on.close) {
  live decision = calls.deciding_on(move)
  live question = "Move your place to round {move.to}?"

  <dialog.AlertDialog aria-label={@question} on.close={on.close()}>
    <h2>{@question}</h2>
    <p>
      "Your fee will be {dollars(move.fee)}, and your report will be due by {locale.date(move.due)}."
    </p>
    <p>
      "You'll lose round {move.from}'s method, and you can't move back. If you've already cooked it, stay and send your report."
    </p>
    <footer>
      <button on.click={on.close()}>"Stay in round {move.from}"</button>
      <button class="primary" on.click={await on.confirm(@decision.seen)}>"Move my place"</button>
    </footer>
  </dialog.AlertDialog>
}

// The button that moves a tester's place to the latest round, and its confirmation.
import calls { Seen }
import locale
import widgets/dialog
import ../../src/moves { Move }
import ./formats { dollars }

// Draws nothing unless one of `moves` is for the place in round `from`.
pub view MoveButton(moves: [Move], from: Int, on.choose: Move) {
  move = moves.first_where(it => it.from == from) else return

  <button on.click={on.choose(move)}>"Move my place to round {move.to}"</button>
}

pub view MoveConfirmation(move: Move, on.confirm: Seen<Move>, on.close) {
  live decision = calls.deciding_on(move)
  live question = "Move your place to round {move.to}?"

  <dialog.AlertDialog aria-label={@question} on.close={on.close()}>
    <h2>{@question}</h2>
    <p>
      "Your fee will be {dollars(move.fee)}, and your report will be due by {locale.date(move.due)}."
    </p>
    <p>
      "You'll lose round {move.from}'s method, and you can't move back. If you've already cooked it, stay and send your report."
    </p>
    <footer>
      <button on.click={on.close()}>"Stay in round {move.from}"</button>
      <button class="primary" on.click={await on.confirm(@decision.seen)}>"Move my place"</button>
    </footer>
  </dialog.AlertDialog>
}

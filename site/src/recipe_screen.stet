// One recipe. Editors and testers share its address, and each get a page of their own.
import calls { Seen }
import widgets/toasts
import ../../src/board
import ../../src/claims
import ../../src/moves { Move }
import ./editors_recipe { EditorsRecipe }
import ./layout { Shell }
import ./move_parts { MoveConfirmation }
import ./testers_recipe { TestersRecipe }

view RecipeScreen(id: Text, round: Int? = none) at "/recipes/{id}" in Shell {
  live recipe = await Server.board.recipe_page(id, round)
  live cards = await Server.claims.on_recipe(id)

  // A copy of the move that's being asked about, since its offer may change or go meanwhile, and so
  // may the tester's page if they're made an editor. The server then says why it's refused.
  var confirming: Move? = none

  fn move_place(take seen: Seen<Move>) {
    @confirming = none
    await Server.moves.move_place(seen)
    toasts.show("Your place is now in round {seen.value.to}.", kind: :success)
  }

  <title>{@recipe.latest.listing.brief.title}</title>
  match @recipe.content {
    :for_editor(rounds) => <EditorsRecipe latest={@recipe.latest} rounds={rounds} testers={@cards}/>
    :for_tester(shown, moves) => <TestersRecipe
      latest={@recipe.latest}
      shown={shown}
      own={@cards}
      moves={moves}
      on.move={@confirming = value}
    />
  }
  if @confirming is some(move) {
    <MoveConfirmation
      move={move}
      on.confirm={await move_place(value)}
      on.close={@confirming = none}
    />
  }
}

// Where an editor writes a new recipe, or revises one.
import drafts
import editing { Draft }
import router
import ../../src/board
import ../../src/kitchens
import ../../src/recipes { Manuscript }
import ./layout { Shell }
import ./recipe_form { RecipeFields }

view NewRecipeScreen() at "/desk/new" in Shell {
  live pool = await Server.kitchens.pool()
  var draft = Draft<Manuscript>.blank()

  <title>"New recipe"</title>
  <h1>"New recipe"</h1>
  <form
    class="roomy"
    edits={edit @draft}
    key={1}
    on.submit={
      id = await Server.recipes.add(form)
      router.push("/recipes/{id}")
    }
  >
    <drafts.Autosave name="new recipe"/>
    <RecipeFields draft={edit @draft} pool={@pool} cooks={[]}>
      // Enter presses the first button, which shouldn't be the one that publishes.
      <button name="is_draft" value="true">"Save as a draft"</button>
      <button class="primary" name="is_draft" value="false">"Post to the board"</button>
    </RecipeFields>
  </form>
}

view EditRecipeScreen(id: Text, round: Int = 1) at "/recipes/{id}/edit" in Shell {
  live saved = await Server.recipes.manuscript(id, round)
  live page = await Server.board.recipe_page(id)
  live pool = await Server.kitchens.pool()
  var draft = Draft.of(@saved)

  <title>"Edit a recipe"</title>
  <h1>"Edit a recipe"</h1>
  <form
    class="roomy"
    edits={edit @draft}
    key="{id} {round}"
    on.submit={
      await Server.recipes.revise(id, round, form)
      router.push("/recipes/{id}")
    }
  >
    <RecipeFields draft={edit @draft} pool={@pool} cooks={@page.latest.posting.cooks}>
      if not @page.latest.posting.cooks.is_empty() {
        <p class="muted">
          "Testers who have a place keep the fee that they claimed it at, and aren't due before the date that they claimed under."
        </p>
      }
      <button class="primary">"Save changes"</button>
      <button type="button" on.click={router.push("/recipes/{id}")}>"Cancel"</button>
    </RecipeFields>
  </form>
}

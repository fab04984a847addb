// Where an editor writes a new recipe, revises one, or starts another round of it.
import drafts
import editing { Draft }
import router
import ../../src/board { Posting }
import ../../src/kitchens
import ../../src/recipes { Manuscript }
import ./layout { Shell }
import ./recipe_form { RecipeFields }
import ./recipe_parts { name_of_latest }

view NewRecipeScreen() at "/desk/new" in Shell {
  live pool = await Server.kitchens.pool()
  var draft = Draft<Manuscript>.blank()

  <title>"New recipe"</title>
  <h1>"New recipe"</h1>
  <form
    class="roomy"
    edits={edit @draft}
    key={1}
    on.submit={
      id = await Server.recipes.add(form)
      router.push("/recipes/{id}")
    }
  >
    <drafts.Autosave name="new recipe"/>
    <RecipeFields draft={edit @draft} pool={@pool} cooks={[]}>
      // Enter presses the first button, which shouldn't be the one that publishes.
      <button name="is_draft" value="true">"Save as a draft"</button>
      <button class="primary" name="is_draft" value="false">"Post to the board"</button>
    </RecipeFields>
  </form>
}

// The address has the round, so that a form which is left open isn't saved into the next one.
view EditRecipeScreen(id: Text, round: Int = 1) at "/recipes/{id}/edit" in Shell {
  live saved = await Server.recipes.manuscript(id, round)
  live page = await Server.board.recipe_page(id, none)
  live pool = await Server.kitchens.pool()
  live latest = @page.latest
  live cooks = if @latest.listing.round == round { @latest.cooks } else { [] }
  live heading = if name_of_latest(@latest).has_rounds() {
    "Edit round {round}"
  } else {
    "Edit a recipe"
  }

  var draft = Draft.of(@saved)

  <title>{@heading}</title>
  <h1>{@heading}</h1>
  <Outdated latest={@latest} round={round}/>
  if not @cooks.is_empty() {
    <p class="alert">
      <span>
        "Testers have claimed these ingredients, method and time. To change any of them, "
        <a href="/recipes/{id}/new-round?after={round}">"start a new round"</a> "."
      </span>
    </p>
  }
  <form
    class="roomy"
    edits={edit @draft}
    key="{id} {round}"
    on.submit={
      await Server.recipes.revise(id, round, form)
      router.push("/recipes/{id}")
    }
  >
    <RecipeFields draft={edit @draft} pool={@pool} cooks={@cooks}>
      if not @cooks.is_empty() {
        <p class="muted">
          "Testers who have a place keep the fee that they claimed it at, and aren't due before the date that they claimed under."
        </p>
      }
      <button class="primary">"Save changes"</button>
      <button type="button" on.click={router.push("/recipes/{id}")}>"Cancel"</button>
    </RecipeFields>
  </form>
}

view NewRoundScreen(id: Text, after: Int = 1) at "/recipes/{id}/new-round" in Shell {
  live saved = await Server.recipes.manuscript(id, after)
  live page = await Server.board.recipe_page(id, none)
  live pool = await Server.kitchens.pool()
  var draft = Draft.of(@saved)

  <title>"Start a new round"</title>
  <h1>"Start a new round"</h1>
  <Outdated latest={@page.latest} round={after}/>
  <form
    class="roomy"
    edits={edit @draft}
    key="{id} {after}"
    on.submit={
      await Server.recipes.start_round(id, after, form)
      router.push("/recipes/{id}")
    }
  >
    <RecipeFields draft={edit @draft} pool={@pool} cooks={[]}>
      <p class="muted">
        "It opens at once, with every place free. Round {after}'s testers keep their places, text, fees and dates, and aren't mailed."
      </p>
      <button class="primary">"Start round {after + 1}"</button>
      <button type="button" on.click={router.push("/recipes/{id}")}>"Cancel"</button>
    </RecipeFields>
  </form>
}

// Warns that a form was filled in from a round that's no longer the latest.
view Outdated(latest: Posting, round: Int) {
  if latest.listing.round != round {
    <p class="alert warning">
      <span>
        "Round {latest.listing.round} has started, so this form, which is from round {round}, can't be saved. "
        <a href="/recipes/{latest.listing.id}">"Go to the recipe"</a>
      </span>
    </p>
  }
}

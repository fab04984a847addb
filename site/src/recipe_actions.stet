// An editor's buttons for one recipe.
import calls
import icons { Icon }
import router
import widgets/dialog
import ../../src/board { Posting }
import ../../src/recipes

// `posting` is its latest round, and `has_claims` is whether anyone has a place in any round.
pub view RecipeActions(posting: Posting, has_claims: Bool) {
  live listing = posting.listing
  live decision = calls.deciding_on(@listing)

  fn delete() {
    if await dialog.confirm(
      "Delete {@listing.brief.title}?",
      accept: "Delete it",
      is_destructive: true,
    ) {
      await Server.recipes.delete(@decision.seen)
      router.replace("/desk")
    }
  }

  <div class="row">
    if @listing.status is :draft { <span class="badge">"Draft"</span> }
    <a class="button" href="/recipes/{@listing.id}/edit?round={@listing.round}">
      <Icon name={icons.pencil}/>"Edit"
    </a>
    if not posting.cooks.is_empty() {
      <a class="button" href="/recipes/{@listing.id}/new-round?after={@listing.round}">
        <Icon name={icons.repeat}/>"Start a new round"
      </a>
    }
    if @listing.status is :open {
      <button on.click={await Server.recipes.close(@decision.seen)}>"Close to new testers"</button>
    } else if posting.is_past_due {
      <span class="muted">
        "It needs a later date before it's {if @listing.status is :draft { "posted" } else { "reopened" }}."
      </span>
    } else {
      <button class="primary" on.click={await Server.recipes.post(@decision.seen)}>
        if @listing.status is :draft { "Post to the board" } else { "Reopen" }
      </button>
    }
    if not has_claims {
      <button class="ghost" on.click={await delete()}>"Delete"</button>
    }
  </div>
}

// One recipe, with its places beside it.
import icons { Icon }
import locale
import ../../src/account
import ../../src/board
import ../../src/claims { Card }
import ./layout { Shell }
import ./own_report { OwnReport }
import ./places_panel { PlacesPanel }
import ./recipe_actions { RecipeActions }
import ./recipe_parts { Facts }
import ./review_card { ReviewCard }

view RecipeScreen(id: Text) at "/recipes/{id}" in Shell {
  live recipe = await Server.board.recipe_page(id)
  live testers = await Server.claims.on_recipe(id)
  live is_editor = await Server.account.is_editor()
  live page = @recipe.latest
  live brief = @page.posting.listing.brief

  <title>{@brief.title}</title>
  <header>
    <div class="stack recipe-heading">
      <p class="book">{@brief.book}</p>
      <h1>{@brief.title}</h1>
      <Facts posting={@page.posting}/>
    </div>
    if @is_editor { <RecipeActions posting={@page.posting}/> }
  </header>
  <div class="with-aside">
    <PlacesPanel posting={@page.posting} own={@page.own}/>
    <div class="stack">
      if not @brief.summary.is_blank() { <p class="headnote">{@brief.summary}</p> }
      if @page.own?.stage == :sent_back {
        <p class="alert warning">
          <span>
            "The editor has a question about " <a href="#report">"your report"</a> "."
            if @page.own?.kept_until is some(end) {
              " Your place is kept for your answer until {locale.date_time(end)}."
            }
          </span>
        </p>
      }
      if @is_editor { <Testers testers={@testers}/> }
      <RecipeSheet ingredients={@brief.ingredients} method={@page.method}/>
      if @page.own is some(held) { <OwnReport held={held}/> }
    </div>
  </div>
}

view Testers(testers: [Card]) {
  <div class="stack">
    <h2>"Testers"</h2>
    if testers.is_empty() { <p class="muted">"Nobody has claimed a place yet."</p> }
    for card in testers key card.held.tester_id {
      <ReviewCard held={card.held} may_review={card.may_review}/>
    }
  </div>
}

view RecipeSheet(ingredients: Str, method: Text?) {
  <div class="card recipe-sheet">
    <div class="stack">
      <h2>"Ingredients"</h2>
      <ul class="ingredients"><ListItems text={ingredients}/></ul>
    </div>
    <div class="stack">
      <h2>"Method"</h2>
      if method is some(steps) {
        <ol class="method"><ListItems text={steps}/></ol>
      } else {
        <p class="empty">
          <Icon name={icons.lock}/>
          "The method is unpublished, so it's only shown to this recipe's testers."
        </p>
      }
    </div>
  </div>
}

view ListItems(text: Str) {
  for i, line in text.lines() if not line.is_blank() key i { <li>{line}</li> }
}

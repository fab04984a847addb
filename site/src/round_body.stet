// One round's places and text, and the reader's own report on it.
import icons { Icon }
import locale
import ../../src/board { RoundPage }
import ../../src/moves { Move }
import ./own_report { OwnReport }
import ./places_panel { PlacesPanel }

// `moves` are those that a claim would take away, and `children` go above the recipe's text.
pub view RoundBody(page: RoundPage, moves: [Move] = [], children: view()) {
  live brief = page.posting.listing.brief
  live own = page.own?.assignment

  <div class="with-aside">
    <PlacesPanel posting={page.posting} own={@own} moves={moves}/>
    <div class="stack">
      if not @brief.summary.is_blank() { <p class="headnote">{@brief.summary}</p> }
      if @own?.stage == :sent_back {
        <p class="alert warning">
          <span>
            "The editor has a question about "
            <a href="#report-{page.posting.listing.round}">"your report"</a> "."
            if @own?.kept_until is some(end) {
              " Your place is kept for your answer until {locale.date_time(end)}."
            }
          </span>
        </p>
      }
      children()
      <RecipeSheet ingredients={@brief.ingredients} method={page.method}/>
      if page.own is some(card) { <OwnReport card={card} key={card.assignment.round}/> }
    </div>
  </div>
}

view RecipeSheet(ingredients: Str, method: Text?) {
  <div class="card recipe-sheet">
    <div class="stack">
      <h2>"Ingredients"</h2>
      <ul class="ingredients"><ListItems text={ingredients}/></ul>
    </div>
    <div class="stack">
      <h2>"Method"</h2>
      if method is some(steps) {
        <ol class="method"><ListItems text={steps}/></ol>
      } else {
        <p class="empty">
          <Icon name={icons.lock}/>
          "The method is unpublished, so it's only shown to those who have a place to test it."
        </p>
      }
    </div>
  </div>
}

view ListItems(text: Str) {
  for i, line in text.lines() if not line.is_blank() key i { <li>{line}</li> }
}

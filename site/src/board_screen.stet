// The recipes that are looking for testers, with the soonest due first.
import icons { Icon }
import text_search
import ../../share/explanation { explain_places }
import ../../src/access { Standing }
import ../../src/account
import ../../src/board { Posting }
import ../../src/kitchens
import ./formats { dollars }
import ./layout { Shell }
import ./place_strip { PlaceStrip }
import ./recipe_parts { Facts, StandingBadge, name_of_latest }

table Filter | label: Str {
  everything | "All"
  open       | "Open to me"
  needed     | "Needs my kitchen"
}

table Filter.keeps(self, standing: Standing) -> Bool {
  :everything | _                   => true
  :open       | :needed or :welcome => true
  :needed     | :needed             => true
  _           | _                   => false
}

fn mentions(posting: Posting, search: Str) -> Bool {
  brief = posting.listing.brief
  text_search.contains("{brief.title}\n{brief.book}\n{brief.ingredients}", search.trim())
}

view BoardScreen(edit search: Text = "", edit show: Filter = :everything) at "/" in Shell {
  live postings = await Server.board.postings()
  live kitchen = await Server.kitchens.mine()
  live is_editor = await Server.account.is_editor()
  live found = @postings.filter(posting => mentions(posting, @search))
  live has_filters = @kitchen is not none and not @is_editor
  live shown = @found.filter(posting => not @has_filters or @show.keeps(posting.standing))

  <title>"Test Kitchens Wanted"</title>
  <header>
    <hgroup>
      <h1>"Recipes to test"</h1>
      <p>"Cook one before it's printed, tell us how it went, and get paid."</p>
    </hgroup>
    if @is_editor {
      <a class="button primary" href="/desk/new"><Icon name={icons.plus}/>"New recipe"</a>
    }
  </header>
  if @kitchen is none and not @is_editor {
    <div class="card row invitation">
      <p>
        <strong>"What do you cook on? "</strong>"Answer two questions, and you can claim a place."
      </p>
      <a class="button primary end" href="/kitchen">"Describe my kitchen"</a>
    </div>
  }
  <div class="row board-tools">
    <input
      type="search"
      aria-label="Search recipes"
      placeholder="Search by dish, book or ingredient"
      value={edit @search}
    />
    if @has_filters {
      <div class="segmented end" role="group" aria-label="Show">
        for filter in Filter.all {
          <button aria-pressed={@show == filter} on.click={@show = filter}>
            "{filter.label} ({@found.count(posting => filter.keeps(posting.standing))})"
          </button>
        }
      </div>
    }
  </div>
  if @postings.is_empty() {
    <p class="empty"><Icon name={icons.cooking_pot}/>"No recipes need testing just now."</p>
  } else if @shown.is_empty() {
    <p class="empty">"No recipes match that."</p>
  }
  <div class="board">
    for posting in @shown key posting.listing.id { <RecipeCard posting={posting}/> }
  </div>
}

view RecipeCard(posting: Posting) {
  live id = posting.listing.id
  live name = name_of_latest(posting)
  live brief = posting.listing.brief

  <article class="card recipe-card" class.needed={posting.standing is :needed}>
    <header>
      <div>
        <p class="book">{@brief.book}</p>
        <h2>
          <a
            href={
              if @name.has_rounds() {
                "/recipes/{@id}?round={@name.round}"
              } else {
                "/recipes/{@id}"
              }
            }
          >
            {@name.text()}
          </a>
        </h2>
      </div>
      <p class="fee">{dollars(posting.fee)}</p>
    </header>
    <Facts posting={posting}/>
    <PlaceStrip needs={@brief.needs} cooks={posting.cooks} is_open={posting.is_open}/>
    <p class="explanation">{explain_places(@brief.needs, posting.cooks)}</p>
    <StandingBadge standing={posting.standing}/>
  </article>
}

// One recipe. An editor gets all its rounds, and a tester one at a time, so that they don't cook
// the wrong text.
import calls { Seen }
import icons { Icon }
import locale
import widgets/toasts
import ../../share/round_name { RoundName }
import ../../src/account
import ../../src/board { RecipePage, RoundPage }
import ../../src/claims { Card }
import ../../src/moves { Move }
import ../../src/recipes { Listing }
import ../../src/report { Failure }
import ./layout { Shell }
import ./move_parts { MoveConfirmation, NewerRound }
import ./own_report { OwnReport }
import ./places_panel { PlacesPanel }
import ./recipe_actions { RecipeActions }
import ./recipe_parts { Facts, name_of_latest }
import ./report_parts { outcome_label, outcome_tone }
import ./results_table { ResultsTable }
import ./review_card { ReviewCard }

fn number_of(page: RoundPage) -> Int { page.posting.listing.round }

fn all_rounds(recipe: RecipePage) -> List<RoundPage> { [copy recipe.latest] + recipe.earlier }

view RecipeScreen(id: Text, round: Int? = none) at "/recipes/{id}" in Shell {
  live recipe = await Server.board.recipe_page(id, round)
  live testers = await Server.claims.on_recipe(id)
  live is_editor = await Server.account.is_editor()
  live brief = @recipe.latest.posting.listing.brief
  live shown = if @is_editor { @recipe.latest } else { @recipe.earlier.first() else @recipe.latest }
  live name = RoundName { ..name_of_latest(@recipe.latest.posting), round: number_of(@shown) }

  // A copy of the move that's being asked about, since its offer may change or go meanwhile. The
  // server then says why it's refused.
  var confirming: Move? = none

  fn move_place(take seen: Seen<Move>) {
    @confirming = none
    await Server.moves.move_place(seen)
    toasts.show("Your place is now in round {seen.value.to}.", kind: :success)
  }

  <title>{@brief.title}</title>
  <header>
    <div class="stack recipe-heading">
      <p class="book">{@brief.book}</p>
      <h1>
        {if @is_editor { @name.title } else { @name.text() }}
      </h1>
      <Facts posting={@shown.posting}/>
    </div>
    if @is_editor { <RecipeActions recipe={@recipe}/> }
  </header>
  if @is_editor {
    if @recipe.latest.posting.listing.status is not :draft {
      <ResultsTable
        rounds={all_rounds(@recipe).map(page => page.posting.listing)}
        testers={@testers}
      />
    }
    for page in all_rounds(@recipe) key number_of(page) {
      <EditorsRound page={page} testers={@testers} has_rounds={@name.has_rounds()}/>
    }
  } else {
    <OtherRounds
      latest={@recipe.latest.posting.listing}
      own={@testers}
      shown={number_of(@shown)}
      moves={@recipe.moves}
      on.move={@confirming = value}
    />

    // This has no key, so that a claim is stopped if a new round takes the place of the one that
    // was read.
    <RoundBody page={@shown} moves={@recipe.moves} on.move={@confirming = value}/>
  }
  if @confirming is some(move) {
    <MoveConfirmation
      move={move}
      on.confirm={await move_place(value)}
      on.close={@confirming = none}
    />
  }
}

// Links to the latest round and to each earlier one of a tester's `own`, if they have any.
view OtherRounds(latest: Listing, own: [Card], shown: Int, moves: [Move], on.move: Move) {
  live earlier = own
    .map(card => card.assignment)
    .filter(assignment => assignment.round < latest.round)
    .reversed()

  if @earlier.is_empty() { return }
  <div class="row" role="group" aria-label="Rounds">
    for number in [latest.round] + @earlier.map(assignment => assignment.round) {
      <a
        class="button"
        class.primary={number == shown}
        href="/recipes/{latest.id}?round={number}"
        aria-current={if number == shown { "page" }}
      >
        "Round {number}"
      </a>
    }
  </div>
  for assignment in @earlier
      if shown == latest.round and assignment.stage.is_testers_turn()
      key assignment.round {
    <NewerRound moves={moves} from={assignment.round} on.choose={on.move(value)}>
      "This is a newer round. For your place in round {assignment.round}, you should still cook the text that you claimed."
    </NewerRound>
  }
}

view EditorsRound(page: RoundPage, testers: [Card], has_rounds: Bool) {
  live number = number_of(page)

  <div id="round-{@number}" class="stack round">
    if has_rounds {
      <div class="row round-heading"><h2>"Round {@number}"</h2><Facts posting={page.posting}/></div>
    }
    <RoundBody page={page}>
      <Testers
        testers={testers.filter(card => card.assignment.round == @number)}
        failures={page.failures}
        is_latest={page.posting.listing.status != :superseded}
      />
    </RoundBody>
  </div>
}

// `children` go above the recipe's text.
view RoundBody(page: RoundPage, moves: [Move] = [], on.move: Move, children: view()) {
  live brief = page.posting.listing.brief
  live own = page.own?.assignment

  if page.posting.listing.status is :superseded and @own is some(assignment) {
    <NewerRound moves={moves} from={assignment.round} on.choose={on.move(value)}>
      if assignment.stage.is_testers_turn() {
        "There's a newer round of this recipe, but you should still cook the text that you claimed, which is below."
      } else {
        "There's a newer round of this recipe. Your report is on the text that you claimed, which is below."
      }
    </NewerRound>
  }
  <div class="with-aside">
    <PlacesPanel posting={page.posting} own={@own} moves={moves}/>
    <div class="stack">
      if not @brief.summary.is_blank() { <p class="headnote">{@brief.summary}</p> }
      if @own?.stage == :sent_back {
        <p class="alert warning">
          <span>
            "The editor has a question about "
            <a href="#report-{number_of(page)}">"your report"</a> "."
            if @own?.kept_until is some(end) {
              " Your place is kept for your answer until {locale.date_time(end)}."
            }
          </span>
        </p>
      }
      children()
      <RecipeSheet ingredients={@brief.ingredients} method={page.method}/>
      if page.own is some(card) { <OwnReport card={card} key={card.assignment.round}/> }
    </div>
  </div>
}

view Testers(testers: [Card], failures: [Failure], is_latest: Bool) {
  <div class="stack">
    <h2>"Testers"</h2>
    for i, failure in failures key i {
      <p class="alert failure {outcome_tone(failure.outcome)}">
        "A report from {failure.kitchen.stove.cook} ({failure.kitchen.experience.name}) said \"{outcome_label(failure.outcome)}\", and its place was then freed."
      </p>
    }
    if testers.is_empty() {
      <p class="muted">
        if is_latest and failures.is_empty() {
          "Nobody has claimed a place yet."
        } else {
          "Nobody has a place in this round."
        }
      </p>
    }
    for card in testers key card.assignment.tester_id {
      <ReviewCard card={card}>
        if card.name.has_rounds() { <p class="book">"Round {card.assignment.round}"</p> }
      </ReviewCard>
    }
  </div>
}

view RecipeSheet(ingredients: Str, method: Text?) {
  <div class="card recipe-sheet">
    <div class="stack">
      <h2>"Ingredients"</h2>
      <ul class="ingredients"><ListItems text={ingredients}/></ul>
    </div>
    <div class="stack">
      <h2>"Method"</h2>
      if method is some(steps) {
        <ol class="method"><ListItems text={steps}/></ol>
      } else {
        <p class="empty">
          <Icon name={icons.lock}/>
          "The method is unpublished, so it's only shown to those who have a place to test it."
        </p>
      }
    </div>
  </div>
}

view ListItems(text: Str) {
  for i, line in text.lines() if not line.is_blank() key i { <li>{line}</li> }
}

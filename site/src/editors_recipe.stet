// A recipe as an editor sees it: its results, and then every round with its testers.
import ../../src/board { Posting, RoundPage }
import ../../src/claims { Card }
import ../../src/report { Failure }
import ./move_parts { NewerRound }
import ./recipe_actions { RecipeActions }
import ./recipe_parts { Facts, RecipeHeading, name_of_latest }
import ./report_parts { outcome_label, outcome_tone }
import ./results_table { ResultsTable }
import ./review_card { ReviewCard }
import ./round_body { RoundBody }

// `testers` are those of all the rounds.
pub view EditorsRecipe(latest: Posting, rounds: [RoundPage], testers: [Card]) {
  live name = name_of_latest(latest)

  <header>
    <RecipeHeading book={latest.listing.brief.book} title={@name.title} posting={latest}/>
    <RecipeActions posting={latest} has_claims={rounds.any(it => not it.posting.cooks.is_empty())}/>
  </header>
  if latest.listing.status is not :draft {
    <ResultsTable rounds={rounds.map(page => page.posting.listing)} testers={testers}/>
  }
  for page in rounds key page.posting.listing.round {
    <RoundSection page={page} testers={testers} has_heading={@name.has_rounds()}/>
  }
}

view RoundSection(page: RoundPage, testers: [Card], has_heading: Bool) {
  live number = page.posting.listing.round
  live is_latest = page.posting.listing.status != :superseded

  <div id="round-{@number}" class="stack round">
    if has_heading {
      <div class="row round-heading"><h2>"Round {@number}"</h2><Facts posting={page.posting}/></div>
    }
    // An editor may have been a tester before.
    if not @is_latest and page.own is some(card) {
      <NewerRound own={card.assignment} shown={@number}/>
    }
    <RoundBody page={page}>
      <Testers
        testers={testers.filter(card => card.assignment.round == @number)}
        failures={page.failures}
        is_latest={@is_latest}
      />
    </RoundBody>
  </div>
}

view Testers(testers: [Card], failures: [Failure], is_latest: Bool) {
  <div class="stack">
    <h2>"Testers"</h2>
    for i, failure in failures key i {
      <p class="alert failure {outcome_tone(failure.outcome)}">
        "A report from {failure.kitchen.stove.cook} ({failure.kitchen.experience.name}) said \"{outcome_label(failure.outcome)}\", and its place was then freed."
      </p>
    }
    if testers.is_empty() {
      <p class="muted">
        if is_latest and failures.is_empty() {
          "Nobody has claimed a place yet."
        } else {
          "Nobody has a place in this round."
        }
      </p>
    }
    for card in testers key card.assignment.tester_id {
      <ReviewCard card={card}>
        if card.name.has_rounds() { <p class="book">"Round {card.assignment.round}"</p> }
      </ReviewCard>
    }
  </div>
}

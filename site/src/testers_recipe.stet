// A recipe as a tester sees it, which is one round at a time.
import ../../share/round_name { RoundName }
import ../../src/board { Posting, RoundPage }
import ../../src/claims { Card }
import ../../src/moves { Move }
import ./move_parts { NewerRound }
import ./recipe_parts { RecipeHeading, name_of_latest }
import ./round_body { RoundBody }

// `own` has the tester's places in all the rounds.
pub view TestersRecipe(
  latest: Posting,
  shown: RoundPage,
  own: [Card],
  moves: [Move],
  on.move: Move,
) {
  live name = RoundName { ..name_of_latest(latest), round: shown.posting.listing.round }
  live earlier = own.map(card => card.assignment).filter(it => it.round < @name.latest).reversed()

  <header>
    <RecipeHeading book={latest.listing.brief.book} title={@name.text()} posting={shown.posting}/>
  </header>
  if not @earlier.is_empty() {
    <RoundLinks
      id={latest.listing.id}
      rounds={[@name.latest] + @earlier.map(it => it.round)}
      shown={@name.round}
    />
  }
  if @name.round == @name.latest {
    for place in @earlier if place.stage.is_testers_turn() key place.round {
      <NewerRound own={place} shown={@name.round} moves={moves} on.choose={on.move(value)}/>
    }
  } else if shown.own is some(card) {
    <NewerRound own={card.assignment} shown={@name.round} moves={moves} on.choose={on.move(value)}/>
  }

  // This has no key, so that a claim is stopped if a new round takes the place of the one that was
  // read.
  <RoundBody page={shown} moves={moves}/>
}

view RoundLinks(id: Str, rounds: [Int], shown: Int) {
  <div class="row" role="group" aria-label="Rounds">
    for number in rounds {
      <a
        class="button"
        class.primary={number == shown}
        href="/recipes/{id}?round={number}"
        aria-current={if number == shown { "page" }}
      >
        "Round {number}"
      </a>
    }
  </div>
}

// What a recipe and its rounds are called.
import ../share/round_name { round_name }
import ./round { RoundKey }
import ./state { Rounds, State }

// An earlier round's row still has the title from before the next one started.
pub fn title_of(rounds: Rounds, recipe_id: Str) -> Text {
  latest = (recipe_id, rounds.count_under(recipe_id))
  rounds.read(latest, saved => copy saved.brief.title)
    else panic("only a recipe that exists is named")
}

pub fn has_rounds(db: State, recipe_id: Str) -> Bool { db.rounds.has((recipe_id, 2)) }

pub fn name_of_round(db: State, key: RoundKey) -> Text {
  round_name(title_of(db.rounds, key.0), key.1, has_rounds(db, key.0))
}

// What a recipe's rounds are called, as they're saved now.
import ../share/round_name { RoundName }
import ./round { RoundKey }
import ./state { Rounds }

// This is none if the recipe has been deleted. Its title is its latest round's, since an earlier
// round's row still has the one from before the next started.
pub fn find_name(rounds: Rounds, key: RoundKey) -> RoundName? {
  (recipe_id, round) = key
  latest = rounds.count_under(recipe_id)
  title = try rounds.read((recipe_id, latest), saved => copy saved.brief.title)
  RoundName { title, round, latest }
}

pub fn name_of_round(rounds: Rounds, key: RoundKey) -> RoundName {
  find_name(rounds, key) else panic("only a recipe that exists is named")
}

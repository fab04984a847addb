// What belongs to a whole recipe, and not to one of its rounds.
import ./state { State }

// An earlier round's row still has the title from before the next one started.
pub fn title_of(db: State, recipe_id: Str) -> Text {
  latest = db.rounds.all().under(recipe_id).reversed().limit(1).map(row => row.value().brief.title)
  copy (latest.first() else panic("only a recipe that exists is named"))
}

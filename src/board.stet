// The recipes as any member reads them.
import server/backend { Now, User }
import ../share/kitchen { Kitchen }
import ./access { Standing }
import ./recipe { Recipe }
import ./recipes { Listing }
import ./state { State }

// `cooks` has the kinds of kitchen that hold places, and not whose they are.
pub data Posting { listing: Listing, cooks: List<Kitchen>, standing: Standing }

fn posting(db: State, user: User, id: Str, saved: Recipe, now: Moment) -> Posting {
  Posting {
    listing: Listing(id, saved),
    cooks: saved.cooks().sorted_by(cook => (Int(cook.stove), Int(cook.experience))),
    standing: access.standing(db, user, saved, now),
  }
}

export query postings(user: User, db: State, now: Now) -> List<Posting> {
  access.open_recipes(db, now).map(((id, saved)) => posting(db, user, id, saved, now))
}

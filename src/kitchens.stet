// Testers' kitchens.
import calls { Edit }
import server/backend { User }
import ../share/kitchen { Kitchen }
import ./access
import ./edits { asks_for }
import ./state { database, Profile, State }

export query mine(user: User, db: State) -> Kitchen? { access.own_kitchen(db, user) }

export mutation describe(user: User, edit db: State, change: Edit<Kitchen?>) -> Kitchen? {
  claim if succeeds {
    result is not none and db.profiles.row(user.id)?.kitchen == result and asks_for(change, result)
  }

  // The rules let a tester give a place back, so they wouldn't notice if this did it for them.
  claim identical(db.rounds, old db.rounds)

  described = change.over(access.own_kitchen(db, user))
    else fail calls.invalid("Choose your stove and your experience.")
  db.profiles.put(user.id, Profile { kitchen: described })
  described
}

// An editor goes by these to avoid requiring a stove that no tester has.
export query pool(user: User) -> List<Kitchen> { access.testers_kitchens(database.state(), user) }

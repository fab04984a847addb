// A tester's own kitchen.
import calls { Edit }
import server/backend { User }
import ../share/kitchen { Kitchen }
import ./access
import ./state { Profile, State }

export query mine(user: User, db: State) -> Kitchen? { access.own_kitchen(db, user) }

export mutation describe(user: User, edit db: State, change: Edit<Kitchen?>) -> Kitchen? {
  described = change.over(access.own_kitchen(db, user))
    else fail calls.invalid("Choose your stove and your experience.")
  db.profiles.put(user.id, Profile { kitchen: described })
  described
}

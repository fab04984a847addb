// Who may see and do what. Queries and mutations get their rows from these functions, and don't
// test the user themselves.
import calls
import server/backend { User }
import server/private_rows
import ../share/kitchen { Kitchen }
import ./recipe { Lines, Recipe }
import ./roles { is_editor }
import ./state { State }

pub fn check_editor(user: User) {
  if not is_editor(user.role) { fail calls.forbidden("That's only for editors.") }
}

pub fn own_kitchen(db: State, user: User) -> Kitchen? { db.kitchens.get(user.id) }

// ## Recipes

fn may_see(user: User, saved: Recipe) -> Bool { saved.status != :draft or is_editor(user.role) }

// To a tester, a draft is the same as a recipe that doesn't exist.
pub fn visible_recipe(db: State, user: User, id: Str) -> Recipe {
  if db.recipes.get(id) is some(saved) and may_see(user, saved) { return saved }
  fail calls.not_found("That recipe isn't on the board.")
}

pub fn recipe_to_edit(db: State, user: User, id: Str) -> Recipe {
  check_editor(user)
  visible_recipe(db, user, id)
}

pub fn method(db: State, user: User, id: Str) -> Lines? {
  claim if result is not none { is_editor(user.role) }

  if not is_editor(user.role) { return none }
  stored = try db.methods.get(id)
  copy try stored.read(private_rows.read_as(id))
}

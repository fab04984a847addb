// What editors do to recipes.
import calls { Edit, Seen }
import time
import server/backend { Now, Tx, User }
import server/private_rows { Private }
import ../share/explanation { explain_too_few }
import ../share/kitchen { Kitchen }
import ../share/places { Needs }
import ./access
import ./edits { asks_for }
import ./recipe { Brief, Lines, Recipe, Status, has_passed }
import ./roles
import ./state { State }

// This proves that an edit which would break the `where` on a Recipe is refused before it gets
// there.
must only panic explicitly

// Everything that an editor writes about a recipe.
pub data Manuscript { brief: Brief, method: Lines }

fn Manuscript.cooks_the_same(self, other: Manuscript) -> Bool {
  @brief.ingredients == other.brief.ingredients
    and @method == other.method
    and @brief.minutes == other.brief.minutes
}

// A recipe as someone saw it when they chose to act on it.
pub data Listing { id: Text, brief: Brief, status: Status }

pub fn Listing.new(id: Str, saved: Recipe) -> Listing {
  Listing { id, brief: saved.brief, status: saved.status }
}

spec fn is_saved_as(db: State, id: Str, written: Manuscript) -> Bool {
  db.recipes.row(id)?.brief == written.brief and access.inside(db.methods.row(id)) == written.method
}

spec fn status_of(db: State, id: Str) -> Status? { db.recipes.row(id)?.status }

// The rules let an editor change any recipe. `status` is none once it's deleted.
spec fn changes_one_recipe(before: State, after: State, id: Text, status: Status?) -> Bool {
  status_of(after, id) == status
    and after.recipes.differs_only_at(before.recipes, id)
    and after.methods.differs_only_at(before.methods, id)
    and identical(after, State { ..before, recipes: after.recipes, methods: after.methods })
}

spec fn changes_one_status(before: State, after: State, id: Text, status: Status) -> Bool {
  changes_one_recipe(before, after, id, status)
    and after.recipes.row(id)?.brief == before.recipes.row(id)?.brief
    and identical(after.methods, before.methods)
}

export query manuscript(user: User, db: State, id: Text) -> Manuscript {
  claim if succeeds { roles.is_editor(user.role) and is_saved_as(db, id, result) }

  manuscript_of(db, user, id)
}

export mutation add(
  user: User,
  edit db: State,
  edit tx: Tx,
  written: Manuscript,
  is_draft: Bool,
) -> Text {
  claim if succeeds { is_saved_as(db, result, written) }
  claim if succeeds {
    status_of(old db, result) is none
      and changes_one_recipe(old db, db, result, if is_draft { :draft } else { :open })
  }

  access.check_editor(user)
  check_needs(written.brief.needs, [])
  check_due(written.brief.due, tx.now)

  id = tx.new_id()
  status: Status = if is_draft { :draft } else { :open }
  db.recipes.insert(id, Recipe { brief: written.brief, status })
  db.methods.insert(id, Private(id, written.method))
  id
}

export mutation revise(
  user: User,
  edit db: State,
  now: Now,
  id: Text,
  change: Edit<Manuscript>,
) -> Manuscript {
  claim if succeeds { is_saved_as(db, id, result) and asks_for(change, result) }
  claim if succeeds { changes_one_recipe(old db, db, id, status_of(old db, id)) }

  saved = access.recipe_to_edit(db, user, id)
  current = manuscript_of(db, user, id)
  written = change.over(current)
  if saved.claims.size > 0 and not written.cooks_the_same(current) {
    fail calls.invalid(
      "Nothing was saved, since testers have claimed these ingredients, method and time. Start a new round to change them."
    )
  }

  check_needs(written.brief.needs, saved.cooks())
  if written.brief.due != saved.brief.due { check_due(written.brief.due, now) }

  db.recipes.put(id, Recipe { ..saved, brief: written.brief })
  db.methods.put(id, Private(id, written.method))
  written
}

// Posts a draft, or reopens a closed recipe.
export mutation post(user: User, edit db: State, now: Now, seen: Seen<Listing>) {
  claim if succeeds { changes_one_status(old db, db, seen.value.id, :open) }

  saved = decided_on(db, user, seen)
  if has_passed(saved.brief.due, now) {
    fail calls.invalid("Its due date has passed. Give it a later one first.")
  }

  db.recipes.put(seen.value.id, Recipe { ..saved, status: :open })
}

export mutation close(user: User, edit db: State, seen: Seen<Listing>) {
  claim if succeeds { changes_one_status(old db, db, seen.value.id, :closed) }

  saved = decided_on(db, user, seen)
  if saved.status is :draft {
    fail calls.invalid("A draft can't be closed, since it isn't posted.")
  }

  db.recipes.put(seen.value.id, Recipe { ..saved, status: :closed })
}

export mutation delete(user: User, edit db: State, seen: Seen<Listing>) {
  claim if succeeds { changes_one_recipe(old db, db, seen.value.id, none) }

  if decided_on(db, user, seen).claims.size > 0 {
    fail calls.invalid(
      "Testers have claimed this recipe, so it can't be deleted. Close it instead."
    )
  }

  db.recipes.remove(seen.value.id)
  db.methods.remove(seen.value.id)
}

fn manuscript_of(db: State, user: User, id: Str) -> Manuscript {
  saved = access.recipe_to_edit(db, user, id)
  method = access.method(db, user, id) else panic("every recipe is saved with its method")
  Manuscript { brief: saved.brief, method }
}

fn decided_on(db: State, user: User, seen: Seen<Listing>) -> Recipe {
  saved = access.recipe_to_edit(db, user, seen.value.id)
  seen.check_unchanged(Listing(seen.value.id, saved))
  saved
}

fn check_needs(needs: Needs, cooks: [Kitchen]) {
  if explain_too_few(needs, cooks) is some(reason) {
    fail calls.invalid(reason, field: "brief.needs.places")
  }
}

fn check_due(due: time.Date, now: Moment) {
  if has_passed(due, now) {
    fail calls.invalid("That date has already passed.", field: "brief.due")
  }
}

// What editors do to recipes.
import calls { Edit, Seen }
import time
import server/backend { Now, Tx, User }
import server/private_rows { Private }
import ../share/explanation { explain_too_few }
import ../share/kitchen { Kitchen }
import ../share/places { Needs }
import ./access
import ./edits { asks_for }
import ./roles
import ./round { Brief, Lines, Round, RoundKey, Status, has_passed }
import ./state { State }

// This proves that an edit which would break the `where` on a Round is refused before it gets
// there.
must only panic explicitly

// Everything that an editor writes about a recipe.
pub data Manuscript { brief: Brief, method: Lines }

fn Manuscript.cooks_the_same(self, other: Manuscript) -> Bool {
  @brief.ingredients == other.brief.ingredients
    and @method == other.method
    and @brief.minutes == other.brief.minutes
}

// A round as someone saw it when they chose to act on it. `id` is its recipe's.
pub data Listing { id: Text, round: Int, brief: Brief, status: Status }

pub fn Listing.new(key: RoundKey, saved: Round) -> Listing {
  Listing { id: key.0, round: key.1, brief: saved.brief, status: saved.status }
}

pub fn Listing.key(self) -> RoundKey { (@id, @round) }

spec fn is_saved_as(db: State, key: RoundKey, written: Manuscript) -> Bool {
  db.rounds.row(key)?.brief == written.brief
    and access.inside(db.methods.row(key)) == written.method
}

spec fn status_of(db: State, key: RoundKey) -> Status? { db.rounds.row(key)?.status }

// The rules let an editor change any recipe.
spec fn changes_one_round(before: State, after: State, key: RoundKey, status: Status?) -> Bool {
  status_of(after, key) == status
    and after.rounds.differs_only_at(before.rounds, key)
    and after.methods.differs_only_at(before.methods, key)
    and after.failures.differs_only_at(before.failures, key)
    and changes_only_recipes(before, after)
}

spec fn changes_only_recipes(before: State, after: State) -> Bool {
  identical(after, State {
    ..before,
    rounds: after.rounds,
    methods: after.methods,
    failures: after.failures,
  })
}

spec fn changes_one_status(before: State, after: State, key: RoundKey, status: Status) -> Bool {
  changes_one_round(before, after, key, status)
    and after.rounds.row(key)?.brief == before.rounds.row(key)?.brief
    and identical(after.methods, before.methods)
    and identical(after.failures, before.failures)
}

spec fn is_untouched(before: State, after: State, key: RoundKey) -> Bool {
  identical(after.rounds.row(key), before.rounds.row(key))
    and identical(after.methods.row(key), before.methods.row(key))
    and identical(after.failures.row(key), before.failures.row(key))
}

export query manuscript(user: User, db: State, id: Text, round: Int) -> Manuscript {
  claim if succeeds {
    roles.is_editor(user.role) and is_saved_as(db, (id, round), result)
  }

  manuscript_of(db, user, (id, round))
}

export mutation add(
  user: User,
  edit db: State,
  edit tx: Tx,
  written: Manuscript,
  is_draft: Bool,
) -> Text {
  claim if succeeds { is_saved_as(db, (result, 1), written) }
  claim if succeeds {
    status_of(old db, (result, 1)) is none
      and changes_one_round(old db, db, (result, 1), if is_draft { :draft } else { :open })
  }

  access.check_editor(user)
  check_needs(written.brief.needs, [])
  check_due(written.brief.due, tx.now)

  id = tx.new_id()
  status: Status = if is_draft { :draft } else { :open }
  db.rounds.insert((id, 1), Round { brief: written.brief, status })
  db.methods.insert((id, 1), Private(id, written.method))
  id
}

export mutation revise(
  user: User,
  edit db: State,
  now: Now,
  id: Text,
  round: Int,
  change: Edit<Manuscript>,
) -> Manuscript {
  claim if succeeds {
    is_saved_as(db, (id, round), result) and asks_for(change, result)
  }

  claim if succeeds {
    changes_one_round(old db, db, (id, round), status_of(old db, (id, round)))
  }

  key = (id, round)
  saved = access.round_to_edit(db, user, key)
  check_latest(key, saved)
  current = manuscript_of(db, user, key)
  written = change.over(current)
  if saved.claims.size > 0 and not written.cooks_the_same(current) {
    fail calls.invalid(
      "Nothing was saved, since testers have claimed these ingredients, method and time. Start a new round to change them."
    )
  }

  check_needs(written.brief.needs, saved.cooks())
  if written.brief.due != saved.brief.due { check_due(written.brief.due, now) }

  db.rounds.put(key, Round { ..saved, brief: written.brief })
  if not written.cooks_the_same(current) { db.failures.remove(key) }
  if written.method != current.method { db.methods.put(key, Private(id, written.method)) }
  written
}

// Starts the round after `round`, from an edit of that one's manuscript.
export mutation start_round(
  user: User,
  edit db: State,
  now: Now,
  id: Text,
  round: Int,
  change: Edit<Manuscript>,
) -> Manuscript {
  claim if succeeds {
    every next: RoundKey {
      if next.0 == id and next.1 == round + 1 {
        is_saved_as(db, next, result) and status_of(db, next) == :open
      } else if next != (id, round) {
        is_untouched(old db, db, next)
      }
    }
  }

  claim if succeeds {
    status_of(db, (id, round)) == :superseded and asks_for(change, result)
  }

  // It costs nobody a place, a report, a fee or time. A tester's date depends on their round's.
  claim identical(db, State { ..old db, rounds: db.rounds, methods: db.methods })
  claim every key: RoundKey {
    if (old db).rounds.row(key) is some(was) {
      db.rounds.row(key) is some(kept)
        and identical(kept.claims, was.claims)
        and kept.brief == was.brief
        and db.methods.row(key) == (old db).methods.row(key)
    }
  }

  key = (id, round)
  saved = access.round_to_edit(db, user, key)
  check_latest(key, saved)
  if saved.claims.is_empty() {
    fail calls.invalid("Nobody has a place in the latest round, so edit that one instead.")
  }

  written = change.over(manuscript_of(db, user, key))
  check_needs(written.brief.needs, [])
  check_due(written.brief.due, now)

  db.rounds.put(key, Round { ..saved, status: :superseded })
  db.rounds.insert(next_round(key), Round { brief: written.brief, status: :open })
  db.methods.insert(next_round(key), Private(id, written.method))
  written
}

// Posts a draft, or reopens a closed recipe.
export mutation post(user: User, edit db: State, now: Now, seen: Seen<Listing>) {
  claim if succeeds { changes_one_status(old db, db, seen.value.key(), :open) }

  saved = decided_on(db, user, seen)
  if has_passed(saved.brief.due, now) {
    fail calls.invalid("Its due date has passed. Give it a later one first.")
  }

  db.rounds.put(seen.value.key(), Round { ..saved, status: :open })
}

export mutation close(user: User, edit db: State, seen: Seen<Listing>) {
  claim if succeeds { changes_one_status(old db, db, seen.value.key(), :closed) }

  saved = decided_on(db, user, seen)
  if saved.status is :draft {
    fail calls.invalid("A draft can't be closed, since it isn't posted.")
  }

  db.rounds.put(seen.value.key(), Round { ..saved, status: :closed })
}

export mutation delete(user: User, edit db: State, seen: Seen<Listing>) {
  claim if succeeds {
    every key: RoundKey {
      if key.0 == seen.value.id {
        db.rounds.row(key) is none
      } else {
        is_untouched(old db, db, key)
      }
    }
  }

  claim changes_only_recipes(old db, db)

  _ = decided_on(db, user, seen)
  if db.rounds.all().under(seen.value.id).values().any(saved => saved.claims.size > 0) {
    fail calls.invalid(
      "Testers have claimed this recipe, so it can't be deleted. Close it instead."
    )
  }

  _ = db.rounds.remove_range(:under(seen.value.id))
  _ = db.methods.remove_range(:under(seen.value.id))
  _ = db.failures.remove_range(:under(seen.value.id))
}

fn next_round(key: RoundKey) -> RoundKey {
  (key.0, key.1.checked_add(1) else panic("rounds are started one at a time"))
}

pub fn check_latest(key: RoundKey, saved: Round) {
  if saved.status is :superseded {
    fail calls.invalid(
      "A newer round has already started, so round {key.1} takes no more claims or changes."
    )
  }
}

fn manuscript_of(db: State, user: User, key: RoundKey) -> Manuscript {
  saved = access.round_to_edit(db, user, key)
  method = access.method(db, user, key) else panic("every round is saved with its method")
  Manuscript { brief: saved.brief, method }
}

fn decided_on(db: State, user: User, seen: Seen<Listing>) -> Round {
  saved = access.round_to_edit(db, user, seen.value.key())
  check_latest(seen.value.key(), saved)
  seen.check_unchanged(Listing(seen.value.key(), saved))
  saved
}

fn check_needs(needs: Needs, cooks: [Kitchen]) {
  if explain_too_few(needs, cooks) is some(reason) {
    fail calls.invalid(reason, field: "brief.needs.places")
  }
}

fn check_due(due: time.Date, now: Moment) {
  if has_passed(due, now) {
    fail calls.invalid("That date has already passed.", field: "brief.due")
  }
}

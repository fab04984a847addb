// Proves that what a tester reads doesn't depend on a secret, even by way of a count, an order or a
// refusal. Each proof makes a query, changes a secret, and makes it again. Nothing calls them.
// Add one for each new query by which a tester reads recipes or claims.
import server/backend { Now, User }
import server/private_rows { Private }
import ./board
import ./claims
import ./report { Failure, Report }
import ./roles { Role }
import ./round { Lines, RoundKey }
import ./state { ClaimKey, Payment, State }

// A report includes the editor's question. There may or may not have been such a row before.
pub type Secret =
  | report(ClaimKey, Report)
  | payment(ClaimKey, Payment)
  | method(RoundKey, Private<Lines>)
  | failures(RoundKey, List<Failure>)

// Saves the secret, unless it's this tester's own, or the method of a round that has their place.
fn change(edit db: State, user: User, secret: Secret) {
  match secret {
    :report(key, other) => if key.0 != user.id { db.reports.put(key, other) }
    :payment(key, other) => if key.0 != user.id { db.payments.put(key, other) }
    :method(key, other) => if db.rounds.get(key)?.claims.has(user.id) != true {
      db.methods.put(key, other)
    }
    :failures(key, other) => db.failures.put(key, other)
  }
}

type Answer<T, E> = replied(T) | refused(E)

fn answer<T, E>(ask: fn() -> T fails E) -> Answer<T, E> {
  :replied(ask() catch failure { return :refused(failure) })
}

pub fn the_board_keeps_secrets(
  edit db: State,
  user: User,
  now: Now,
  secret: Secret,
) -> ProofOnly<Bool> fails nothing {
  claim result

  if user.role != Role.tester.rank() { return proof_only(true) }
  before = answer(() => board.postings(user, db, now))
  change(edit db, user, secret)
  after = answer(() => board.postings(user, db, now))
  proof_only(identical(before, after))
}

pub fn a_recipes_page_keeps_secrets(
  edit db: State,
  user: User,
  now: Now,
  id: Text,
  round: Int?,
  secret: Secret,
) -> ProofOnly<Bool> fails nothing {
  claim result

  if user.role != Role.tester.rank() { return proof_only(true) }
  before = answer(() => board.recipe_page(user, db, now, id, round))
  change(edit db, user, secret)
  after = answer(() => board.recipe_page(user, db, now, id, round))

  // The page is too much to compare at once, so these take all but the round that's shown.
  prove (before is :refused(_)) == (after is :refused(_))
  prove if before is :replied(first) and after is :replied(second) {
    identical(first.latest, second.latest)
  }

  prove if before is :replied(first)
      and after is :replied(second)
      and first.content is :for_tester(_, first_moves)
      and second.content is :for_tester(_, second_moves) {
    identical(first_moves, second_moves)
  }

  proof_only(identical(before, after))
}

pub fn own_claims_keep_secrets(
  edit db: State,
  user: User,
  now: Now,
  secret: Secret,
) -> ProofOnly<Bool> fails nothing {
  claim result

  if user.role != Role.tester.rank() { return proof_only(true) }
  before = answer(() => claims.mine(user, db, now))
  change(edit db, user, secret)
  after = answer(() => claims.mine(user, db, now))
  proof_only(identical(before, after))
}

pub fn a_recipes_claims_keep_secrets(
  edit db: State,
  user: User,
  now: Now,
  id: Text,
  secret: Secret,
) -> ProofOnly<Bool> fails nothing {
  claim result

  if user.role != Role.tester.rank() { return proof_only(true) }
  before = answer(() => claims.on_recipe(user, db, now, id))
  change(edit db, user, secret)
  after = answer(() => claims.on_recipe(user, db, now, id))
  proof_only(identical(before, after))
}

// Proves that what a tester reads doesn't depend on a secret, even by way of a count, an order or a
// refusal. Each proof makes a query, changes the secret, and makes it again. Nothing calls them.
import calls { CallError }
import error
import server/backend { Now, User }
import server/private_rows { Private }
import ./board { Posting, RecipePage }
import ./claims { Card }
import ./recipe { Lines, RoundKey }
import ./report { Report }
import ./roles { Role }
import ./state { ClaimKey, Payment, State }

// The queries by which a tester reads recipes and claims. Add a case for each new one.
pub type Query = postings | recipe_page(id: Text) | own_claims | claims_on(id: Text)

type Answer =
  | postings(List<Posting>)
  | page(RecipePage)
  | cards(List<Card>)
  | refused(CallError)
  | failed(error.Error)

fn answer(db: State, user: User, now: Now, asked: Query) -> Answer {
  {
    match asked {
      :postings => Answer.postings(board.postings(user, db, now))
      :recipe_page(id) => Answer.page(board.recipe_page(user, db, now, id))
      :own_claims => Answer.cards(claims.mine(user, db, now))
      :claims_on(id) => Answer.cards(claims.on_recipe(user, db, now, id))
    }
  } catch failure {
    match failure {
      CallError(refusal) => :refused(refusal)
      error.Error(fault) => :failed(fault)
    }
  }
}

// A report includes the editor's question. There may or may not have been one before.
pub fn others_reports_are_hidden(
  edit db: State,
  user: User,
  now: Now,
  asked: Query,
  key: ClaimKey,
  other: Report,
) -> ProofOnly<Bool> fails nothing {
  claim result

  if user.role != Role.tester.rank() or key.0 == user.id { return proof_only(true) }
  before = answer(db, user, now, asked)
  db.reports.put(key, other)
  after = answer(db, user, now, asked)
  proof_only(identical(before, after))
}

pub fn others_payments_are_hidden(
  edit db: State,
  user: User,
  now: Now,
  asked: Query,
  key: ClaimKey,
  other: Payment,
) -> ProofOnly<Bool> fails nothing {
  claim result

  if user.role != Role.tester.rank() or key.0 == user.id { return proof_only(true) }
  before = answer(db, user, now, asked)
  db.payments.put(key, other)
  after = answer(db, user, now, asked)
  proof_only(identical(before, after))
}

pub fn unclaimed_methods_are_hidden(
  edit db: State,
  user: User,
  now: Now,
  asked: Query,
  key: RoundKey,
  other: Private<Lines>,
) -> ProofOnly<Bool> fails nothing {
  claim result

  has_place = db.rounds.get(key) is some(saved) and saved.claims.has(user.id)
  if user.role != Role.tester.rank() or has_place { return proof_only(true) }
  before = answer(db, user, now, asked)
  db.methods.put(key, other)
  after = answer(db, user, now, asked)
  proof_only(identical(before, after))
}

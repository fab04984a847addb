// What testers are owed for their accepted reports, and the record of what they've been paid.
import calls { Seen }
import fields
import server/backend { Now, Tx, User }
import ./access
import ./account { name_of }
import ./recipe { Usd }
import ./state { database, Payment, State }
import ./tester_mail

pub data OwedFee { key recipe_id: Text, title: Text, amount: Usd }

// All that one tester is owed.
pub data Debt { tester_id: Text, fees: List<OwedFee> }

pub data Payee { name: Text, email: Text, debt: Debt }

pub data PaidFee { id: Text, paid_at: Moment, tester: Text, title: Text, amount: Usd, editor: Text }

pub PaidFee is fields.Fields

export query owed(user: User) -> List<Payee> {
  db = database.state()
  var payees = List<Payee>()
  for tester_id, fees in owed_by_tester(db, user) {
    email =
      database.members().get(tester_id)?.name else panic("a tester's account is never removed")
    payees.push(Payee { name: name_of(db, tester_id), email, debt: Debt { tester_id, fees } })
  }

  payees
}

export query paid(user: User, db: State) -> List<PaidFee> {
  access.all_payments(db, user).map((((tester_id, recipe_id), payment)) => PaidFee {
    id: "{tester_id} {recipe_id}",
    paid_at: payment.paid_at,
    tester: name_of(db, tester_id),
    title: access.visible_recipe(db, user, recipe_id).brief.title,
    amount: payment.amount,
    editor: name_of(db, payment.editor_id),
  })
}

// Records that the editor has paid the debt that they were shown.
export mutation settle(user: User, edit db: State, edit tx: Tx, now: Now, seen: Seen<Debt>) {
  tester_id = seen.value.tester_id
  access.check_reviewer(user, tester_id)
  owed_fees = owed_by_tester(db, user).get(tester_id)
    else fail calls.invalid("Those fees have already been marked as paid.")
  seen.check_unchanged(Debt { tester_id, fees: owed_fees })

  for fee in owed_fees { record(edit db, user, now, tester_id, fee.recipe_id) }
  tester_mail.tell_of_payment(edit tx, tester_id, owed_fees.sum(fee => fee.amount))
}

fn record(edit db: State, user: User, now: Moment, tester_id: Str, recipe_id: Str) {
  if not is_owed(db, (tester_id, recipe_id)) { panic("only a fee that's owed is recorded") }
  (_, held) = access.claim_on(db, user, recipe_id, tester_id)
  payment = Payment { amount: held.fee, paid_at: now, editor_id: user.id }
  db.payments.insert((tester_id, recipe_id), payment)
}

fn is_owed(db: State, key: state.ClaimKey) -> Bool {
  db.reports.get(key)?.review == :accepted and not db.payments.has(key)
}

fn owed_by_tester(db: State, user: User) -> Map<Text, List<OwedFee>> {
  var by_tester = Map<Text, List<OwedFee>>()
  for key in access.reports_in(db, user, :accepted) {
    if not is_owed(db, key) { continue }
    (tester_id, recipe_id) = key
    (brief, held) = access.claim_on(db, user, recipe_id, tester_id)
    fee = OwedFee { recipe_id, title: brief.title, amount: held.fee }
    by_tester.get_or_insert(tester_id, []).push(fee)
  }

  by_tester
}

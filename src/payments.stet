// What testers are owed for their accepted reports, and the record of what they've been paid.
import calls { Seen }
import fields
import server/backend { Now, Tx, User }
import server/members { Members }
import ../share/round_name { RoundName }
import ./access
import ./account { name_of }
import ./naming { name_of_round }
import ./round { RoundKey, Usd }
import ./state { ClaimKey, database, Payment, State, place_in, round_of }
import ./tester_mail

pub data OwedFee { recipe_id: Text, round: Int, title: Text, amount: Usd }

fn OwedFee.key(self) -> RoundKey { (@recipe_id, @round) }

// Some or all of what one tester is owed.
pub data Debt { tester_id: Text, fees: List<OwedFee> }

// The name isn't in the fee, so that starting a round doesn't stop a payment from being recorded.
pub data NamedFee { name: RoundName, fee: OwedFee }

pub data Payee { tester_id: Text, name: Text, email: Text, owed: List<NamedFee>, may_record: Bool }

pub data PaidFee { id: Text, paid_at: Moment, tester: Text, title: Text, amount: Usd, editor: Text }

pub PaidFee is fields.Fields

export query owed(user: User) -> List<Payee> { payees(database.state(), database.members(), user) }

fn payees(db: State, accounts: Members, user: User) -> List<Payee> {
  claim if succeeds {
    every payee in result {
      every it in payee.owed { is_debt(db, payee.tester_id, it.fee) }
    }
  }

  claim if succeeds {
    every key: ClaimKey {
      if db.reports.row(key)?.review == :accepted and db.payments.row(key) is none {
        any payee in result {
          payee.tester_id == key.0 and payee.owed.any(it => it.fee.key() == round_of(key))
        }
      }
    }
  }

  owed_by_tester(db, user).map((tester_id, fees) => {
    email = accounts.get(tester_id)?.name else panic("a tester's account is never removed")
    may_record = access.may_review(user, tester_id)
    Payee { tester_id, name: name_of(db, tester_id), email, owed: fees, may_record }
  })
}

export query paid(user: User, db: State) -> List<PaidFee> {
  access.all_payments(db, user).map((((tester_id, recipe_id, round), payment)) => PaidFee {
    id: "{tester_id} {recipe_id} {round}",
    paid_at: payment.paid_at,
    tester: name_of(db, tester_id),
    title: name_of_round(db.rounds, (recipe_id, round)).text(),
    amount: payment.amount,
    editor: name_of(db, payment.editor_id),
  })
}

// Records that the editor has paid the fees that they confirmed, whatever else the tester is owed.
export mutation settle(user: User, edit db: State, edit tx: Tx, now: Now, seen: Seen<Debt>) {
  // It records the fees that the editor confirmed, and no others.
  claim if succeeds {
    every key: ClaimKey {
      (db.payments.row(key) is not none)
        == ((old db).payments.row(key) is not none
          or (key.0 == seen.value.tester_id
            and seen.value.fees.any(fee => fee.key() == round_of(key))))
    }
  }

  // Each was still owed, at the amount that the editor confirmed.
  claim if succeeds {
    every fee in seen.value.fees { is_debt(old db, seen.value.tester_id, fee) }
  }

  Debt { tester_id, fees: confirmed } = seen.value
  access.check_reviewer(user, tester_id)
  if confirmed.is_empty() { fail calls.invalid("Choose a fee to record.") }
  if confirmed.first_where(fee => db.payments.has(place_in(fee.key(), tester_id))) is some(repeat) {
    // It has the title that the editor confirmed, which may have changed since.
    name = RoundName { ..name_of_round(db.rounds, repeat.key()), title: repeat.title }
    fail calls.invalid(
      "Nothing was recorded, since the fee for {name.text()} has already been marked as paid."
    )
  }

  rounds = Set.of(confirmed.map(fee => fee.key()))
  owed_fees = owed_by_tester(db, user).get(tester_id) else []
  fees = owed_fees.map(it => it.fee).filter(fee => rounds.has(fee.key()))
  seen.check_unchanged(Debt { tester_id, fees })

  for fee in fees { record(edit db, user, now, place_in(fee.key(), tester_id)) }
  tester_mail.tell_of_payment(edit tx, tester_id, fees.sum(fee => fee.amount))
}

fn record(edit db: State, user: User, now: Moment, key: ClaimKey) {
  if not is_owed(db, key) { panic("only a fee that's owed is recorded") }
  claimed = access.place_at(db.rounds, user, key).claimed
  payment = Payment { amount: claimed.fee, paid_at: now, editor_id: user.id }
  db.payments.insert(key, payment)
}

fn is_owed(db: State, key: ClaimKey) -> Bool {
  db.reports.get(key)?.review == :accepted and not db.payments.has(key)
}

spec fn is_debt(db: State, tester_id: Text, fee: OwedFee) -> Bool {
  db.reports.row(place_in(fee.key(), tester_id))?.review == :accepted
    and db.payments.row(place_in(fee.key(), tester_id)) is none
    and db.rounds.row(fee.key()) is some(saved)
    and saved.claims.get(tester_id)?.fee == fee.amount
}

spec fn lists_only_debts(db: State, by_tester: Map<Text, List<NamedFee>>) -> Bool {
  every tester_id, fees in by_tester {
    every it in fees { is_debt(db, tester_id, it.fee) }
  }
}

spec fn lists_every_debt(db: State, by_tester: Map<Text, List<NamedFee>>) -> Bool {
  every key: ClaimKey {
    if db.reports.row(key)?.review == :accepted and db.payments.row(key) is none {
      is_listed(by_tester, key)
    }
  }
}

spec fn is_listed(by_tester: Map<Text, List<NamedFee>>, key: ClaimKey) -> Bool {
  by_tester.get(key.0) is some(fees) and fees.any(it => it.fee.key() == round_of(key))
}

fn owed_by_tester(db: State, user: User) -> Map<Text, List<NamedFee>> {
  // An editor pays by this list before anything is recorded, so no rule could undo a mistake in it.
  claim if succeeds { lists_only_debts(db, result) }
  claim if succeeds { lists_every_debt(db, result) }

  var by_tester = Map<Text, List<NamedFee>>()
  accepted = access.reports_in(db, user, :accepted)
  for done, key in accepted {
    invariant every i in 0..done {
      if is_owed(db, accepted[i]) { is_listed(by_tester, accepted[i]) }
    }

    if not is_owed(db, key) { continue }
    (tester_id, recipe_id, round) = key
    place = access.place_at(db.rounds, user, key)
    fee = OwedFee { recipe_id, round, title: place.name.title, amount: place.claimed.fee }
    by_tester.get_or_insert(tester_id, []).push(NamedFee { name: place.name, fee })
  }

  by_tester
}

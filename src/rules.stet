// The tests that `State.rules` and `State.invariants` make of every change, in the groups that
// src/state.stet has. Each looks only at the rows that changed. `old_row` is none for a row
// that's added, and `new_row` for one that's removed.
import server/private_rows { Private }
import ./report { Exchange, Failure, Report }
import ./round { Claim, Round, RoundKey, has_passed }
import ./state { ClaimKey, State, place_in, round_of }

// ## Rounds

pub fn rounds_read_the_same(before: State, after: State) -> Bool {
  after.methods.all_changes(before.methods, (_, _, _) => false)
    and after.rounds.all_changes(before.rounds, (_, old_row, new_row) => {
      old_row?.brief == new_row?.brief and old_row?.status == new_row?.status
    })
}

pub fn posted_rounds_stay_posted(before: State, after: State) -> Bool {
  after.rounds.all_changes(before.rounds, (_, old_row, new_row) => {
    new_row?.status != :draft or old_row is none or old_row?.status == :draft
  })
}

pub fn new_rounds_follow_a_claim(before: State, after: State) -> Bool {
  after.rounds.all_changes(before.rounds, (key, old_row, new_row) => {
    (id, number) = key
    old_row is not none
      or number <= 1
      or (new_row?.status == :open
        and not has_claims(new_row)
        and has_claims(before.rounds.get((id, number - 1))))
  })
}

// This covers the change that supersedes a round too.
pub fn earlier_rounds_are_kept(before: State, after: State) -> Bool {
  after.rounds.all_changes(before.rounds, (_, old_row, new_row) => {
    saved = new_row else return true
    if saved.status == :superseded {
      old_row?.brief == saved.brief
    } else {
      old_row?.status != :superseded
    }
  })
    and after.methods.all_changes(before.methods, (key, old_row, new_row) => {
      old_row == new_row or after.rounds.get(key)?.status != :superseded
    })
}

// ## Places

pub fn new_claims_are_genuine(
  before: State,
  after: State,
  user_id: Str,
  is_editor: Bool,
  now: Moment,
) -> Bool {
  after.rounds.all_changes(before.rounds, (key, old_row, new_row) => {
    saved = new_row else return true
    is_open = saved.status == :open and not has_passed(saved.brief.due, now)
    saved.claims.all((tester_id, claimed) => {
      claim_in(old_row, tester_id) is not none
        or (tester_id == user_id
          and not is_editor
          and is_open
          and (is_as_posted(before, tester_id, saved, claimed)
            or is_moved(before, after, place_in(key, tester_id), saved, claimed)))
    })
  })
}

fn is_as_posted(before: State, tester_id: Str, saved: Round, claimed: Claim) -> Bool {
  before.profiles.get(tester_id)?.kitchen == claimed.kitchen
    and claimed.fee == saved.brief.fee
    and claimed.due == saved.brief.due
}

fn is_moved(before: State, after: State, key: ClaimKey, saved: Round, claimed: Claim) -> Bool {
  claim result == any from: Int {
    from < key.2 and is_moved_from(before, after, (key.0, key.1, from), saved, claimed)
  }

  (tester_id, id, number) = key
  before.rounds.all().under(id).keys().any(round => {
    round.1 < number and is_moved_from(before, after, place_in(round, tester_id), saved, claimed)
  })
}

// Whether the change frees that place, which has no report, and `claimed` has its kitchen, and the
// better fee and date of that place and of the new round.
fn is_moved_from(
  before: State,
  after: State,
  place: ClaimKey,
  saved: Round,
  claimed: Claim,
) -> Bool {
  earlier = before.rounds.get(round_of(place)) else return false
  left = earlier.claims.get(place.0) else return false
  claim_in(after.rounds.get(round_of(place)), place.0) is none
    and not before.reports.has(place)
    and claimed.kitchen == left.kitchen
    and claimed.fee == max(left.fee, saved.brief.fee)
    and claimed.due == max(max(left.due else earlier.brief.due, earlier.brief.due), saved.brief.due)
}

pub fn claims_are_unaltered(before: State, after: State) -> Bool {
  after.rounds.all_changes(before.rounds, (_, old_row, new_row) => {
    earlier = old_row else return true
    earlier.claims.all(
      (tester_id, claimed) => (claim_in(new_row, tester_id) else claimed) == claimed
    )
  })
}

pub fn others_keep_their_places(before: State, after: State, user_id: Str) -> Bool {
  after.rounds.all_changes(before.rounds, (_, old_row, new_row) => {
    earlier = old_row else return true
    earlier.claims.all(
      (tester_id, _) => tester_id == user_id or claim_in(new_row, tester_id) is not none
    )
  })
}

// A place is only freed by a change that leaves the rest of its round alone.
pub fn changed_rounds_keep_their_cooks(before: State, after: State) -> Bool {
  after.rounds.all_changes(before.rounds, (_, old_row, new_row) => {
    (old_row?.brief == new_row?.brief and old_row?.status == new_row?.status)
      or keeps_cooks(old_row, new_row)
  })
    and after.methods.all_changes(before.methods, (key, _, _) => {
      keeps_cooks(before.rounds.get(key), after.rounds.get(key))
    })
}

pub fn claimed_text_stays_put(before: State, after: State) -> Bool {
  after.rounds.all_changes(before.rounds, (_, old_row, new_row) => {
    not has_claims(new_row)
      or (old_row?.brief.ingredients == new_row?.brief.ingredients
        and old_row?.brief.minutes == new_row?.brief.minutes)
  })
    and after.methods.all_changes(before.methods, (key, old_row, new_row) => {
      old_row == new_row or not has_claims(after.rounds.get(key))
    })
}

fn keeps_cooks(old_row: Round?, new_row: Round?) -> Bool {
  earlier = old_row else return true
  earlier.claims.all((tester_id, _) => claim_in(new_row, tester_id) is not none)
}

// ## Reports

pub fn writes_only_own_reports(before: State, after: State, user_id: Str) -> Bool {
  after.reports.all_changes(before.reports, (key, old_row, new_row) => {
    key.0 == user_id or not is_sending(old_row, new_row)
  })
}

pub fn reports_are_sent_in_turn(before: State, after: State) -> Bool {
  after.reports.all_changes(before.reports, (_, old_row, new_row) => {
    old_row is none or old_row?.review == :sent_back or not is_sending(old_row, new_row)
  })
}

// Whether the change does any part of what sending a report does.
fn is_sending(old_row: Report?, new_row: Report?) -> Bool {
  saved = new_row else return false
  old_row?.findings != saved.findings
    or old_row?.sent_at != saved.sent_at
    or (saved.review == :waiting and old_row?.review != :waiting)
}

pub fn reviews_are_independent(before: State, after: State, user_id: Str, is_editor: Bool) -> Bool {
  after.reports.all_changes(before.reports, (key, _, new_row) => {
    saved = new_row else return true
    (is_editor and key.0 != user_id) or (saved.review == :waiting and saved.question is none)
  })
}

pub fn reports_are_kept(before: State, after: State) -> Bool {
  after.reports.all_changes(before.reports, (_, old_row, new_row) => match old_row?.review {
    some(:accepted) => false
    some(:waiting) => new_row is not none
    some(:sent_back) | none => true
  })
}

pub fn reports_only_go_with_their_places(before: State, after: State) -> Bool {
  after.reports.all_changes(before.reports, (key, _, new_row) => {
    (tester_id, round) = (key.0, round_of(key))
    new_row is not none or claim_in(after.rounds.get(round), tester_id) is none
  })
}

// ## Questions

pub fn questions_come_with_sending_back(before: State, after: State) -> Bool {
  after.reports.all_changes(before.reports, (_, old_row, new_row) => {
    saved = new_row else return true
    match saved.review {
      :sent_back => saved.question is not none
      :waiting => saved.question is none
      :accepted => saved.question == old_row?.question
    }
  })
}

pub fn answers_stay_with_their_questions(before: State, after: State) -> Bool {
  after.reports.all_changes(before.reports, (_, old_row, new_row) => {
    saved = new_row else return true
    earlier = old_row else return saved.answered.is_empty()
    match (earlier.review, saved.review) {
      (:sent_back, :waiting) => added_exchange(earlier, saved) is not none

      // An earlier build took the report's own words as the answer.
      (:waiting, :sent_back) if earlier.question is not none => {
        added = added_exchange(earlier, saved) else return false
        added.answer == opened(some(earlier.findings))?.notes
      }
      else => saved.answered == earlier.answered
    }
  })
}

// It's none unless `saved` has all of `earlier`'s, and then one for `earlier`'s question.
fn added_exchange(earlier: Report, saved: Report) -> Exchange? {
  count = earlier.answered.size
  if saved.answered.size != count + 1 or not begins_with(saved.answered, earlier.answered) {
    return none
  }

  added = try opened(some(saved.answered[count]))
  if added.question == opened(earlier.question) { added } else { none }
}

pub fn questions_are_dated(before: State, after: State, now: Moment) -> Bool {
  after.reports.all_changes(before.reports, (_, old_row, new_row) => {
    saved = new_row else return true
    if saved.review == :sent_back {
      saved.asked_at == now
    } else {
      saved.asked_at == old_row?.asked_at
    }
  })
}

// A place can't go without its report, so this keeps both.
pub fn testers_have_time_to_answer(before: State, after: State, user_id: Str, now: Moment) -> Bool {
  after.reports.all_changes(before.reports, (key, old_row, new_row) => {
    asked_at = old_row?.asked_at else return true
    new_row is not none or key.0 == user_id or now >= asked_at + 168h
  })
}

// ## Failures

pub fn freed_failures_are_remembered(before: State, after: State) -> Bool {
  after.reports.all_changes(before.reports, (key, old_row, new_row) => {
    round = round_of(key)
    claimed = claim_in(before.rounds.get(round), key.0) else return true
    findings = opened(old_row?.findings) else return true
    failure = Failure { outcome: findings.outcome, kitchen: claimed.kitchen }
    new_row is not none
      or findings.outcome == :worked
      or failures_in(after, round).count(it => it == failure)
        > failures_in(before, round).count(it => it == failure)
  })
}

pub fn failures_last_as_long_as_their_text(before: State, after: State) -> Bool {
  after.failures.all_changes(before.failures, (key, _, _) => follows_text(before, after, key))
    and after.rounds.all_changes(before.rounds, (key, old_row, _) => {
      old_row is none or follows_text(before, after, key)
    })
    and after.methods.all_changes(before.methods, (key, old_row, _) => {
      old_row is none or follows_text(before, after, key)
    })
}

// A round that's deleted has lost its text too.
fn follows_text(before: State, after: State, key: RoundKey) -> Bool {
  (old_row, new_row) = (before.rounds.get(key), after.rounds.get(key))
  (earlier, later) = (failures_in(before, key), failures_in(after, key))
  is_same_text = new_row is not none
    and old_row?.brief.ingredients == new_row?.brief.ingredients
    and old_row?.brief.minutes == new_row?.brief.minutes
    and before.methods.get(key) == after.methods.get(key)
  if is_same_text { begins_with(later, earlier) } else { later.is_empty() }
}

fn failures_in(db: State, key: RoundKey) -> List<Failure> { db.failures.get(key) else [] }

// ## Payments

pub fn payments_are_earned(before: State, after: State, user_id: Str, is_editor: Bool) -> Bool {
  after.payments.all_changes(before.payments, (key, _, new_row) => {
    payment = new_row else return true
    (tester_id, round) = (key.0, round_of(key))
    is_editor
      and tester_id != user_id
      and after.reports.get(key)?.review == :accepted
      and claim_in(after.rounds.get(round), tester_id)?.fee == payment.amount
  })
}

// ## Invariants

pub fn reports_have_claims(before: State, after: State) -> Bool {
  after.reports.all_changes(before.reports, (key, _, new_row) => {
    (tester_id, round) = (key.0, round_of(key))
    new_row is none or claim_in(after.rounds.get(round), tester_id) is not none
  })
    and after.rounds.all_changes(before.rounds, (round, old_row, new_row) => {
      earlier = old_row else return true
      earlier.claims.all((tester_id, _) => {
        claim_in(new_row, tester_id) is not none
          or not after.reports.has(place_in(round, tester_id))
      })
    })
}

// The owner decides which tester can read each part.
//
// Each part is also let through if it was wrong already. That's only for the proof, which starts
// from any rows at all, and so can't know that a part which a change carries over was right. No
// saved part is ever wrong: a change can't make one, and at a start there's no old row, so each has
// to be right.
pub fn testers_own_their_reports(before: State, after: State) -> Bool {
  after.reports.all_changes(before.reports, (key, old_row, new_row) => {
    saved = new_row else return true
    (saved.findings.owner == key.0 or saved.findings == old_row?.findings)
      and (saved.question is none
        or saved.question?.owner == key.0
        or saved.question == old_row?.question)
      and (owns_answers(key, new_row) or not owns_answers(key, old_row))
  })
}

fn owns_answers(key: ClaimKey, sent: Report?) -> Bool {
  saved = sent else return true
  saved.answered.all(it => it.owner == key.0)
}

pub fn rounds_have_their_methods(before: State, after: State) -> Bool {
  after.rounds.all_changes(before.rounds, (key, old_row, new_row) => {
    (old_row is none) == (new_row is none) or method_matches_round(after, key)
  }) and after.methods.all_changes(before.methods, (key, _, _) => method_matches_round(after, key))
}

fn method_matches_round(db: State, key: RoundKey) -> Bool {
  if db.rounds.has(key) { db.methods.get(key)?.owner == key.0 } else { not db.methods.has(key) }
}

pub fn rounds_are_in_sequence(before: State, after: State) -> Bool {
  after.rounds.all_changes(before.rounds, (key, _, _) => {
    (id, number) = key
    number >= 1 and (number == 1 or leads_on(after, id, number - 1)) and leads_on(after, id, number)
  })
}

// Whether the next round exists just if this one is superseded.
fn leads_on(db: State, id: Str, number: Int) -> Bool {
  db.rounds.has((id, number + 1)) == (db.rounds.get((id, number))?.status == :superseded)
}

// ## What several groups use

fn has_claims(saved: Round?) -> Bool { saved is some(row) and row.claims.size > 0 }

fn claim_in(saved: Round?, tester_id: Str) -> Claim? { copy try (try saved).claims.get(tester_id) }

// What a private part of a report holds, whoever owns it.
fn opened<T: Copy + Owned>(part: Private<T>?) -> T? {
  stored = try part
  copy try stored.read(private_rows.read_as(stored.owner))
}

fn begins_with<T: Equal>(list: [T], start: [T]) -> Bool {
  start.size <= list.size and list[..start.size] == start
}

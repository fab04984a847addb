// The tests that `State.rules` makes of every change. Each looks only at the rows that changed.
import ./recipe { Claim, Recipe, has_passed }
import ./report { Report }
import ./state { State }

pub fn recipes_read_the_same(before: State, after: State) -> Bool {
  after.methods.all_changes(before.methods, (_, _, _) => false)
    and after.recipes.all_changes(before.recipes, (_, was, now) => {
      was?.brief == now?.brief and was?.status == now?.status
    })
}

pub fn posted_recipes_stay_posted(before: State, after: State) -> Bool {
  after.recipes.all_changes(before.recipes, (_, was, now) => {
    now?.status != :draft or was is none or was?.status == :draft
  })
}

pub fn recipes_have_their_methods(before: State, after: State) -> Bool {
  after.recipes.all_changes(before.recipes, (id, was, now) => {
    (was is none) == (now is none) or method_matches_recipe(after, id)
  }) and after.methods.all_changes(before.methods, (id, _, _) => method_matches_recipe(after, id))
}

fn method_matches_recipe(db: State, id: Str) -> Bool {
  if db.recipes.has(id) { db.methods.get(id)?.owner == id } else { not db.methods.has(id) }
}

// ## Claims

pub fn new_claims_are_genuine(
  before: State,
  after: State,
  user_id: Str,
  is_editor: Bool,
  at: Moment,
) -> Bool {
  after.recipes.all_changes(before.recipes, (_, was, now) => {
    saved = now else return true
    is_open = saved.status == :open and not has_passed(saved.brief.due, at)
    saved.claims.all((tester_id, held) => {
      claim_in(was, tester_id) is not none
        or (tester_id == user_id
          and not is_editor
          and is_open
          and before.profiles.get(tester_id)?.kitchen == held.kitchen
          and held.fee == saved.brief.fee
          and held.due == saved.brief.due)
    })
  })
}

pub fn claims_are_unaltered(before: State, after: State) -> Bool {
  after.recipes.all_changes(before.recipes, (_, was, now) => {
    earlier = was else return true
    earlier.claims.all((tester_id, held) => (claim_in(now, tester_id) else held) == held)
  })
}

pub fn others_keep_their_places(before: State, after: State, user_id: Str) -> Bool {
  after.recipes.all_changes(before.recipes, (_, was, now) => {
    earlier = was else return true
    earlier.claims.all(
      (tester_id, _) => tester_id == user_id or claim_in(now, tester_id) is not none
    )
  })
}

// A place is only freed by a change that leaves the rest of its recipe alone.
pub fn changed_recipes_keep_their_cooks(before: State, after: State) -> Bool {
  after.recipes.all_changes(before.recipes, (_, was, now) => {
    (was?.brief == now?.brief and was?.status == now?.status) or keeps_cooks(was, now)
  })
    and after.methods.all_changes(before.methods, (id, _, _) => {
      keeps_cooks(before.recipes.get(id), after.recipes.get(id))
    })
}

pub fn claimed_text_stays_put(before: State, after: State) -> Bool {
  after.recipes.all_changes(before.recipes, (_, was, now) => {
    not has_claims(now)
      or (was?.brief.ingredients == now?.brief.ingredients
        and was?.brief.minutes == now?.brief.minutes)
  })
    and after.methods.all_changes(before.methods, (id, was, now) => {
      was == now or not has_claims(after.recipes.get(id))
    })
}

fn has_claims(saved: Recipe?) -> Bool { saved is some(row) and row.claims.size > 0 }

fn keeps_cooks(was: Recipe?, now: Recipe?) -> Bool {
  earlier = was else return true
  earlier.claims.all((tester_id, _) => claim_in(now, tester_id) is not none)
}

fn claim_in(saved: Recipe?, tester_id: Str) -> Claim? { copy try (try saved).claims.get(tester_id) }

// ## Reports

pub fn writes_only_own_reports(before: State, after: State, user_id: Str) -> Bool {
  after.reports.all_changes(before.reports, (key, was, now) => {
    key.0 == user_id or not is_sending(was, now)
  })
}

pub fn reports_are_sent_in_turn(before: State, after: State) -> Bool {
  after.reports.all_changes(before.reports, (_, was, now) => {
    was is none or was?.review == :sent_back or not is_sending(was, now)
  })
}

// Whether the change does any part of what sending a report does.
fn is_sending(was: Report?, now: Report?) -> Bool {
  saved = now else return false
  was?.findings != saved.findings
    or was?.sent_at != saved.sent_at
    or (saved.review == :waiting and was?.review != :waiting)
}

pub fn reviews_are_independent(before: State, after: State, user_id: Str, is_editor: Bool) -> Bool {
  after.reports.all_changes(before.reports, (key, was, now) => {
    saved = now else return true
    (is_editor and key.0 != user_id)
      or (saved.review == :waiting and saved.question == was?.question)
  })
}

pub fn questions_come_with_sending_back(before: State, after: State) -> Bool {
  after.reports.all_changes(before.reports, (_, was, now) => {
    saved = now else return true
    if saved.review == :sent_back {
      saved.question is not none
    } else {
      saved.question == was?.question
    }
  })
}

pub fn questions_are_dated(before: State, after: State, at: Moment) -> Bool {
  after.reports.all_changes(before.reports, (_, was, now) => {
    saved = now else return true
    if saved.review == :sent_back { saved.asked_at == at } else { saved.asked_at == was?.asked_at }
  })
}

// A place can't go without its report, so this keeps both.
pub fn testers_have_time_to_answer(before: State, after: State, user_id: Str, at: Moment) -> Bool {
  after.reports.all_changes(before.reports, (key, was, now) => {
    asked_at = was?.asked_at else return true
    now is not none or key.0 == user_id or at >= asked_at + 168h
  })
}

pub fn reports_are_kept(before: State, after: State) -> Bool {
  after.reports.all_changes(before.reports, (_, was, now) => match was?.review {
    some(:accepted) => false
    some(:waiting) => now is not none
    some(:sent_back) | none => true
  })
}

pub fn reports_only_go_with_their_places(before: State, after: State) -> Bool {
  after.reports.all_changes(before.reports, (key, _, now) => {
    (tester_id, recipe_id) = key
    now is not none or claim_in(after.recipes.get(recipe_id), tester_id) is none
  })
}

// The owner decides which tester can read each part.
pub fn testers_own_their_reports(before: State, after: State) -> Bool {
  after.reports.all_changes(before.reports, (key, was, now) => {
    saved = now else return true
    (saved.findings.owner == key.0 or saved.findings == was?.findings)
      and (saved.question?.owner == key.0 or saved.question == was?.question)
  })
}

pub fn reports_have_claims(before: State, after: State) -> Bool {
  after.reports.all_changes(before.reports, (key, _, now) => {
    (tester_id, recipe_id) = key
    now is none or claim_in(after.recipes.get(recipe_id), tester_id) is not none
  })
    and after.recipes.all_changes(before.recipes, (recipe_id, was, now) => {
      earlier = was else return true
      earlier.claims.all((tester_id, _) => {
        claim_in(now, tester_id) is not none or not after.reports.has((tester_id, recipe_id))
      })
    })
}

// ## Payments

pub fn payments_are_earned(before: State, after: State, user_id: Str, is_editor: Bool) -> Bool {
  after.payments.all_changes(before.payments, (key, _, now) => {
    payment = now else return true
    (tester_id, recipe_id) = key
    is_editor
      and tester_id != user_id
      and after.reports.get(key)?.review == :accepted
      and claim_in(after.recipes.get(recipe_id), tester_id)?.fee == payment.amount
  })
}

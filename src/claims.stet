// Taking a place on a recipe, and freeing one.
import calls { Seen }
import time
import server/backend { Now, Tx, User }
import ../share/explanation { explain_places }
import ../share/kitchen { Kitchen }
import ../share/stage { Stage }
import ./access { Standing }
import ./account
import ./recipe { Claim, Recipe, Usd, has_passed }
import ./recipes { Listing }
import ./report { Findings, Review, in_utc }
import ./state { ClaimKey, State }
import ./tester_mail

// A claim, as it's shown to its tester and to editors. `due` is the tester's own date. It has
// `kept_until` while they still have time to answer a question.
pub data Assignment {
  recipe_id: Text,
  title: Text,
  due: time.Date,
  recipe_due: time.Date,
  stated_minutes: Int,
  tester_id: Text,
  tester_name: Text,
  kitchen: Kitchen,
  fee: Usd,
  claimed_at: Moment,
  stage: Stage,
  is_overdue: Bool,
  sent_at: Moment?,
  findings: Findings?,
  question: Text?,
  kept_until: Moment?,
}

pub fn Assignment.key(self) -> ClaimKey { (@tester_id, @recipe_id) }

table stage_of(review: Review?) -> Stage {
  none             => :cooking
  some(:waiting)   => :in_review
  some(:sent_back) => :sent_back
  some(:accepted)  => :accepted
}

pub fn assignment(
  db: State,
  user: User,
  now: Moment,
  recipe_id: Str,
  tester_id: Str,
) -> Assignment {
  spec posted = db.recipes.row(recipe_id)
  spec claimed_under = posted?.claims.get(tester_id)?.due
  spec reported = db.reports.row((tester_id, recipe_id))

  // A tester's date is the later of the recipe's when they claimed and its date now.
  claim if succeeds {
    posted is some(saved) and result.due == max(saved.brief.due, claimed_under else saved.brief.due)
  }

  // A place is kept for just the seven days after a question that's waiting for its tester.
  claim if succeeds {
    if reported?.review == :sent_back and reported?.asked_at is some(at) and now < at + 168h {
      result.kept_until == at + 168h
    } else {
      result.kept_until is none
    }
  }

  claim if succeeds {
    result.is_overdue
      == (result.stage is :cooking | :sent_back
        and result.kept_until is none
        and has_passed(result.due, now))
  }

  // Nobody is overdue before the date that they claimed under has passed.
  claim if succeeds and result.is_overdue and claimed_under is some(day) { has_passed(day, now) }

  (brief, held) = access.claim_on(db, user, recipe_id, tester_id)
  sent = db.reports.get((tester_id, recipe_id))
  stage: Stage = if db.payments.has((tester_id, recipe_id)) {
    :paid
  } else {
    stage_of(sent?.review)
  }

  due = held.report_by(brief)
  kept_until = if sent is some(saved) { saved.kept_until(now) } else { none }
  Assignment {
    recipe_id,
    title: brief.title,
    due,
    recipe_due: brief.due,
    stated_minutes: brief.minutes,
    tester_id,
    tester_name: account.name_of(db, tester_id),
    kitchen: held.kitchen,
    fee: held.fee,
    claimed_at: held.claimed_at,
    stage,
    is_overdue: stage.is_testers_turn() and kept_until is none and has_passed(due, now),
    sent_at: sent?.sent_at,
    findings: access.report_part(user, sent?.findings),
    question: access.report_part(user, sent?.question),
    kept_until,
  }
}

// An assignment, and whether this user gets the buttons for reviewing it.
pub data Card { held: Assignment, may_review: Bool }

pub fn card(db: State, user: User, now: Moment, recipe_id: Str, tester_id: Str) -> Card {
  Card {
    held: assignment(db, user, now, recipe_id, tester_id),
    may_review: access.may_review(user, tester_id),
  }
}

export query mine(user: User, db: State, now: Now) -> List<Assignment> {
  access.own_recipe_ids(db, user).map(id => assignment(db, user, now, id, user.id))
}

export query on_recipe(user: User, db: State, now: Now, id: Text) -> List<Card> {
  tester_ids = access.visible_testers(db, user, id)
  tester_ids
    .map(tester_id => card(db, user, now, id, tester_id))
    .sorted_by(it => it.held.claimed_at)
}

spec fn is_held(db: State, key: ClaimKey) -> Bool {
  db.recipes.row(key.1) is some(saved) and saved.claims.has(key.0)
}

// A Listing leaves out other people's claims, so they only stop this one if the rule says so.
export mutation take_place(user: User, edit db: State, now: Now, seen: Seen<Listing>) {
  spec asked = seen.value
  claim succeeds
    == ((old db).recipes.row(asked.id) is some(posted)
      and (posted.brief, posted.status) == (asked.brief, asked.status)
      and access.may_claim(old db, user, posted, now))
  claim if succeeds {
    every key: ClaimKey {
      is_held(db, key) == (is_held(old db, key) or key == (user.id, asked.id))
    }
  }

  id = seen.value.id
  saved = access.visible_recipe(db, user, id)
  if refusal(access.standing(db, user, saved, now), saved) is some(reason) {
    fail calls.invalid(reason)
  }

  seen.check_unchanged(Listing(id, saved))
  kitchen = access.own_kitchen(db, user) else panic("a tester with no kitchen was refused")
  made = Claim { kitchen, fee: saved.brief.fee, claimed_at: now, due: saved.brief.due }
  db.recipes.put(id, saved.with_claim(user.id, made))
}

// A tester gives their place back, or an editor releases it.
export mutation free_place(
  user: User,
  edit db: State,
  edit tx: Tx,
  now: Now,
  seen: Seen<Assignment>,
) {
  // The rules let an editor free anyone's place, so this says that it's the one that was asked for.
  claim if succeeds {
    every key: ClaimKey {
      is_held(db, key) == (is_held(old db, key) and key != seen.value.key())
    }
  }

  // This comes first, so that an editor who hasn't seen the latest question is told its date.
  freed = assignment(db, user, now, seen.value.recipe_id, seen.value.tester_id)
  if freed.tester_id != user.id and freed.kept_until is some(end) {
    fail calls.invalid(
      "They have until {in_utc(end)} to answer, and can't be released before then."
    )
  }

  seen.check_unchanged(freed)
  if not freed.stage.is_testers_turn() {
    fail calls.invalid("This place's report is in, so it can't be freed.")
  }

  db.reports.remove(freed.key())
  saved = access.visible_recipe(db, user, freed.recipe_id)
  db.recipes.put(freed.recipe_id, saved.without_claim(freed.tester_id))
  if freed.tester_id != user.id {
    tester_mail.tell_of_release(edit tx, freed.tester_id, freed.recipe_id, freed.title)
  }
}

fn refusal(standing: Standing, saved: Recipe) -> Text? {
  match standing {
    :needed | :welcome => none
    :held_for_others => explain_places(saved.brief.needs, saved.cooks())
    :full => "Every place is taken."
    :claimed => "You already have a place on this recipe."
    :closed => "This recipe isn't taking testers any more."
    :past_due => "This recipe's due date has passed."
    :no_kitchen => "Describe your kitchen before you claim a recipe."
    :editor => "Editors can't take testing places."
  }
}

// Taking a place in a round, and freeing one.
import calls { Seen }
import time
import server/backend { Now, Tx, User }
import ../share/explanation { explain_places }
import ../share/kitchen { Kitchen }
import ../share/round_name { RoundName }
import ../share/stage { Stage }
import ./access { TakenPlace, Standing }
import ./account
import ./recipes { Listing, check_latest }
import ./report { Exchange, Failure, Findings, QuestionState, Report, Review, in_utc }
import ./round { Claim, Round, Usd, has_passed }
import ./state { ClaimKey, State, round_of }
import ./tester_mail

// A report's latest question, if it isn't among those that have been answered.
pub data Question { words: Text, state: QuestionState }

// A claim, as it's shown to its tester and to editors. `due` is the tester's own date. It has
// `kept_until` while they still have time to answer a question.
pub data Assignment {
  recipe_id: Text,
  round: Int,
  title: Text,
  due: time.Date,
  round_due: time.Date,
  stated_minutes: Int,
  tester_id: Text,
  tester_name: Text,
  kitchen: Kitchen,
  fee: Usd,
  claimed_at: Moment,
  stage: Stage,
  is_overdue: Bool,
  sent_at: Moment?,
  findings: Findings?,
  question: Question?,
  kept_until: Moment?,
}

pub fn Assignment.key(self) -> ClaimKey { (@tester_id, @recipe_id, @round) }

table stage_of(review: Review?) -> Stage {
  none             => :cooking
  some(:waiting)   => :in_review
  some(:sent_back) => :sent_back
  some(:accepted)  => :accepted
}

fn question_of(user: User, sent: Report?) -> Question? {
  saved = try sent
  Question {
    words: try access.report_part(user, saved.question),
    state: try saved.question_state(),
  }
}

pub fn assignment_of(db: State, user: User, now: Moment, place: TakenPlace) -> Assignment {
  proved require place.is_in(db.rounds)

  spec posted = db.rounds.row(round_of(place.key))
  spec claimed_under = posted?.claims.get(place.key.0)?.due
  spec reported = db.reports.row(place.key)

  // A tester's date is the later of their round's when they claimed and its date now.
  claim posted is some(saved)
    and result.due == max(saved.brief.due, claimed_under else saved.brief.due)

  // Their report's time is compared with their own round's.
  claim result.stated_minutes == posted?.brief.minutes

  // A place is kept for just the seven days after a question that's waiting for its tester.
  claim if reported?.review == :sent_back and reported?.asked_at is some(at) and now < at + 168h {
    result.kept_until == at + 168h
  } else {
    result.kept_until is none
  }

  claim result.is_overdue
    == (result.stage is :cooking | :sent_back
      and result.kept_until is none
      and has_passed(result.due, now))

  // Nobody is overdue before the date that they claimed under has passed.
  claim if result.is_overdue and claimed_under is some(day) { has_passed(day, now) }

  ((tester_id, recipe_id, round), claimed) = (place.key, place.claimed)
  sent = db.reports.get(place.key)
  stage: Stage = if db.payments.has(place.key) { :paid } else { stage_of(sent?.review) }
  due = claimed.report_by(place.round_due)
  kept_until = if sent is some(saved) { saved.kept_until(now) } else { none }
  Assignment {
    recipe_id,
    round,
    title: place.name.title,
    due,
    round_due: place.round_due,
    stated_minutes: place.minutes,
    tester_id,
    tester_name: account.name_of(db, tester_id),
    kitchen: claimed.kitchen,
    fee: claimed.fee,
    claimed_at: claimed.claimed_at,
    stage,
    is_overdue: stage.is_testers_turn() and kept_until is none and has_passed(due, now),
    sent_at: sent?.sent_at,
    findings: access.report_part(user, sent?.findings),
    question: question_of(user, sent),
    kept_until,
  }
}

pub fn assignment_at(db: State, user: User, now: Moment, key: ClaimKey) -> Assignment {
  assignment_of(db, user, now, access.place_at(db.rounds, user, key))
}

// An assignment, and whether this user gets the buttons for reviewing it. `name` isn't in the
// assignment, so that starting a round doesn't stop a decision about that. Nor is `answered`, which
// could outgrow the request that carries a decision. A new answer changes `sent_at` anyway.
pub data Card {
  assignment: Assignment,
  answered: List<Exchange>,
  may_review: Bool,
  name: RoundName,
}

pub fn card(db: State, user: User, now: Moment, place: TakenPlace) -> Card {
  proved require place.is_in(db.rounds)

  Card {
    assignment: assignment_of(db, user, now, place),
    answered: access.exchanges(user, db.reports.get(place.key)),
    may_review: access.may_review(user, place.key.0),
    name: place.name,
  }
}

export query mine(user: User, db: State, now: Now) -> List<Card> {
  access.own_places(db.rounds, user).map(place => card(db, user, now, place))
}

export query on_recipe(user: User, db: State, now: Now, id: Text) -> List<Card> {
  access.visible_places(db.rounds, user, id).map(place => card(db, user, now, place))
}

spec fn is_taken(db: State, key: ClaimKey) -> Bool {
  db.rounds.row(round_of(key)) is some(saved) and saved.claims.has(key.0)
}

// A Listing leaves out other people's claims, so they only stop this one if the rule says so.
export mutation take_place(user: User, edit db: State, now: Now, seen: Seen<Listing>) {
  spec asked = seen.value
  claim succeeds
    == ((old db).rounds.row((asked.id, asked.round)) is some(posted)
      and (posted.brief, posted.status) == (asked.brief, asked.status)
      and access.may_claim(old db, user, posted, now))
  claim if succeeds {
    every key: ClaimKey {
      is_taken(db, key) == (is_taken(old db, key) or key == (user.id, asked.id, asked.round))
    }
  }

  round = seen.value.key()
  saved = access.visible_round(db.rounds, user, round)
  check_latest(round, saved)
  if refusal(access.standing(db, user, saved, now), saved) is some(reason) {
    fail calls.invalid(reason)
  }

  seen.check_unchanged(Listing(round, saved))
  kitchen = access.own_kitchen(db, user) else panic("a tester with no kitchen was refused")
  made = Claim { kitchen, fee: saved.brief.fee, claimed_at: now, due: saved.brief.due }
  db.rounds.put(round, saved.with_claim(user.id, made))
}

// A tester gives their place back, or an editor releases it.
export mutation free_place(
  user: User,
  edit db: State,
  edit tx: Tx,
  now: Now,
  seen: Seen<Assignment>,
) {
  // The rules let an editor free anyone's place, so this says that it's the one that was asked for.
  claim if succeeds {
    every key: ClaimKey {
      is_taken(db, key) == (is_taken(old db, key) and key != seen.value.key())
    }
  }

  // This comes first, so that an editor who hasn't seen the latest question is told its date.
  freed = assignment_at(db, user, now, seen.value.key())
  if freed.tester_id != user.id and freed.kept_until is some(end) {
    fail calls.invalid(
      "They have until {in_utc(end)} to answer, and can't be released before then."
    )
  }

  seen.check_unchanged(freed)
  if not freed.stage.is_testers_turn() {
    fail calls.invalid("This place's report is in, so it can't be freed.")
  }

  (tester_id, round) = (freed.tester_id, round_of(freed.key()))
  remember_failure(edit db, freed)
  db.reports.remove(freed.key())
  db.rounds.put(round, access.visible_round(db.rounds, user, round).without_claim(tester_id))
  if tester_id != user.id { tester_mail.tell_of_release(db, edit tx, freed.key()) }
}

fn remember_failure(edit db: State, freed: Assignment) {
  if freed.stage is :cooking { return }
  outcome = freed.findings?.outcome else panic("whoever may free a place can read its report")
  if outcome is :worked { return }

  (round, failure) = (round_of(freed.key()), Failure { outcome, kitchen: freed.kitchen })
  db.failures.put(round, (db.failures.get(round) else []) + [failure])
}

fn refusal(standing: Standing, saved: Round) -> Text? {
  match standing {
    :needed | :welcome => none
    :held_for_others => explain_places(saved.brief.needs, saved.cooks())
    :full => "Every place is taken."
    :claimed => "You already have a place on this recipe."
    :closed => "This recipe isn't taking testers any more."
    :past_due => "This recipe's due date has passed."
    :no_kitchen => "Describe your kitchen before you claim a recipe."
    :editor => "Editors can't take testing places."
  }
}

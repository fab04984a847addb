// Who may see and do what. Queries and mutations get their rows from these functions, and don't
// test the user themselves.
import calls
import time
import server/backend { User }
import server/private_rows { Private }
import ../share/kitchen { Kitchen }
import ../share/round_name { RoundName }
import ./naming { name_of_round }
import ./place_proofs
import ./report { Exchange, Failure, Report, Review }
import ./roles { is_editor }
import ./round { Claim, Lines, Round, RoundKey, has_passed, today }
import ./state { ClaimKey, database, Payment, Rounds, State, place_in, round_of }

pub fn check_editor(user: User) {
  if not is_editor(user.role) { fail calls.forbidden("That's only for editors.") }
}

pub fn own_kitchen(db: State, user: User) -> Kitchen? { db.profiles.get(user.id)?.kitchen }

// Leaves out those who can't claim, because they've been disabled or made editors.
pub fn testers_kitchens(db: State, user: User) -> List<Kitchen> {
  check_editor(user)
  testers = database.members().list().items.filter(it => not it.disabled and not is_editor(it.role))
  testers.filter_map(tester => db.profiles.get(tester.id)?.kitchen)
}

// What a private row holds, whoever owns it. Only claims can call this.
pub spec fn inside<T: Copy + Owned>(row: Private<T>?) -> T? {
  stored = try row
  stored.read(private_rows.read_as(stored.owner))
}

// ## Recipes

fn may_see(user: User, saved: Round) -> Bool { saved.status != :draft or is_editor(user.role) }

const not_on_the_board = "That recipe isn't on the board."

// To a tester, a draft is the same as a recipe that doesn't exist.
pub fn visible_round(rounds: Rounds, user: User, key: RoundKey) -> Round {
  if rounds.get(key) is some(saved) and may_see(user, saved) { return saved }
  fail calls.not_found(not_on_the_board)
}

// Every member may see these. The soonest due is first.
pub fn open_rounds(db: State, now: Moment) -> List<(RoundKey, Round)> {
  db.rounds.all_by(it => it.open_until).from(today(now)).map(row => (row.key(), row.value()))
}

pub spec fn has_place(rounds: Rounds, user: User, key: RoundKey) -> Bool {
  rounds.row(key) is some(saved) and saved.status != :draft and saved.claims.has(user.id)
}

// The newest comes first. A tester gets the latest, and each earlier one that has their place.
pub fn visible_rounds(rounds: Rounds, user: User, id: Str) -> List<(RoundKey, Round)> {
  claim if succeeds {
    every it in result {
      it.0.0 == id and identical(rounds.row(it.0), some(it.1)) and may_see(user, it.1)
    }
  }

  claim every number: Int {
    if rounds.row((id, number))?.status is some(:open | :closed) { succeeds }
  }

  claim if succeeds {
    every number: Int {
      if has_place(rounds, user, (id, number)) {
        any it in result { it.0.1 == number }
      }
    }
  }

  found = rounds.all().under(id).reversed().to_list().filter(((_, saved)) => {
    may_see(user, saved)
      and (saved.status != :superseded or saved.claims.has(user.id) or is_editor(user.role))
  })

  if found.is_empty() { fail calls.not_found(not_on_the_board) }
  found
}

// A tester reads one round at a time, so that they don't cook the wrong text.
pub fn compares_rounds(user: User) -> Bool { is_editor(user.role) }

pub fn latest_rounds(db: State, user: User) -> List<(RoundKey, Round)> {
  claim if succeeds {
    every it in result {
      identical(db.rounds.row(it.0), some(it.1)) and it.1.status != :superseded
    }
  }

  check_editor(user)
  db.rounds.all().to_list().filter(((_, saved)) => saved.status != :superseded)
}

pub fn round_to_edit(db: State, user: User, key: RoundKey) -> Round {
  check_editor(user)
  visible_round(db.rounds, user, key)
}

// Editors and a round's own testers are shown the method that was saved for it. Nobody else is
// shown any.
pub spec fn is_right_method(db: State, user: User, key: RoundKey, shown: Text?) -> Bool {
  saved = db.rounds.row(key)
  is_entitled = is_editor(user.role) or saved?.claims.has(user.id) == true
  match shown {
    some(text) => is_entitled and inside(db.methods.row(key)) == text
    none => not (is_entitled and saved is not none and db.is_valid())
  }
}

pub fn method(db: State, user: User, key: RoundKey) -> Lines? {
  claim is_right_method(db, user, key, result)

  if not is_editor(user.role) and not (try db.rounds.get(key)).claims.has(user.id) { return none }
  stored = try db.methods.get(key)
  copy try stored.read(private_rows.read_as(key.0))
}

// ## Claims

// How a user stands with a round. They may take a place if they're `needed` or `welcome`.
pub type Standing =
  | needed
  | welcome
  | held_for_others
  | full
  | claimed
  | closed
  | past_due
  | no_kitchen
  | editor

// The rules would all hold if every claim were refused, so this says exactly who may make one.
pub spec fn may_claim(db: State, user: User, saved: Round, now: Moment) -> Bool {
  not is_editor(user.role)
    and not saved.claims.has(user.id)
    and saved.status == :open
    and not has_passed(saved.brief.due, now)
    and db.profiles.row(user.id) is some(profile)
    and saved.brief.needs.admits(saved.cooks(), profile.kitchen)
}

pub fn standing(db: State, user: User, saved: Round, now: Moment) -> Standing {
  claim (result is :needed | :welcome) == may_claim(db, user, saved, now)
  claim (result is :needed)
    == (may_claim(db, user, saved, now)
      and db.profiles.row(user.id) is some(profile)
      and place_proofs.brings_whats_missing(saved.brief.needs, saved.cooks(), profile.kitchen))

  (needs, cooks) = (saved.brief.needs, saved.cooks())
  if saved.claims.has(user.id) { return :claimed }
  if saved.status != :open { return :closed }
  if has_passed(saved.brief.due, now) { return :past_due }
  if needs.places_left(cooks) == 0 { return :full }
  if is_editor(user.role) { return :editor }

  kitchen = own_kitchen(db, user) else return :no_kitchen
  if not needs.admits(cooks, kitchen) { return :held_for_others }
  if needs.is_helped_by(cooks, kitchen) { :needed } else { :welcome }
}

// A place that a tester has. That's their claim, with what it needs from its round and its recipe.
pub data TakenPlace {
  key: ClaimKey,
  claimed: Claim,
  name: RoundName,
  round_due: time.Date,
  minutes: Int,
}

pub fn TakenPlace.new(key: ClaimKey, claimed: Claim, name: RoundName, saved: Round) -> TakenPlace {
  TakenPlace { key, claimed, name, round_due: saved.brief.due, minutes: saved.brief.minutes }
}

pub spec fn TakenPlace.is_in(self, rounds: Rounds) -> Bool {
  rounds.row(round_of(@key)) is some(saved)
    and saved.claims.get(@key.0) == @claimed
    and (saved.brief.due, saved.brief.minutes) == (@round_due, @minutes)
}

fn may_see_claim(user: User, tester_id: Str) -> Bool {
  tester_id == user.id or is_editor(user.role)
}

pub fn place_at(rounds: Rounds, user: User, key: ClaimKey) -> TakenPlace {
  claim if succeeds { result.key == key and result.is_in(rounds) }

  saved = visible_round(rounds, user, round_of(key))
  if may_see_claim(user, key.0) and saved.claims.get(key.0) is some(claimed) {
    return TakenPlace(key, claimed, name_of_round(rounds, round_of(key)), saved)
  }

  or_moved = if saved.status is :superseded { ", or has moved to a newer round" } else { "" }
  fail calls.not_found("That place has been given back or released{or_moved}.")
}

pub fn own_places(rounds: Rounds, user: User) -> List<TakenPlace> {
  claim if succeeds {
    every place in result { place.key.0 == user.id and place.is_in(rounds) }
  }

  keys = rounds.all_with_key(it => it.tester, user.id).keys()
  keys.map(round => place_at(rounds, user, place_in(round, user.id)))
}

// The places in all of a recipe's rounds, in the order that they were claimed.
pub fn visible_places(rounds: Rounds, user: User, id: Str) -> List<TakenPlace> {
  claim if succeeds {
    every place in result {
      place.is_in(rounds) and (place.key.0 == user.id or is_editor(user.role))
    }
  }

  found = visible_rounds(rounds, user, id)
  latest = name_of_round(rounds, found[0].0)
  found
    .flat_map(((round, saved)) => {
      name = RoundName { ..latest, round: round.1 }
      saved.claims.map(
        (tester_id, claimed) => TakenPlace(place_in(round, tester_id), claimed, name, saved)
      )
    })
    .filter(place => may_see_claim(user, place.key.0))
    .sorted_by(place => place.claimed.claimed_at)
}

// A move takes a new place, which an editor can't do, even one who was a tester.
pub fn may_move(user: User, tester_id: Str) -> Bool {
  tester_id == user.id and not is_editor(user.role)
}

pub fn check_mover(user: User, tester_id: Str) {
  if tester_id != user.id {
    fail calls.forbidden("Only its own tester can move a place.")
  }

  if not may_move(user, tester_id) { fail calls.forbidden("Editors can't take testing places.") }
}

// ## Reports and payments

pub fn report_part<T: Copy + Owned>(user: User, part: Private<T>?) -> T? {
  claim (result is not none) == (part is some(it) and (is_editor(user.role) or it.owner == user.id))

  stored = try part
  reader = private_rows.read_as(if is_editor(user.role) { stored.owner } else { user.id })
  copy try stored.read(reader)
}

// A report's answered questions, oldest first.
pub fn exchanges(user: User, sent: Report?) -> List<Exchange> {
  claim if sent is some(saved)
      and saved.answered.all(it => is_editor(user.role) or it.owner == user.id) {
    result.size == saved.answered.size
      and every i in 0..result.size { inside(some(saved.answered[i])) == result[i] }
  }

  saved = sent else return []
  saved.answered.filter_map(it => report_part(user, some(it)))
}

// Editors are shown all of a round's failures, and testers none, not even their own.
pub fn failures(db: State, user: User, key: RoundKey) -> List<Failure> {
  if is_editor(user.role) { db.failures.get(key) else [] } else { [] }
}

pub fn reports_in(db: State, user: User, review: Review) -> List<ClaimKey> {
  check_editor(user)
  db.reports.all_with_key(it => it.review, review.name).keys()
}

// Whether the user may accept, question or pay for this tester's work.
pub fn may_review(user: User, tester_id: Str) -> Bool {
  is_editor(user.role) and tester_id != user.id
}

pub fn check_reviewer(user: User, tester_id: Str) {
  check_editor(user)
  if not may_review(user, tester_id) {
    fail calls.forbidden("Another editor has to deal with your own report.")
  }
}

pub fn all_payments(db: State, user: User) -> List<(ClaimKey, Payment)> {
  check_editor(user)
  db.payments.all().to_list()
}

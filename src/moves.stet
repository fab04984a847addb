// A tester moves their place from an earlier round to the latest.
import calls { Seen }
import time
import server/backend { Now, User }
import ../share/explanation { explain_places }
import ../share/round_name { RoundName }
import ./access { TakenPlace }
import ./roles { is_editor }
import ./round { Claim, Fee, Round, RoundKey, has_passed }
import ./state { ClaimKey, State, place_in, round_of }

// What a tester confirms. `from` and `to` are rounds, and the rest is what they would get. It
// leaves out the method, which a refusal mustn't give away.
pub data Move {
  tester_id: Text,
  recipe_id: Text,
  from: Int,
  to: Int,
  fee: Fee,
  due: time.Date,
  ingredients: Text,
  minutes: Int,
}

fn Move.new(place: TakenPlace, to: Int, latest: Round) -> Move {
  (tester_id, recipe_id, from) = place.key
  Move {
    tester_id,
    recipe_id,
    from,
    to,
    fee: max(place.claimed.fee, latest.brief.fee),
    due: max(place.claimed.report_by(place.round_due), latest.brief.due),
    ingredients: latest.brief.ingredients,
    minutes: latest.brief.minutes,
  }
}

fn Move.old_place(self) -> ClaimKey { (@tester_id, @recipe_id, @from) }

fn Move.new_round(self) -> RoundKey { (@recipe_id, @to) }

// The rules would all hold if every move were refused, so this says exactly which are taken.
pub spec fn is_allowed(db: State, user: User, now: Moment, move: Move) -> Bool {
  move.tester_id == user.id
    and not is_editor(user.role)
    and move.from < move.to
    and db.reports.row((user.id, move.recipe_id, move.from)) is none
    and db.rounds.row((move.recipe_id, move.from)) is some(earlier)
    and earlier.status != :draft
    and earlier.claims.get(user.id) is some(claimed)
    and db.rounds.row((move.recipe_id, move.to)) is some(latest)
    and latest.status == :open
    and not has_passed(latest.brief.due, now)
    and not latest.claims.has(user.id)
    and latest.brief.needs.admits(latest.cooks(), claimed.kitchen)
    and move.fee == max(claimed.fee, latest.brief.fee)
    and move.due
      == max(max(claimed.due else earlier.brief.due, earlier.brief.due), latest.brief.due)
    and (move.ingredients, move.minutes) == (latest.brief.ingredients, latest.brief.minutes)
}

spec fn claim_at(db: State, key: ClaimKey) -> Claim? {
  copy try (try db.rounds.row(round_of(key))).claims.get(key.0)
}

// The moves that this user could make now. `rounds` are one recipe's, with the latest first.
pub fn offers(db: State, user: User, now: Moment, rounds: [(RoundKey, Round)]) -> List<Move> {
  proved require every it in rounds {
    it.0.0 == rounds[0].0.0
      and identical(db.rounds.row(it.0), some(it.1))
      and (it.1.status != :draft or is_editor(user.role))
  }

  claim every move in result { is_allowed(db, user, now, move) }

  if not access.may_move(user, user.id) { return [] }

  ((_, to), latest) = rounds[0]
  rounds.map(round => offer(db, user, now, round, to, latest)).filter_map(it => it)
}

fn offer(
  db: State,
  user: User,
  now: Moment,
  round: (RoundKey, Round),
  to: Int,
  latest: Round,
) -> Move? {
  (key, saved) = round
  name = RoundName { title: latest.brief.title, round: key.1, latest: to }
  place = TakenPlace(place_in(key, user.id), try saved.claims.get(user.id), name, saved)
  if refusal(db, now, place, to, latest) is none { Move(place, to, latest) } else { none }
}

export mutation move_place(user: User, edit db: State, now: Now, seen: Seen<Move>) {
  spec was = seen.value.old_place()
  spec next = (user.id, seen.value.recipe_id, seen.value.to)
  claim succeeds == is_allowed(old db, user, now, seen.value)
  claim if fails { identical(db, old db) }

  // It swaps one place for another, on the confirmed terms, and changes nobody else's.
  claim identical(db, State { ..old db, rounds: db.rounds })
  claim if succeeds {
    claim_at(db, was) is none
      and claim_at(db, next) is some(made)
      and made.kitchen == claim_at(old db, was)?.kitchen
      and made.fee == seen.value.fee
      and made.due == seen.value.due
      and every key: ClaimKey {
        key == was or key == next or claim_at(db, key) == claim_at(old db, key)
      }
  }

  // They lose no money and no time, whatever date the new round is later given.
  claim if succeeds {
    claim_at(old db, was) is some(claimed)
      and (old db).rounds.row(round_of(was)) is some(earlier)
      and claim_at(db, next) is some(made)
      and made.fee >= claimed.fee
      and every day: time.Date { made.report_by(day) >= claimed.report_by(earlier.brief.due) }
  }

  asked = seen.value
  access.check_mover(user, asked.tester_id)
  place = access.place_at(db.rounds, user, asked.old_place())
  latest = access.visible_round(db.rounds, user, asked.new_round())
  if refusal(db, now, place, asked.to, latest) is some(reason) { fail calls.invalid(reason) }

  move = Move(place, asked.to, latest)
  seen.check_unchanged(
    move,
    message: "Round {move.to} has been changed, so your place hasn't moved. Check it and try again.",
  )

  left = round_of(place.key)
  made = Claim { kitchen: place.claimed.kitchen, fee: move.fee, claimed_at: now, due: move.due }
  db.rounds.put(left, access.visible_round(db.rounds, user, left).without_claim(user.id))
  db.rounds.put(move.new_round(), latest.with_claim(user.id, made))
}

fn refusal(db: State, now: Moment, place: TakenPlace, to: Int, latest: Round) -> Text? {
  ((tester_id, _, from), kitchen) = (place.key, place.claimed.kitchen)
  (needs, cooks) = (latest.brief.needs, latest.cooks())
  if to <= from { return "A place can only move to a newer round." }
  if db.reports.has(place.key) { return "You've sent this place's report, so it can't move." }
  if latest.status is :superseded { return "Round {to} isn't the latest round any more." }
  if latest.status != :open { return "Round {to} isn't taking testers any more." }
  if has_passed(latest.brief.due, now) { return "Round {to}'s due date has passed." }
  if latest.claims.has(tester_id) { return "You already have a place in round {to}." }
  if needs.admits(cooks, kitchen) { return none }

  cook = "{kitchen.stove.cook} ({kitchen.experience.name})"
  "Round {to} has no place for you as {cook}. {explain_places(needs, cooks)}"
}

// A tester moves their place from an earlier round to the latest.
import calls { Seen }
import time
import server/backend { Now, User }
import ../share/explanation { explain_places }
import ./access { HeldPlace }
import ./recipe { Claim, Fee, Round, RoundKey, has_passed }
import ./state { ClaimKey, State, place_in, round_of }

// What a tester confirms. `from` and `to` are rounds, and the rest is what they would get. It
// leaves out the method, which a refusal mustn't give away.
pub data Move {
  tester_id: Text,
  recipe_id: Text,
  from: Int,
  to: Int,
  fee: Fee,
  due: time.Date,
  ingredients: Text,
  minutes: Int,
}

fn Move.new(place: HeldPlace, to: Int, latest: Round) -> Move {
  (tester_id, recipe_id, from) = place.key
  Move {
    tester_id,
    recipe_id,
    from,
    to,
    fee: max(place.held.fee, latest.brief.fee),
    due: max(place.held.report_by(place.round_due), latest.brief.due),
    ingredients: latest.brief.ingredients,
    minutes: latest.brief.minutes,
  }
}

fn Move.old_place(self) -> ClaimKey { (@tester_id, @recipe_id, @from) }

fn Move.new_round(self) -> RoundKey { (@recipe_id, @to) }

// The moves that this user could make now. `rounds` are one recipe's, with the latest first.
pub fn offers(db: State, user: User, now: Moment, rounds: [(RoundKey, Round)]) -> List<Move> {
  if not access.may_move(user, user.id) { return [] }

  ((_, to), latest) = rounds[0]
  rounds.filter_map(((round, saved)) => {
    held = try saved.claims.get(user.id)
    place = HeldPlace(place_in(round, user.id), held, latest.brief.title, saved)
    if refusal(db, now, place, to, latest) is none { Move(place, to, latest) } else { none }
  })
}

export mutation move_place(user: User, edit db: State, now: Now, seen: Seen<Move>) {
  asked = seen.value
  access.check_mover(user, asked.tester_id)
  place = access.place_at(db.rounds, user, asked.old_place())
  latest = access.visible_round(db.rounds, user, asked.new_round())
  if refusal(db, now, place, asked.to, latest) is some(reason) { fail calls.invalid(reason) }

  move = Move(place, asked.to, latest)
  seen.check_unchanged(
    move,
    message: "Round {move.to} has been changed, so your place hasn't moved. Check it and try again.",
  )

  left = round_of(place.key)
  made = Claim { kitchen: place.held.kitchen, fee: move.fee, claimed_at: now, due: move.due }
  db.rounds.put(left, access.visible_round(db.rounds, user, left).without_claim(user.id))
  db.rounds.put(move.new_round(), latest.with_claim(user.id, made))
}

fn refusal(db: State, now: Moment, place: HeldPlace, to: Int, latest: Round) -> Text? {
  ((tester_id, _, from), kitchen) = (place.key, place.held.kitchen)
  (needs, cooks) = (latest.brief.needs, latest.cooks())
  if to <= from { return "A place can only move to a newer round." }
  if db.reports.has(place.key) { return "You've sent this place's report, so it can't move." }
  if latest.status is :superseded { return "Round {to} isn't the latest round any more." }
  if latest.status != :open { return "Round {to} isn't taking testers any more." }
  if has_passed(latest.brief.due, now) { return "Round {to}'s due date has passed." }
  if latest.claims.has(tester_id) { return "You already have a place in round {to}." }
  if needs.admits(cooks, kitchen) { return none }

  cook = "{kitchen.stove.cook} ({kitchen.experience.name})"
  "Round {to} has no place for you as {cook}. {explain_places(needs, cooks)}"
}

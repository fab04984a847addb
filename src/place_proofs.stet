// Proves that the counting in share/places.stet means what the brief asks for. A claim is accepted
// if some later cooks could still complete the round, and is refused if none could.
import ../share/drawing { Place, held_places, lay_out }
import ../share/explanation { explain_places }
import ../share/kitchen { Kitchen, Stove }
import ../share/places { Needs }
import ./round { Round }

// What the editor wants in the end, said without any of the rule's own functions.
spec fn is_complete(needs: Needs, cooks: [Kitchen]) -> Bool {
  cooks.size <= needs.places
    and (every stove in needs.stoves {
      any cook in cooks { cook.stove == stove }
    })
    and (if needs.wants_beginner {
      any cook in cooks { cook.experience == :beginner }
    })
}

pub proof fn a_full_round_is_complete(needs: Needs, cooks: [Kitchen]) {
  claim if needs.can_be_met(cooks) and cooks.size >= needs.places { is_complete(needs, cooks) }
}

// In whatever order the cooks of a complete round arrive, each of them is let in.
pub proof fn nobody_is_refused_needlessly(needs: Needs, cooks: [Kitchen], at: Size) {
  require at < cooks.size and is_complete(needs, cooks)
  claim needs.admits(cooks[..at], cooks[at])

  if at + 1 < cooks.size { nobody_is_refused_needlessly(needs, cooks, at + 1) }
}

// While there's a place left, some kind of kitchen may take it.
pub proof fn a_round_is_never_stuck(needs: Needs, cooks: [Kitchen]) {
  require needs.can_be_met(cooks) and cooks.size < needs.places
  claim any stove: Stove {
    needs.admits(cooks, Kitchen { stove, experience: :beginner })
  }
}

// The board calls the places beyond the shortfall "open to anyone", and they are.
pub proof fn spare_places_are_open_to_anyone(needs: Needs, cooks: [Kitchen], newcomer: Kitchen) {
  claim if needs.shortfall(cooks) < needs.places_left(cooks) { needs.admits(cooks, newcomer) }
}

// The harm to avoid, said of the saved claims themselves: the publisher pays for more testers than
// it offered places, or pays for them all and still lacks a kitchen.
pub proof fn the_fees_buy_every_kitchen(saved: Round) {
  spec needs = saved.brief.needs
  claim saved.claims.size <= needs.places
  claim if saved.claims.size == needs.places {
    is_complete(needs, saved.claims.values().map(claimed => claimed.kitchen))
  }
}

// ## What testers are shown

spec fn is_stove_missing(needs: Needs, cooks: [Kitchen], stove: Stove) -> Bool {
  needs.stoves.has(stove) and cooks.all(cook => cook.stove != stove)
}

spec fn is_beginner_missing(needs: Needs, cooks: [Kitchen]) -> Bool {
  needs.wants_beginner and cooks.all(cook => cook.experience != :beginner)
}

pub spec fn brings_whats_missing(needs: Needs, cooks: [Kitchen], newcomer: Kitchen) -> Bool {
  is_stove_missing(needs, cooks, newcomer.stove)
    or (newcomer.experience == :beginner and is_beginner_missing(needs, cooks))
}

pub proof fn every_place_is_drawn(needs: Needs, cooks: [Kitchen]) {
  require needs.can_be_met(cooks)

  spec drawn = lay_out(needs, cooks)
  claim drawn.size == needs.places
  claim every i in 0..drawn.size { (drawn[i].use == :taken) == (i < cooks.size) }
  claim every i in 0..cooks.size {
    drawn[i].stove == cooks[i].stove and drawn[i].is_beginner == (cooks[i].experience == :beginner)
  }
}

pub proof fn places_are_held_for_just_whats_missing(needs: Needs, cooks: [Kitchen], stove: Stove) {
  require needs.can_be_met(cooks)

  spec held = lay_out(needs, cooks).filter(place => place.use == :held)
  claim held.count(place => place.stove == stove)
    == (if is_stove_missing(needs, cooks, stove) { 1 } else { 0 })

  // The beginner could have any of several held places, so only a single one is marked as theirs.
  claim if is_beginner_missing(needs, cooks) { held.size > 0 }
  claim every place in held {
    place.is_beginner == (is_beginner_missing(needs, cooks) and held.size == 1)
      and (place.stove is not none or place.is_beginner)
  }

  spec missing = needs.missing_stoves(cooks)
  prove identical(held, held_places(needs, cooks))
  prove missing.count(it => it == stove) == (if needs.lacks_stove(cooks, stove) { 1 } else { 0 })
  prove held.count(place => place.stove == stove) == missing.count(it => it == stove)
}

// Whether a tester with this kitchen would think that the place could be theirs.
spec fn invites(place: Place, kitchen: Kitchen) -> Bool {
  place.use != :taken
    and (place.stove is none or place.stove == kitchen.stove)
    and (if place.is_beginner { kitchen.experience == :beginner })
}

pub proof fn the_drawing_shows_who_is_let_in(needs: Needs, cooks: [Kitchen], newcomer: Kitchen) {
  require needs.can_be_met(cooks)
  claim needs.admits(cooks, newcomer)
    == lay_out(needs, cooks).any(place => invites(place, newcomer))

  spec drawn = lay_out(needs, cooks)
  spec held = held_places(needs, cooks)
  prove held.size == needs.shortfall(cooks)
  if held.size < needs.places_left(cooks) {
    prove invites(drawn[cooks.size], newcomer)
  } else {
    prove needs.admits(cooks, newcomer) == held.any(place => invites(place, newcomer))
  }
}

// There are few enough ways to choose these three that share/explanation.tests reads the words for
// each, and so for every round.
pub proof fn the_words_depend_only_on_whats_left(
  needs: Needs,
  cooks: [Kitchen],
  other: Needs,
  other_cooks: [Kitchen],
) {
  require needs.places - cooks.size == other.places - other_cooks.size
  require every stove: Stove {
    is_stove_missing(needs, cooks, stove) == is_stove_missing(other, other_cooks, stove)
  }

  require is_beginner_missing(needs, cooks) == is_beginner_missing(other, other_cooks)
  claim explain_places(needs, cooks) == explain_places(other, other_cooks)
}

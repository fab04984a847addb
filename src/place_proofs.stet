// Proves that the counting in share/places.stet means what the brief asks for. A claim is accepted
// if some later cooks could still complete the recipe, and is refused if none could.
import ../share/kitchen { Kitchen, Stove }
import ../share/places { Needs }
import ./recipe { Recipe }

// What the editor wants in the end, said without any of the rule's own functions.
spec fn is_complete(needs: Needs, cooks: [Kitchen]) -> Bool {
  cooks.size <= needs.places
    and (every stove in needs.stoves {
      any cook in cooks { cook.stove == stove }
    })
    and (if needs.wants_beginner {
      any cook in cooks { cook.experience == :beginner }
    })
}

pub proof fn a_full_recipe_is_complete(needs: Needs, cooks: [Kitchen]) {
  claim if needs.can_be_met(cooks) and cooks.size >= needs.places { is_complete(needs, cooks) }
}

// In whatever order the cooks of a complete recipe arrive, each of them is let in.
pub proof fn nobody_is_refused_needlessly(needs: Needs, cooks: [Kitchen], at: Size) {
  require at < cooks.size and is_complete(needs, cooks)
  claim needs.admits(cooks[..at], cooks[at])

  if at + 1 < cooks.size { nobody_is_refused_needlessly(needs, cooks, at + 1) }
}

// While there's a place left, some kind of kitchen may take it.
pub proof fn a_recipe_is_never_stuck(needs: Needs, cooks: [Kitchen]) {
  require needs.can_be_met(cooks) and cooks.size < needs.places
  claim any stove: Stove {
    needs.admits(cooks, Kitchen { stove, experience: :beginner })
  }
}

// The board calls the places beyond the shortfall "open to anyone", and they are.
pub proof fn spare_places_are_open_to_anyone(needs: Needs, cooks: [Kitchen], newcomer: Kitchen) {
  claim if needs.shortfall(cooks) < needs.places_left(cooks) { needs.admits(cooks, newcomer) }
}

// The harm to avoid, said of the saved claims themselves: the publisher pays for more testers than
// it offered places, or pays for them all and still lacks a kitchen.
pub proof fn the_fees_buy_every_kitchen(saved: Recipe) {
  spec needs = saved.brief.needs
  claim saved.claims.size <= needs.places
  claim if saved.claims.size == needs.places {
    is_complete(needs, saved.claims.values().map(held => held.kitchen))
  }
}

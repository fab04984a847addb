// The places that the page draws for a round: the taken ones, then those that anyone may have, and
// last those that are held.
import ./kitchen { Kitchen, Stove }
import ./places { Needs }

pub type Use = taken | open | held
pub data Place { use: Use, stove: Stove? = none, is_beginner: Bool = false }

pub fn lay_out(needs: Needs, cooks: [Kitchen]) -> List<Place> {
  taken =
    cooks.map(cook => Place { use: :taken, stove: cook.stove, is_beginner: cook.is_beginner() })
  held = held_places(needs, cooks)
  taken + List.filled(needs.places_left(cooks) - held.size, Place { use: :open }) + held
}

// While several stoves are missing, any of their cooks could be the beginner, so none is marked.
pub fn held_places(needs: Needs, cooks: [Kitchen]) -> List<Place> {
  stoves = needs.missing_stoves(cooks)
  is_beginner = needs.lacks_beginner(cooks) and stoves.size <= 1
  if stoves.is_empty() and is_beginner { return [Place { use: :held, is_beginner }] }
  stoves.map(stove => Place { use: :held, stove, is_beginner })
}

// `is_open` is whether its round is taking testers.
pub fn Place.label(self, is_open: Bool) -> Text {
  cook: Text = match (@stove, @is_beginner) {
    (some(stove), true) => "{stove.cook} who is a beginner"
    (some(stove), false) => stove.cook
    (none, _) => "a beginner"
  }

  match @use {
    :taken => "Taken by {cook}"
    :open => if is_open { "Open to anyone" } else { "Empty" }
    :held => if is_open { "Held for {cook}" } else { "Missing {cook}" }
  }
}

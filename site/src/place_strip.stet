// Draws a recipe's places as a row of burners: the taken ones, then those that anyone may have, and
// last those that are held.
import icons { Icon }
import ../../share/kitchen { Kitchen, Stove }
import ../../share/places { Needs }
import ./kitchen_icons { stove_icon }

type Use = taken | open | held
data Place { use: Use, stove: Stove? = none, is_beginner: Bool = false }

fn lay_out(needs: Needs, cooks: [Kitchen]) -> List<Place> {
  taken =
    cooks.map(cook => Place { use: :taken, stove: cook.stove, is_beginner: cook.is_beginner() })
  held = held_places(needs, cooks)
  taken + List.filled(needs.places_left(cooks) - held.size, Place { use: :open }) + held
}

// While several stoves are missing, any of their cooks could be the beginner, so none is marked.
fn held_places(needs: Needs, cooks: [Kitchen]) -> List<Place> {
  stoves = needs.missing_stoves(cooks)
  is_beginner = needs.lacks_beginner(cooks) and stoves.size <= 1
  if stoves.is_empty() and is_beginner { return [Place { use: :held, is_beginner }] }
  stoves.map(stove => Place { use: :held, stove, is_beginner })
}

fn Place.label(self) -> Text {
  cook: Text = match (@stove, @is_beginner) {
    (some(stove), true) => "{stove.cook} who is a beginner"
    (some(stove), false) => stove.cook
    (none, _) => "a beginner"
  }

  match @use {
    :taken => "Taken by {cook}"
    :open => "Open to anyone"
    :held => "Held for {cook}"
  }
}

pub view PlaceStrip(needs: Needs, cooks: [Kitchen]) {
  <ul class="places" aria-label="Testing places">
    for i, place in lay_out(needs, cooks) key i {
      <li data-tip={place.label()}><Burner place={place}/></li>
    }
  </ul>
}

view Burner(place: Place) {
  <span class="place {place.use.name}" role="img" aria-label={place.label()}>
    if place.stove is some(stove) {
      <span class="disc stove-{stove.name}"><Icon name={stove_icon(stove)}/></span>
    }
    if place.is_beginner {
      <span class="disc beginner"><Icon name={icons.sprout}/></span>
    }
    if place.use is :open { <span class="disc"></span> }
  </span>
}

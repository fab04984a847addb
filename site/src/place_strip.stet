// Draws a recipe's places as a row of burners.
import icons { Icon }
import ../../share/drawing { Place, lay_out }
import ../../share/kitchen { Kitchen }
import ../../share/places { Needs }
import ./kitchen_icons { stove_icon }

pub view PlaceStrip(needs: Needs, cooks: [Kitchen]) {
  <ul class="places" aria-label="Testing places">
    for i, place in lay_out(needs, cooks) key i {
      <li data-tip={place.label()}><Burner place={place}/></li>
    }
  </ul>
}

view Burner(place: Place) {
  <span class="place {place.use.name}" role="img" aria-label={place.label()}>
    if place.stove is some(stove) {
      <span class="disc stove-{stove.name}"><Icon name={stove_icon(stove)}/></span>
    }
    if place.is_beginner {
      <span class="disc beginner"><Icon name={icons.sprout}/></span>
    }
    if place.use is :open { <span class="disc"></span> }
  </span>
}

// Draws a round's places as a row of burners.
import icons { Icon }
import ../../share/drawing { Place, lay_out }
import ../../share/kitchen { Kitchen }
import ../../share/places { Needs }
import ./kitchen_icons { stove_icon }

pub view PlaceStrip(needs: Needs, cooks: [Kitchen], is_open: Bool) {
  <ul class="places" aria-label="Testing places" style.--half={needs.places.ceil_div(2)}>
    for i, place in lay_out(needs, cooks) key i {
      label = place.label(is_open)
      <li data-tip={label}><Burner place={place} label={label}/></li>
    }
  </ul>
}

view Burner(place: Place, label: Str) {
  <span class="place {place.use.name}" role="img" aria-label={label}>
    if place.stove is some(stove) {
      <span class="disc stove-{stove.name}"><Icon name={stove_icon(stove)}/></span>
    }
    if place.is_beginner {
      <span class="disc beginner"><Icon name={icons.sprout}/></span>
    }
    if place.use is :open { <span class="disc"></span> }
  </span>
}

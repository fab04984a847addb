// Each kind of kitchen has the same picture and color wherever it appears.
import icons { Icon }
import ../../share/kitchen { Experience, Stove }

pub table stove_icon(stove: Stove) -> icons.Drawing {
  :gas       => icons.flame
  :induction => icons.magnet
  :coil      => icons.shell
  :ceramic   => icons.disc_2
  :wood      => icons.flame_kindling
}

pub table experience_icon(experience: Experience) -> icons.Drawing {
  :beginner  => icons.sprout
  :confident => icons.utensils
  :expert    => icons.chef_hat
}

pub view StoveDisc(stove: Stove) {
  <span class="disc stove-{stove.name}"><Icon name={stove_icon(stove)}/></span>
}

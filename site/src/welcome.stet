// What a visitor sees: the idea of the board, beside the form for signing in.
import ../../share/explanation { explain_places }
import ../../share/kitchen { Kitchen }
import ../../share/places { Needs }
import ./place_strip { PlaceStrip }
import ./sign_in { SignInForm }

const example_needs = Needs { places: 5, stoves: [:gas, :induction, :coil], wants_beginner: true }

const example_cooks: List<Kitchen> = [
  Kitchen { stove: :gas, experience: :beginner },
  Kitchen { stove: :ceramic, experience: :expert },
]

pub view Welcome() {
  <main class="welcome">
    <div class="stack">
      <p class="book">"Paid recipe testing for home cooks"</p>
      <h1>"Test Kitchens Wanted"</h1>
      <p class="headnote">
        "Before a recipe is printed, it has to work in kitchens like yours. Cook one, tell us how it went, and get paid."
      </p>
      <div class="card stack">
        <h2>"We save the last places for the kitchens that a recipe hasn't been tried in."</h2>
        <PlaceStrip needs={example_needs} cooks={example_cooks} is_open={true}/>
        <p class="muted">{explain_places(example_needs, example_cooks)}</p>
      </div>
    </div>
    <SignInForm/>
  </main>
}

// Where a tester describes their stove and their experience.
import editing { Draft }
import icons { Icon }
import router
import widgets/toasts
import ../../share/kitchen { Experience, Stove }
import ../../src/kitchens
import ./kitchen_icons { StoveDisc, experience_icon }
import ./layout { Shell }

fn next_screen(recipe: Text?) -> Href {
  id = recipe else return "/"
  address: Href = "/recipes/{id}"
  if address.is_valid() { address } else { "/" }
}

// `recipe` is the one that they were about to claim, if any.
view KitchenScreen(recipe: Text? = none) at "/kitchen" in Shell {
  live saved = await Server.kitchens.mine()
  var draft = Draft.of(@saved)

  <title>"My kitchen"</title>
  <hgroup>
    <h1>"My kitchen"</h1>
    <p>"Tell us once. Each recipe saves places for the kinds of kitchen that it still needs."</p>
  </hgroup>
  <form
    class="roomy"
    edits={edit @draft}
    key={1}
    on.submit={
      await Server.kitchens.describe(form)
      toasts.show("Your kitchen is saved.", kind: :success)
      router.push(next_screen(recipe))
    }
  >
    <fieldset>
      <legend>"Which stove will you test on?"</legend>
      <div class="tiles">
        for stove in Stove.all {
          <label class="tile">
            <input
              type="radio"
              aria-label={stove.label}
              value={stove.name}
              checked={edit @draft.stove}
            />
            <StoveDisc stove={stove}/>
            <strong>{stove.label}</strong>
            <small>{stove.hint}</small>
          </label>
        }
      </div>
    </fieldset>
    <fieldset>
      <legend>"How much have you cooked?"</legend>
      <div class="tiles">
        for experience in Experience.all {
          <label class="tile">
            <input
              type="radio"
              aria-label={experience.label}
              value={experience.name}
              checked={edit @draft.experience}
            />
            <span class="disc" class.beginner={experience is :beginner}>
              <Icon name={experience_icon(experience)}/>
            </span>
            <strong>{experience.label}</strong>
            <small>{experience.hint}</small>
          </label>
        }
      </div>
    </fieldset>
    <div class="row">
      <button class="primary">"Save my kitchen"</button>
      if @saved is not none {
        <p class="muted">
          "Places that you already hold keep the kitchen that you claimed them with."
        </p>
      }
    </div>
  </form>
}

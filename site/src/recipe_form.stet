// The fields that an editor fills in for a recipe, beside a preview of its places.
import editing { Draft }
import icons { Icon }
import ../../share/explanation { explain_places, explain_too_few }
import ../../share/kitchen { Kitchen, Stove }
import ../../share/places { Needs }
import ../../src/recipes { Manuscript }
import ./kitchen_icons { StoveDisc }
import ./layout { Field, TextBox }
import ./place_strip { PlaceStrip }

// `pool` has every tester's kitchen, `cooks` already have places, and `children` are the form's
// buttons.
pub view RecipeFields(
  edit draft: Draft<Manuscript>,
  pool: [Kitchen],
  cooks: [Kitchen],
  children: view(),
) {
  <div class="with-aside">
    <div class="stack">
      <div class="card stack">
        <h2>"The recipe"</h2>
        <Field label="Title" value={edit @draft.brief.title} required/>
        <div class="columns fields">
          <Field label="Book" value={edit @draft.brief.book} required/>
          <Field label="Minutes to make" type="number" value={edit @draft.brief.minutes} required/>
        </div>
        <TextBox label="What should testers watch for?" value={edit @draft.brief.summary}/>
        <TextBox label="Ingredients, one to a line" value={edit @draft.brief.ingredients} required/>
        <TextBox label="Method, one step to a line" value={edit @draft.method} required/>
      </div>
      <div class="card stack">
        <h2>"The test"</h2>
        <div class="columns fields">
          <Field label="Fee in dollars" inputmode="decimal" value={edit @draft.brief.fee} required/>
          <Field label="Places" type="number" value={edit @draft.brief.needs.places} required/>
          <Field label="Reports due" type="date" value={edit @draft.brief.due} required/>
        </div>
        <RequirementTiles needs={edit @draft.brief.needs} pool={pool}/>
      </div>
    </div>
    <aside class="card stack">
      <h2>"What testers will see"</h2>
      <Preview needs={@draft.brief.needs.value()} cooks={cooks}/>
      children()
    </aside>
  </div>
}

view RequirementTiles(edit needs: Draft<Needs>, pool: [Kitchen]) {
  <fieldset>
    <legend>"Who must be among the cooks?"</legend>
    <div class="tiles compact">
      for stove in Stove.all {
        <label class="tile">
          <input
            type="checkbox"
            aria-label={stove.label}
            value={stove.name}
            checked={edit @needs.stoves}
          />
          <StoveDisc stove={stove}/>
          <strong>{stove.label}</strong>
          <TesterCount count={pool.count(cook => cook.stove == stove)}/>
        </label>
      }
      <label class="tile">
        <input type="checkbox" aria-label="Beginner" checked={edit @needs.wants_beginner}/>
        <span class="disc beginner"><Icon name={icons.sprout}/></span>
        <strong>"Beginner"</strong>
        <TesterCount count={pool.count(cook => cook.is_beginner())}/>
      </label>
    </div>
  </fieldset>
}

view TesterCount(count: Int) { <small>{count.with_noun("tester", "testers")}</small> }

view Preview(needs: Needs?, cooks: [Kitchen]) {
  if needs is some(chosen) {
    if explain_too_few(chosen, cooks) is some(reason) {
      <p class="alert warning">{reason}</p>
    } else {
      <PlaceStrip needs={chosen} cooks={cooks} is_open={true}/>
      <p class="explanation">{explain_places(chosen, cooks)}</p>
    }
  } else {
    <p class="muted">"Enter from 1 to 24 places to see which would be held."</p>
  }
}

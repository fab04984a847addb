// A round's fee, requirements and places, and the button that claims one.
import calls
import icons { Icon }
import locale
import widgets/dialog
import widgets/toasts
import ../../share/explanation { explain_places }
import ../../share/kitchen { Kitchen, Stove }
import ../../share/places { Needs }
import ../../src/board { Posting }
import ../../src/claims { Assignment }
import ../../src/moves { Move }
import ./formats { dollars }
import ./place_strip { PlaceStrip }
import ./report_parts { what_is_remembered }

pub view PlacesPanel(posting: Posting, own: Assignment?, moves: [Move]) {
  live brief = posting.listing.brief

  <aside class="card stack">
    <p>
      <span class="fee">{dollars(posting.fee)}</span>
      <span class="muted">
        if own is none { " for an accepted report" } else { " is your fee" }
      </span>
    </p>
    <PlaceStrip needs={@brief.needs} cooks={posting.cooks} is_open={posting.is_open}/>
    <p class="explanation">{outlook(posting)}</p>
    <Requirements needs={@brief.needs} cooks={posting.cooks} is_open={posting.is_open}/>
    if own is some(assignment) {
      <OwnPlace assignment={assignment} is_open={posting.is_open} key={assignment.round}/>
    } else {
      <ClaimButton posting={posting} moves={moves}/>
    }
  </aside>
}

fn outlook(posting: Posting) -> Text {
  if posting.is_open {
    return explain_places(posting.listing.brief.needs, posting.cooks)
  }

  match posting.listing.status {
    :draft => "Testers can't see this recipe until it's posted."
    :closed => "This recipe isn't taking new testers."
    :superseded => "There's a newer round, so this one isn't taking new testers."
    :open => "This recipe's due date has passed, so it isn't taking new testers."
  }
}

view Requirements(needs: Needs, cooks: [Kitchen], is_open: Bool) {
  <ul class="requirements" aria-label="Requirements">
    for stove in Stove.all if needs.stoves.has(stove) {
      <Requirement
        label="{stove.label} stove"
        is_met={not needs.lacks_stove(cooks, stove)}
        is_open={is_open}
      />
    }
    if needs.wants_beginner {
      <Requirement label="A beginner" is_met={not needs.lacks_beginner(cooks)} is_open={is_open}/>
    }
  </ul>
}

view Requirement(label: Str, is_met: Bool, is_open: Bool) {
  <li class.met={is_met}>
    <Icon name={if is_met { icons.circle_check } else { icons.circle_dashed }}/>
    "{label} "
    <small>
      if is_met { "found" } else if is_open { "still wanted" } else { "missing" }
    </small>
  </li>
}

fn cost_of_claiming(posting: Posting, moves: [Move]) -> Text {
  terms = "which pays {dollars(posting.fee)} and is due by {locale.date(posting.due)}"
  rounds = moves.reversed().map(move => "round {move.from}").join(" and ")
  if moves.size == 1 {
    "This is a second place, {terms}. You'll still have {rounds} to cook, and you then can't move it here."
  } else {
    "This is another place, {terms}. You'll still have {rounds} to cook, and you then can't move them here."
  }
}

// A claim takes away the `moves` that the tester is offered, so it asks first if there are any.
view ClaimButton(posting: Posting, moves: [Move]) {
  live decision = calls.deciding_on(posting.listing)

  fn take_place() {
    if not moves.is_empty() {
      is_sure = await dialog.confirm(
        if moves.size == 1 { "Claim a second place?" } else { "Claim another place?" },
        detail: cost_of_claiming(posting, moves),
        accept: "Claim it",
        decline: "Don't claim it",
      )
      if not is_sure { return }
    }

    await Server.claims.take_place(@decision.seen)
    toasts.show("The place is yours. Happy cooking!", kind: :success)
  }

  match posting.standing {
    :needed | :welcome => {
      <button class.primary={moves.is_empty()} on.click={await take_place()}>
        "Claim a place"
      </button>
    }
    :held_for_others => {
      <p class="alert warning">"The places that are left are held for other kinds of kitchen."</p>
    }
    :no_kitchen => {
      <a class="button primary" href="/kitchen?recipe={posting.listing.id}">
        "Describe my kitchen"
      </a>
    }
    :full | :claimed | :closed | :past_due | :editor => {}
  }
}

fn cost_of_giving_back(assignment: Assignment, is_open: Bool) -> Text {
  report = if assignment.findings is none { "" } else { " Your report will be deleted." }
  place = if is_open { "someone else may take it" } else { "you can't claim it again" }
  "You won't be paid for this place, and {place}.{report}{what_is_remembered(assignment)}"
}

view OwnPlace(assignment: Assignment, is_open: Bool) {
  live decision = calls.deciding_on(assignment)

  fn give_back() {
    if await dialog.confirm(
      "Give your place back?",
      detail: cost_of_giving_back(assignment, is_open),
      accept: "Give it back",
      decline: "Keep it",
    ) {
      await Server.claims.free_place(@decision.seen)
    }
  }

  <p class="alert success">
    "You have a place as {assignment.kitchen.stove.cook} ({assignment.kitchen.experience.name})."
  </p>
  if assignment.stage.is_testers_turn() {
    <button on.click={await give_back()}>"Give my place back"</button>
  }
}

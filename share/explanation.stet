// Says whom a round's places are waiting for. The page shows these words, and the server refuses a
// claim with the same ones.
import ./kitchen { Kitchen }
import ./places { Needs }

pub fn explain_places(needs: Needs, cooks: [Kitchen]) -> Text {
  held_count = needs.shortfall(cooks)
  open_count = needs.places_left(cooks) - held_count
  open = "{open_count} {places_are(open_count)} open to anyone."
  wanted = missing_cooks(needs, cooks)
    else return if open_count == 0 { "Every place is taken." } else { open }

  last = if held_count == 1 { "The last" } else { "The last {held_count}" }
  waiting = "{last} {places_are(held_count)} waiting for {wanted}."
  if open_count == 0 { waiting } else { "{open} {waiting}" }
}

// Gives a phrase such as "a gas cook who is a beginner", or none if nobody is missing.
pub fn missing_cooks(needs: Needs, cooks: [Kitchen]) -> Text? {
  by_stove = needs.missing_stoves(cooks).map(stove => Text(stove.cook))
  match (by_stove.size, needs.lacks_beginner(cooks)) {
    (0, false) => none
    (0, true) => "a beginner"
    (1, true) => "{listed(by_stove)} who is a beginner"
    (_, true) => "{listed(by_stove)}, one of them a beginner"
    (_, false) => listed(by_stove)
  }
}

// Tells an editor why a round can't have these needs, or gives none if it can.
pub fn explain_too_few(needs: Needs, cooks: [Kitchen]) -> Text? {
  if needs.can_be_met(cooks) { return none }
  least = cooks.size + needs.shortfall(cooks)
  if cooks.is_empty() { return "Those stove types need at least {least} places." }
  "This needs at least {least} places, counting the {cooks.size} already taken."
}

fn places_are(count: Int) -> Str {
  if count == 1 { "place is" } else { "places are" }
}

fn listed(phrases: [Text]) -> Text {
  if phrases.size <= 2 { return phrases.join(" and ") }
  last = phrases.size - 1
  "{phrases[..last].join(", ")} and {phrases[last]}"
}

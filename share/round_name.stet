// What a card, a fee or a mail calls a round. `has_rounds` is whether its recipe has several.
pub fn round_name(title: Str, round: Int, has_rounds: Bool) -> Text {
  if has_rounds { "{title} (round {round})" } else { title }
}

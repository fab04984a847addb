// What a round is called on a card, a fee or a mail, and whether its recipe has several.

// `title` is the recipe's, and `latest` is the number of its latest round.
pub data RoundName { title: Text, round: Int, latest: Int }

pub fn RoundName.of_latest(title: Str, round: Int) -> RoundName {
  RoundName { title, round, latest: round }
}

pub fn RoundName.has_rounds(self) -> Bool { @latest > 1 }

pub fn RoundName.text(self) -> Text {
  if @has_rounds() { "{@title} (round {@round})" } else { @title }
}

expect RoundName.of_latest("Soup", 1).text() == "Soup"
expect RoundName { title: "Soup", round: 1, latest: 2 }.text() == "Soup (round 1)"

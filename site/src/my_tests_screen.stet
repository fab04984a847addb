// A tester's own claims, and what they've earned.
import icons { Icon }
import locale
import ../../share/stage { Stage }
import ../../src/claims { Card }
import ./formats { dollars }
import ./kitchen_icons { StoveDisc }
import ./layout { Shell, Stat }
import ./report_parts { RoundLink, StageBadge }

fn fees_at(claimed: [Card], stages: [Stage]) -> Text {
  dollars(claimed.filter(card => stages.has(card.held.stage)).sum(card => card.held.fee))
}

view MyTestsScreen() at "/my-tests" in Shell {
  live mine = await Server.claims.mine()
  live to_do =
    @mine.filter(card => card.held.stage.is_testers_turn()).sorted_by(card => card.held.due)
  live sent = @mine.filter(card => not card.held.stage.is_testers_turn()).reversed()

  <title>"My tests"</title>
  <h1>"My tests"</h1>
  <dl class="stats">
    <Stat label="Still to earn">{fees_at(@mine, [:cooking, :sent_back, :in_review])}</Stat>
    <Stat label="Owed to you">{fees_at(@mine, [:accepted])}</Stat>
    <Stat label="Paid to you">{fees_at(@mine, [:paid])}</Stat>
  </dl>
  <h2>"Your turn"</h2>
  if @to_do.is_empty() {
    <p class="empty">
      <Icon name={icons.cooking_pot}/>
      <span>"There's nothing on your stove."</span>
      <a href="/">"Find a recipe"</a>
    </p>
  } else {
    <TestList tests={@to_do}/>
  }
  if not @sent.is_empty() {
    <h2>"Reported"</h2>
    <TestList tests={@sent}/>
  }
}

view TestList(tests: [Card]) {
  <div class="card">
    <ul class="list">
      for card in tests key "{card.held.recipe_id} {card.held.round}" {
        held = card.held
        <li>
          <StoveDisc stove={held.kitchen.stove}/>
          <div>
            <h3><RoundLink card={card}/></h3>
            <small>
              {dollars(held.fee)}
              if held.stage.is_testers_turn() { " · Report by {locale.date(held.due)}" }
            </small>
          </div>
          <StageBadge held={held}/>
        </li>
      }
    </ul>
  </div>
}

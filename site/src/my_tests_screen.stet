// A tester's own claims, and what they've earned.
import icons { Icon }
import locale
import ../../share/stage { Stage }
import ../../src/claims { Card }
import ./formats { dollars }
import ./kitchen_icons { StoveDisc }
import ./layout { Shell, Stat }
import ./report_parts { RoundLink, StageBadge }

fn fees_at(claimed: [Card], stages: [Stage]) -> Text {
  dollars(
    claimed.filter(card => stages.has(card.assignment.stage)).sum(card => card.assignment.fee)
  )
}

view MyTestsScreen() at "/my-tests" in Shell {
  live mine = await Server.claims.mine()
  live to_do = @mine
    .filter(card => card.assignment.stage.is_testers_turn())
    .sorted_by(card => card.assignment.due)
  live sent = @mine.filter(card => not card.assignment.stage.is_testers_turn()).reversed()

  <title>"My tests"</title>
  <h1>"My tests"</h1>
  <dl class="stats">
    <Stat label="Still to earn">{fees_at(@mine, [:cooking, :sent_back, :in_review])}</Stat>
    <Stat label="Owed to you">{fees_at(@mine, [:accepted])}</Stat>
    <Stat label="Paid to you">{fees_at(@mine, [:paid])}</Stat>
  </dl>
  <h2>"Your turn"</h2>
  if @to_do.is_empty() {
    <p class="empty">
      <Icon name={icons.cooking_pot}/>
      <span>"There's nothing on your stove."</span>
      <a href="/">"Find a recipe"</a>
    </p>
  } else {
    <TestList tests={@to_do}/>
  }
  if not @sent.is_empty() {
    <h2>"Reported"</h2>
    <TestList tests={@sent}/>
  }
}

view TestList(tests: [Card]) {
  <div class="card">
    <ul class="list">
      for card in tests key "{card.assignment.recipe_id} {card.assignment.round}" {
        assignment = card.assignment
        <li>
          <StoveDisc stove={assignment.kitchen.stove}/>
          <div>
            <h3><RoundLink card={card}/></h3>
            <small>
              {dollars(assignment.fee)}
              if assignment.stage.is_testers_turn() { " · Report by {locale.date(assignment.due)}" }
            </small>
          </div>
          <StageBadge assignment={assignment}/>
        </li>
      }
    </ul>
  </div>
}

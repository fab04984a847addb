// A tester's own claims, and what they've earned.
import icons { Icon }
import locale
import ../../share/stage { Stage }
import ../../src/claims { Assignment }
import ./formats { dollars }
import ./kitchen_icons { StoveDisc }
import ./layout { Shell, Stat }
import ./report_parts { StageBadge }

fn fees_at(claimed: [Assignment], stages: [Stage]) -> Text {
  dollars(claimed.filter(held => stages.has(held.stage)).sum(held => held.fee))
}

view MyTestsScreen() at "/my-tests" in Shell {
  live mine = await Server.claims.mine()
  live to_do = @mine.filter(held => held.stage.is_testers_turn()).sorted_by(held => held.due)
  live sent = @mine.filter(held => not held.stage.is_testers_turn()).reversed()

  <title>"My tests"</title>
  <h1>"My tests"</h1>
  <dl class="stats">
    <Stat label="Still to earn">{fees_at(@mine, [:cooking, :sent_back, :in_review])}</Stat>
    <Stat label="Owed to you">{fees_at(@mine, [:accepted])}</Stat>
    <Stat label="Paid to you">{fees_at(@mine, [:paid])}</Stat>
  </dl>
  <h2>"Your turn"</h2>
  if @to_do.is_empty() {
    <p class="empty">
      <Icon name={icons.cooking_pot}/>
      <span>"There's nothing on your stove."</span>
      <a href="/">"Find a recipe"</a>
    </p>
  } else {
    <TestList tests={@to_do}/>
  }
  if not @sent.is_empty() {
    <h2>"Reported"</h2>
    <TestList tests={@sent}/>
  }
}

view TestList(tests: [Assignment]) {
  <div class="card">
    <ul class="list">
      for held in tests key held.recipe_id {
        <li>
          <StoveDisc stove={held.kitchen.stove}/>
          <div>
            <h3><a href="/recipes/{held.recipe_id}">{held.title}</a></h3>
            <small>
              {dollars(held.fee)}
              if held.stage.is_testers_turn() { " · Report by {locale.date(held.due)}" }
            </small>
          </div>
          <StageBadge held={held}/>
        </li>
      }
    </ul>
  </div>
}

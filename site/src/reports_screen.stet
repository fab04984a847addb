// The reports that are waiting for an editor.
import icons { Icon }
import ../../src/reports
import ./layout { Shell }
import ./report_parts { RoundLink }
import ./review_card { ReviewCard }

view ReportsScreen() at "/reports" in Shell {
  live unread = await Server.reports.unread()

  <title>"Reports to read"</title>
  <hgroup>
    <h1>"Reports to read"</h1>
    <p>"The longest wait is first. Once you accept a report, its fee is owed."</p>
  </hgroup>
  if @unread.is_empty() {
    <p class="empty"><Icon name={icons.inbox}/>"No reports are waiting."</p>
  }
  <div class="reviews">
    for card in @unread
        key "{card.assignment.tester_id} {card.assignment.recipe_id} {card.assignment.round}" {
      <ReviewCard card={card}>
        <h2><RoundLink card={card}/></h2>
      </ReviewCard>
    }
  </div>
}

// The reports that are waiting for an editor.
import icons { Icon }
import ../../src/reports
import ./layout { Shell }
import ./review_card { ReviewCard }

view ReportsScreen() at "/reports" in Shell {
  live unread = await Server.reports.unread()

  <title>"Reports to read"</title>
  <hgroup>
    <h1>"Reports to read"</h1>
    <p>"The longest wait is first. Once you accept a report, its fee is owed."</p>
  </hgroup>
  if @unread.is_empty() {
    <p class="empty"><Icon name={icons.inbox}/>"No reports are waiting."</p>
  }
  <div class="reviews">
    for held in @unread key "{held.tester_id} {held.recipe_id}" {
      <ReviewCard held={held}>
        <h2><a href="/recipes/{held.recipe_id}">{held.title}</a></h2>
      </ReviewCard>
    }
  </div>
}

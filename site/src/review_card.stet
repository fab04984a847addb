// One tester's claim and report, with what an editor can do about them.
import calls
import locale
import widgets/dialog
import widgets/relative_time { RelativeTime }
import ../../src/claims { Assignment, Card }
import ../../src/reports
import ./formats { dollars }
import ./kitchen_icons { StoveDisc }
import ./layout { TextBox }
import ./report_parts { Questions, ReportText, StageBadge, what_is_remembered }

// `children` go at the top of the card.
pub view ReviewCard(card: Card, children: view()) {
  Card { assignment, may_review, .. } = card

  <div class="card stack review">
    children()
    <div class="row">
      <StoveDisc stove={assignment.kitchen.stove}/>
      <div>
        <h3>{assignment.tester_name}</h3>
        <small class="terms">
          "{assignment.kitchen.stove.label} · {assignment.kitchen.experience.label} · {dollars(assignment.fee)}"
          if assignment.due != assignment.round_due { " · Report by {locale.date(assignment.due)}" }
        </small>
      </div>
      <div class="row end"><StageBadge assignment={assignment} may_review={may_review}/></div>
    </div>
    <ReportText assignment={assignment}/>
    <Questions card={card}/>
    if assignment.stage is :cooking | :sent_back | :in_review {
      <ReviewButtons assignment={assignment} may_review={may_review}/>
    }
  </div>
}

view ReviewButtons(assignment: Assignment, may_review: Bool) {
  live decision = calls.deciding_on(assignment)
  var is_asking = false

  fn release() {
    is_sure = await dialog.confirm(
      "Release {assignment.tester_name}'s place?",
      detail: "They won't be paid, and any report that they sent is deleted.{what_is_remembered(assignment)}",
      accept: "Release it",
      is_destructive: true,
    )
    if is_sure { await Server.claims.free_place(@decision.seen) }
  }

  if @is_asking {
    <form
      on.submit={
        await Server.reports.send_back(@decision.seen, form)
        @is_asking = false
      }
    >
      <TextBox label="Your question" name="question" required autofocus/>
      <div class="row">
        <button class="primary">"Send it back"</button>
        <button type="button" on.click={@is_asking = false}>"Cancel"</button>
      </div>
    </form>
  } else {
    <div class="row">
      if assignment.stage is :cooking {
        <small>"Claimed " <RelativeTime at={assignment.claimed_at} is_past={true}/></small>
      } else if not may_review {
        <p class="muted">"Another editor deals with your own report."</p>
      } else {
        <button
          class.primary={assignment.stage is :in_review}
          on.click={await Server.reports.accept(@decision.seen)}
        >
          "Accept for {dollars(assignment.fee)}"
        </button>
        <button on.click={@is_asking = true}>"Ask a question"</button>
      }
      if assignment.kept_until is some(end) {
        <small class="end">"They have until {locale.date_time(end)} to answer."</small>
      } else if assignment.stage.is_testers_turn() {
        <button class="end" on.click={await release()}>"Release the place"</button>
      }
    </div>
  }
}

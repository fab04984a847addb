// How a report is shown, to its tester and to editors.
import widgets/relative_time { RelativeTime }
import ../../src/claims { Assignment, Card }
import ../../src/report { Outcome }
import ./formats { cooking_time }

pub table outcome_label(outcome: Outcome) -> Str {
  :worked         => "Worked as written"
  :needed_changes => "Needed changes"
  :failed         => "Didn't work"
}

pub table outcome_tone(outcome: Outcome) -> Literal {
  :worked         => "success"
  :needed_changes => "warning"
  :failed         => "danger"
}

// The sentence to add to a warning that this place's report will be deleted, if any.
pub fn what_is_remembered(assignment: Assignment) -> Text {
  match assignment.findings?.outcome {
    none | some(:worked) => ""
    some(outcome) => " Editors will still see that it said \"{outcome_label(outcome)}\"."
  }
}

// Leads to the round that a claim is in. A tester's page shows just that one, and an editor's has
// them all.
pub view RoundLink(card: Card) {
  Assignment { recipe_id: id, round, .. } = card.assignment

  <a
    href={
      if card.name.has_rounds() {
        "/recipes/{id}?round={round}#round-{round}"
      } else {
        "/recipes/{id}"
      }
    }
  >
    {card.name.text()}
  </a>
}

pub view StageBadge(assignment: Assignment, may_review: Bool = false) {
  <span class="badge stage {assignment.stage.tone}">
    if may_review and assignment.stage is :in_review {
      "To read"
    } else {
      "{assignment.stage.label}"
    }
  </span>
  if assignment.is_overdue { <span class="badge danger">"Overdue"</span> }
}

pub view ReportText(assignment: Assignment) {
  findings = assignment.findings else return

  <p class="row findings">
    <strong class="status {outcome_tone(findings.outcome)}">
      {outcome_label(findings.outcome)}
    </strong>
    <span>
      "Took {cooking_time(findings.minutes)}{overrun(findings.minutes - assignment.stated_minutes)}"
    </span>
    if assignment.sent_at is some(at) {
      <small class="end">"Sent " <RelativeTime at={at} is_past={true}/></small>
    }
  </p>
  <p class="notes">{findings.notes}</p>
}

fn overrun(minutes: Int) -> Text {
  if minutes == 0 { return ", as the recipe says" }
  " ({cooking_time(minutes.abs())} {if minutes > 0 { "over" } else { "under" }})"
}

pub view Questions(card: Card) {
  for i, exchange in card.answered key i {
    <div class="exchange">
      <Asked words={exchange.question}/>
      <p class="answer"><strong>"Answer: "</strong>{exchange.answer}</p>
    </div>
  }
  if card.assignment.question is some(question) {
    <div class="exchange">
      <Asked words={question.words}/>
      if question.state is :answered_by_report {
        <p class="muted">"The report above was sent in answer."</p>
      }
    </div>
  }
}

view Asked(words: Str) {
  <p class="question"><strong>"The editor asked: "</strong>{words}</p>
}

// A tester sends a report, and an editor accepts it or sends it back with a question.
import calls { Edit, Seen }
import server/backend { Now, Tx, User }
import server/private_rows { Private }
import ./access
import ./claims { Assignment, Card, assignment_at, card }
import ./edits { asks_for }
import ./report { Findings, Notes, Report, Review }
import ./rounds { name_of_round }
import ./state { ClaimKey, State, round_of }
import ./tester_mail

// Those that have waited longest come first.
export query unread(user: User, db: State, now: Now) -> List<Card> {
  keys = access.reports_in(db, user, :waiting)
  keys
    .map(key => card(db, user, now, access.place_at(db.rounds, user, key)))
    .sorted_by(it => it.held.sent_at else it.held.claimed_at)
}

spec fn changes_one_report(before: State, after: State, key: ClaimKey, review: Review) -> Bool {
  after.reports.row(key)?.review == review
    and after.reports.differs_only_at(before.reports, key)
    and identical(after, State { ..before, reports: after.reports })
}

export mutation send(
  user: User,
  edit db: State,
  now: Now,
  id: Text,
  round: Int,
  change: Edit<Findings?>,
) -> Findings? {
  claim if succeeds {
    changes_one_report(old db, db, (user.id, id, round), :waiting)
      and access.inside(db.reports.row((user.id, id, round))?.findings) == result
      and asks_for(change, result)
  }

  key = (user.id, id, round)
  held = assignment_at(db, user, now, key)
  if not held.stage.is_testers_turn() { fail calls.invalid("You've already sent your report.") }
  findings = change.over(held.findings) else fail calls.invalid("Fill in your report first.")

  earlier = db.reports.get(key)
  db.reports.put(key, Report {
    review: :waiting,
    sent_at: now,
    findings: Private(user.id, findings),
    question: earlier?.question,
    asked_at: earlier?.asked_at,
  })

  findings
}

export mutation accept(user: User, edit db: State, now: Now, seen: Seen<Assignment>) {
  claim if succeeds { changes_one_report(old db, db, seen.value.key(), :accepted) }

  (key, saved) = under_review(db, user, now, seen)
  db.reports.put(key, Report { ..saved, review: :accepted })
}

export mutation send_back(
  user: User,
  edit db: State,
  edit tx: Tx,
  now: Now,
  seen: Seen<Assignment>,
  question: Notes,
) {
  claim if succeeds {
    changes_one_report(old db, db, seen.value.key(), :sent_back)
      and access.inside(db.reports.row(seen.value.key())?.question) == question
  }

  (key, saved) = under_review(db, user, now, seen)
  asked = Private(seen.value.tester_id, question)
  db.reports.put(key, Report { ..saved, review: :sent_back, question: asked, asked_at: now })
  tester_mail.tell_of_question(edit tx, key, name_of_round(db, round_of(key)))
}

fn under_review(db: State, user: User, now: Moment, seen: Seen<Assignment>) -> (ClaimKey, Report) {
  access.check_reviewer(user, seen.value.tester_id)
  key = seen.value.key()
  seen.check_unchanged(assignment_at(db, user, now, key))
  saved = db.reports.get(key) else fail calls.invalid("They haven't sent a report yet.")
  if saved.review is :accepted { fail calls.invalid("That report has already been accepted.") }
  (key, saved)
}

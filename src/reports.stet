// A tester sends a report, and an editor accepts it or sends it back with a question to answer.
import calls { Edit, Seen }
import server/backend { Now, Tx, User }
import server/private_rows { Private }
import ../share/replaced_question
import ./access
import ./claims { Assignment, Card, assignment_at, card }
import ./edits { asks_for }
import ./report { Exchange, Findings, Notes, Report, Review }
import ./state { ClaimKey, State }
import ./tester_mail

// Those that have waited longest come first.
export query unread(user: User, db: State, now: Now) -> List<Card> {
  keys = access.reports_in(db, user, :waiting)
  keys
    .map(key => card(db, user, now, access.place_at(db.rounds, user, key)))
    .sorted_by(it => it.assignment.sent_at else it.assignment.claimed_at)
}

spec fn changes_one_report(before: State, after: State, key: ClaimKey, review: Review) -> Bool {
  after.reports.row(key)?.review == review
    and after.reports.differs_only_at(before.reports, key)
    and identical(after, State { ..before, reports: after.reports })
}

export mutation send(
  user: User,
  edit db: State,
  now: Now,
  id: Text,
  round: Int,
  change: Edit<Findings?>,
) -> Findings? {
  claim if succeeds {
    changes_one_report(old db, db, (user.id, id, round), :waiting)
      and access.inside(db.reports.row((user.id, id, round))?.findings) == result
      and asks_for(change, result)
  }

  key = (user.id, id, round)
  assignment = assignment_at(db, user, now, key)
  if db.reports.has(key) { fail calls.invalid("You've already sent your report.") }
  findings = change.over(assignment.findings) else fail calls.invalid("Fill in your report first.")

  db.reports.put(key, Report {
    review: :waiting,
    sent_at: now,
    findings: Private(user.id, findings),
    question: none,
    asked_at: none,
  })

  findings
}

// What a tester fills in when they're asked a question. They may correct the `findings`. The
// `words` start empty, and so does `question`, which is the one that those were written for.
pub data Answer { findings: Findings?, question: Text? = none, words: Notes? = none }

export mutation answer(
  user: User,
  edit db: State,
  now: Now,
  id: Text,
  round: Int,
  change: Edit<Answer>,
) -> Answer {
  claim if succeeds {
    changes_one_report(old db, db, (user.id, id, round), :waiting)
      and db.reports.row((user.id, id, round)) is some(saved)
      and access.inside(some(saved.findings)) == result.findings
      and saved.answered.size > 0
      and access.inside(some(saved.answered[saved.answered.size - 1])) is some(added)
      and added.question == result.question
      and added.answer == result.words
      and asks_for(change, result)
  }

  key = (user.id, id, round)
  assignment = assignment_at(db, user, now, key)
  if assignment.stage != :sent_back {
    fail calls.invalid("No question is waiting for your answer.")
  }

  question = assignment.question?.words else panic("a report is sent back with a question")
  given = change.over(Answer { findings: assignment.findings })
  findings = given.findings else fail calls.invalid("Fill in your report first.")
  words = given.words else fail calls.invalid("Answer the question first.", field: "words")
  if given.question != question {
    fail calls.invalid(replaced_question.refusal(question), field: "words")
  }

  saved = db.reports.get(key) else panic("it was sent back")
  db.reports.put(key, Report {
    ..with_answer(user, key, saved, words),
    review: :waiting,
    sent_at: now,
    findings: Private(user.id, findings),
  })

  given
}

fn with_answer(user: User, key: ClaimKey, saved: Report, words: Notes) -> Report {
  question = access.report_part(user, saved.question) else panic("only a question is answered")
  exchange = Private(key.0, Exchange { question, answer: words })
  Report { ..saved, question: none, answered: saved.answered + [exchange] }
}

export mutation accept(user: User, edit db: State, now: Now, seen: Seen<Assignment>) {
  claim if succeeds { changes_one_report(old db, db, seen.value.key(), :accepted) }

  (key, saved) = under_review(db, user, now, seen)
  db.reports.put(key, Report { ..saved, review: :accepted })
}

export mutation send_back(
  user: User,
  edit db: State,
  edit tx: Tx,
  now: Now,
  seen: Seen<Assignment>,
  question: Notes,
) {
  claim if succeeds {
    changes_one_report(old db, db, seen.value.key(), :sent_back)
      and access.inside(db.reports.row(seen.value.key())?.question) == question
  }

  (key, found) = under_review(db, user, now, seen)
  saved = ready_for_question(user, key, found)
  asked = Private(seen.value.tester_id, question)
  db.reports.put(key, Report { ..saved, review: :sent_back, question: asked, asked_at: now })
  tester_mail.tell_of_question(db, edit tx, key)
}

// A new question takes the place of the last. If the report's own words were the answer to that,
// they're first saved as one, since the tester may now correct them.
fn ready_for_question(user: User, key: ClaimKey, saved: Report) -> Report {
  if saved.question_state() != :answered_by_report { return saved }
  findings = access.report_part(user, some(saved.findings)) else panic("an editor reads them all")
  with_answer(user, key, saved, findings.notes)
}

fn under_review(db: State, user: User, now: Moment, seen: Seen<Assignment>) -> (ClaimKey, Report) {
  access.check_reviewer(user, seen.value.tester_id)
  key = seen.value.key()
  seen.check_unchanged(assignment_at(db, user, now, key))
  saved = db.reports.get(key) else fail calls.invalid("They haven't sent a report yet.")
  if saved.review is :accepted { fail calls.invalid("That report has already been accepted.") }
  (key, saved)
}

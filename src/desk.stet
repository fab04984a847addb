// The editors' overview of every recipe.
import fields
import time
import server/backend { Now, User }
import ../share/kitchen { Kitchen }
import ../share/places { Needs }
import ./access
import ./claims { assignment_of }
import ./report { Outcome }
import ./round { Round, RoundKey, Usd }
import ./state { ClaimKey, State, place_in }

// A recipe has `stalled` if it has stopped taking testers without the kitchens that it asked for.
pub type Progress = draft | recruiting | testing | stalled | needs_work | passed

// `overdue` and `fees` count every round, and the rest is the latest round's.
pub data Overview {
  id: Text,
  round: Int,
  title: Text,
  book: Text,
  due: time.Date,
  progress: Progress,
  needs: Needs,
  cooks: List<Kitchen>,
  accepted: Int,
  overdue: Int,
  fees: Usd,
}

pub Overview is fields.Fields

// Somebody cooked it, each tester's report is accepted and says that it worked, no freed place's
// said otherwise, and those testers have every kitchen that the round requires.
spec fn worked_in_every_kitchen(db: State, key: RoundKey) -> Bool {
  db.rounds.row(key) is some(saved)
    and saved.claims.size > 0
    and db.failures.row(key) is none
    and (every tester_id, _ in saved.claims {
      db.reports.row(place_in(key, tester_id)) is some(sent)
        and sent.review == :accepted
        and access.inside(some(sent.findings))?.outcome == :worked
    })
    and (every stove in saved.brief.needs.stoves {
      any _, claimed in saved.claims { claimed.kitchen.stove == stove }
    })
    and (if saved.brief.needs.wants_beginner {
      any _, claimed in saved.claims { claimed.kitchen.experience == :beginner }
    })
}

export query overviews(user: User, db: State, now: Now) -> List<Overview> {
  claim if succeeds {
    every row in result {
      if row.progress == :passed { worked_in_every_kitchen(db, (row.id, row.round)) }
    }
  }

  // Each row is about a round that no other follows.
  claim if succeeds and db.is_valid() {
    every row in result {
      every number: Int {
        if number == row.round + 1 { db.rounds.row((row.id, number)) is none }
      }
    }
  }

  access.latest_rounds(db, user).map(((key, saved)) => overview(db, user, now, key, saved))
}

fn overview(db: State, user: User, now: Moment, key: RoundKey, saved: Round) -> Overview {
  claim if succeeds { (result.id, result.round) == key }
  claim if succeeds and result.progress == :passed and identical(db.rounds.row(key), some(saved)) {
    worked_in_every_kitchen(db, key)
  }

  testers =
    access.visible_places(db.rounds, user, key.0).map(place => assignment_of(db, user, now, place))
  accepted = testers.count(it => it.round == key.1 and it.stage is :accepted | :paid)
  Overview {
    id: key.0,
    round: key.1,
    title: saved.brief.title,
    book: saved.brief.book,
    due: saved.brief.due,
    progress: progress_of(db, user, now, key, saved),
    needs: saved.brief.needs,
    cooks: saved.sorted_cooks(),
    accepted,
    overdue: testers.count(it => it.is_overdue),
    fees: testers.sum(it => it.fee),
  }
}

fn progress_of(db: State, user: User, now: Moment, key: RoundKey, saved: Round) -> Progress {
  claim if result == :passed and identical(db.rounds.row(key), some(saved)) {
    worked_in_every_kitchen(db, key)
  }

  (needs, cooks) = (saved.brief.needs, saved.cooks())
  if saved.status is :draft { return :draft }
  if saved.is_open(now) and needs.places_left(cooks) > 0 { return :recruiting }
  if cooks.is_empty() or needs.shortfall(cooks) > 0 { return :stalled }

  outcomes =
    saved.claims.keys().map(tester_id => accepted_outcome(db, user, place_in(key, tester_id)))
  if outcomes.any(it => it is none) { return :testing }
  if outcomes.all(it => it == :worked) and not db.failures.has(key) { :passed } else { :needs_work }
}

fn accepted_outcome(db: State, user: User, key: ClaimKey) -> Outcome? {
  sent = try db.reports.get(key)
  if sent.review is :accepted { access.report_part(user, sent.findings)?.outcome } else { none }
}

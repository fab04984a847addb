// The editors' overview of every recipe.
import fields
import time
import server/backend { Now, User }
import ../share/kitchen { Kitchen }
import ../share/places { Needs }
import ./access
import ./claims { assignment }
import ./recipe { Round, RoundKey, Usd }
import ./report { Outcome }
import ./state { ClaimKey, State, place_in }

// A recipe has `stalled` if it has stopped taking testers without the kitchens that it asked for.
pub type Progress = draft | recruiting | testing | stalled | needs_work | passed

// `overdue` and `fees` count every round, and the rest is the latest round's.
pub data Overview {
  id: Text,
  round: Int,
  title: Text,
  book: Text,
  due: time.Date,
  progress: Progress,
  needs: Needs,
  cooks: List<Kitchen>,
  accepted: Int,
  overdue: Int,
  fees: Usd,
}

pub Overview is fields.Fields

export query overviews(user: User, db: State, now: Now) -> List<Overview> {
  access.latest_rounds(db, user).map(((key, saved)) => overview(db, user, now, key, saved))
}

fn overview(db: State, user: User, now: Moment, key: RoundKey, saved: Round) -> Overview {
  testers = access.visible_places(db, user, key.0).map(place => assignment(db, user, now, place))
  accepted = testers.count(held => held.round == key.1 and held.stage is :accepted | :paid)
  Overview {
    id: key.0,
    round: key.1,
    title: saved.brief.title,
    book: saved.brief.book,
    due: saved.brief.due,
    progress: progress_of(db, user, now, key, saved),
    needs: saved.brief.needs,
    cooks: saved.sorted_cooks(),
    accepted,
    overdue: testers.count(held => held.is_overdue),
    fees: testers.sum(held => held.fee),
  }
}

fn progress_of(db: State, user: User, now: Moment, key: RoundKey, saved: Round) -> Progress {
  (needs, cooks) = (saved.brief.needs, saved.cooks())
  if saved.status is :draft { return :draft }
  if saved.is_open(now) and needs.places_left(cooks) > 0 { return :recruiting }
  if cooks.is_empty() or needs.shortfall(cooks) > 0 { return :stalled }

  outcomes =
    saved.claims.keys().map(tester_id => accepted_outcome(db, user, place_in(key, tester_id)))
  if outcomes.any(it => it is none) { return :testing }
  if outcomes.all(it => it == :worked) { :passed } else { :needs_work }
}

fn accepted_outcome(db: State, user: User, key: ClaimKey) -> Outcome? {
  sent = try db.reports.get(key)
  if sent.review is :accepted { access.report_part(user, sent.findings)?.outcome } else { none }
}

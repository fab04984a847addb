// The editors' overview of every recipe.
import fields
import time
import server/backend { Now, User }
import ../share/kitchen { Kitchen }
import ../share/places { Needs }
import ./access
import ./claims { assignment }
import ./recipe { Recipe, Usd }
import ./state { State }

// A recipe has `stalled` if it has stopped taking testers without the kitchens that it asked for.
pub type Progress = draft | recruiting | testing | stalled | tested

pub data Overview {
  id: Text,
  title: Text,
  book: Text,
  due: time.Date,
  progress: Progress,
  needs: Needs,
  cooks: List<Kitchen>,
  accepted: Int,
  overdue: Int,
  fees: Usd,
}

pub Overview is fields.Fields

export query overviews(user: User, db: State, now: Now) -> List<Overview> {
  access.all_recipes(db, user).map(((id, saved)) => overview(db, user, now, id, saved))
}

fn overview(db: State, user: User, now: Moment, id: Str, saved: Recipe) -> Overview {
  testers = saved.claims.keys().map(tester_id => assignment(db, user, now, id, tester_id))
  accepted = testers.count(held => held.stage is :accepted | :paid)
  Overview {
    id,
    title: saved.brief.title,
    book: saved.brief.book,
    due: saved.brief.due,
    progress: progress_of(saved, accepted, now),
    needs: saved.brief.needs,
    cooks: saved.sorted_cooks(),
    accepted,
    overdue: testers.count(held => held.is_overdue),
    fees: testers.sum(held => held.fee),
  }
}

fn progress_of(saved: Recipe, accepted: Int, now: Moment) -> Progress {
  (needs, cooks) = (saved.brief.needs, saved.cooks())
  if saved.status is :draft { return :draft }
  if saved.is_open(now) and needs.places_left(cooks) > 0 { return :recruiting }
  if cooks.is_empty() or needs.shortfall(cooks) > 0 { return :stalled }
  if accepted < cooks.size { :testing } else { :tested }
}

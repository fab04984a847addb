// One round of a recipe, as it's saved. A recipe has no row but its rounds'. A form shows the
// message that follows each `where`.
import time
import ../share/kitchen { Kitchen }
import ../share/places { Needs }

must only panic explicitly

pub type Usd = Decimal(2)
pub type Fee = Usd where 1 <= it <= 10_000, "Offer a fee from $1 to $10,000."
pub type Minutes = Int where 1 <= it <= 10_080, "Enter from 1 to 10,080 minutes, which is a week."

pub type Title = Text
  where not it.is_blank() and it.char_count() <= 100, "Enter a title of up to 100 characters."

pub type Summary = Text where it.char_count() <= 600, "Keep this to 600 characters."

pub type Lines = Text
  where not it.is_blank() and it.char_count() <= 8_000, "Fill this in, with up to 8,000 characters."

// All that a tester can read before claiming. `due` is the last day for claims, and the one by
// which a tester who claims now has to report. The latest round's title and book are the recipe's.
pub data Brief {
  title: Title,
  book: Title,
  summary: Summary,
  minutes: Minutes,
  ingredients: Lines,
  fee: Fee,
  due: time.Date,
  needs: Needs,
}

// Every round but a recipe's latest is `superseded`.
pub type Status = draft | open | closed | superseded

// The kitchen, the fee and the due date are copies, so that later edits leave a claim as it was.
// `due` is none for a claim from before those dates were saved.
pub data Claim { kitchen: Kitchen, fee: Fee, claimed_at: Moment, due: time.Date? }

// An edit can put a tester's date off, but can't bring it before the one that they claimed under.
pub fn Claim.report_by(self, round_due: time.Date) -> time.Date {
  max(round_due, @due else round_due)
}

// A recipe's id, and then a round's number, which counts from 1.
pub type RoundKey = (Text, Int)

// `claims` is by tester id. It's part of the row so that the `where` can state the app's main rule,
// and no code can make or save a round that breaks it.
pub data Round { brief: Brief, status: Status, claims: Map<Text, Claim> = Map() }
  where brief.needs.can_be_met(kitchens_of(claims))

fn kitchens_of(claims: Map<Text, Claim>) -> List<Kitchen> {
  claims.values().map(claimed => claimed.kitchen)
}

pub fn Round.is_open(self, now: Moment) -> Bool {
  @status is :open and not has_passed(@brief.due, now)
}

pub fn Round.cooks(self) -> List<Kitchen> { kitchens_of(@claims) }

// The order in which they're shown, which says nothing about who claimed when.
pub fn Round.sorted_cooks(self) -> List<Kitchen> {
  @cooks().sorted_by(cook => (Int(cook.stove), Int(cook.experience)))
}

pub fn Round.with_claim(self, tester_id: Str, made: Claim) -> Round {
  proved require not @claims.has(tester_id) and @brief.needs.admits(@cooks(), made.kitchen)
  claim result.claims.get(tester_id) == made and result.claims.size == @claims.size + 1

  var claims = copy @claims
  claims[tester_id] = made
  Round { ..self, claims }
}

// This needs no test, since the place that's freed could go to another kitchen of the same kind.
pub fn Round.without_claim(self, tester_id: Str) -> Round {
  claim every id: Text {
    result.claims.has(id) == (@claims.has(id) and id != tester_id)
  }

  var claims = copy @claims
  _ = claims.swap_remove(tester_id)
  Round { ..self, claims }
}

// Testers live anywhere, so a day lasts until it has ended in the last time zone.
pub fn today(now: Moment) -> time.Date { time.date(now - 12h) }

pub fn has_passed(day: time.Date, now: Moment) -> Bool { day < today(now) }

// The rule that saves a round's last places for the kitchens that it hasn't been tried in. `cooks`
// is always the kitchens that have places so far.
import ./kitchen { Kitchen, Stove }

pub type PlaceCount = Int where 1 <= it <= 24, "Offer from 1 to 24 places."
pub type Stoves = List<Stove> where it.size <= Stove.all.size

// How many places a round has, and who has to be among its cooks.
pub data Needs { places: PlaceCount, stoves: Stoves, wants_beginner: Bool }

pub fn Needs.missing_stoves(self, cooks: [Kitchen]) -> List<Stove> {
  Stove.all.filter(stove => @lacks_stove(cooks, stove))
}

pub fn Needs.lacks_stove(self, cooks: [Kitchen], stove: Stove) -> Bool {
  @stoves.has(stove) and not cooks.any(cook => cook.stove == stove)
}

pub fn Needs.lacks_beginner(self, cooks: [Kitchen]) -> Bool {
  @wants_beginner and not cooks.any(cook => cook.is_beginner())
}

// The fewest cooks who could supply all that's missing. One of the stoves' cooks can be the
// beginner too.
pub fn Needs.shortfall(self, cooks: [Kitchen]) -> Int {
  stoves = Stove.all.count(stove => @lacks_stove(cooks, stove))
  max(stoves, if @lacks_beginner(cooks) { 1 } else { 0 })
}

pub fn Needs.places_left(self, cooks: [Kitchen]) -> Int { @places - cooks.size }

pub fn Needs.can_be_met(self, cooks: [Kitchen]) -> Bool { @shortfall(cooks) <= @places_left(cooks) }

pub fn Needs.admits(self, cooks: [Kitchen], newcomer: Kitchen) -> Bool {
  @can_be_met(cooks + [newcomer])
}

// Whether the newcomer would bring something that's missing.
pub fn Needs.is_helped_by(self, cooks: [Kitchen], newcomer: Kitchen) -> Bool {
  @lacks_stove(cooks, newcomer.stove) or (newcomer.is_beginner() and @lacks_beginner(cooks))
}

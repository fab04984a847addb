import ./kitchen { Experience, Stove }
import ./places { PlaceCount }

const gas = Kitchen { stove: :gas, experience: :confident }
const wood = Kitchen { stove: :wood, experience: :expert }
const induction = Kitchen { stove: :induction, experience: :expert }
const coil_beginner = Kitchen { stove: :coil, experience: :beginner }

test "the explanation follows a round as it fills" {
  needs = Needs { places: 4, stoves: [:induction, :gas], wants_beginner: true }
  both = "The last 2 places are waiting for a gas cook and an induction cook"
  expect explain_places(needs, []) == "2 places are open to anyone. {both}, one of them a beginner."
  expect explain_places(needs, [coil_beginner]) == "1 place is open to anyone. {both}."
  expect explain_places(needs, [wood, wood]) == "{both}, one of them a beginner."
  expect explain_places(needs, [wood, wood, gas])
    == "The last place is waiting for an induction cook who is a beginner."
  expect explain_places(needs, [wood, induction, gas])
    == "The last place is waiting for a beginner."
  expect explain_places(needs, [coil_beginner, induction, gas]) == "1 place is open to anyone."
  expect explain_places(needs, [coil_beginner, induction, gas, gas]) == "Every place is taken."
}

test "three missing stoves are listed with a comma" {
  needs = Needs { places: 3, stoves: [:wood, :gas, :coil], wants_beginner: false }
  expect missing_cooks(needs, []) == "a gas cook, an electric coil cook and a wood stove cook"
}

// ## Every explanation, as a tester would read it

data Reading {
  open_count: Int = 0,
  held_count: Int = 0,
  stoves: List<Stove> = [],
  wants_beginner: Bool = false,
}

// These are written out again, so that a stove which was given another's words would be noticed.
fn stove_called(words: Str) -> Stove? {
  match words {
    "a gas cook" => :gas
    "an induction cook" => :induction
    "an electric coil cook" => :coil
    "a ceramic-top cook" => :ceramic
    "a wood stove cook" => :wood
    else => none
  }
}

// Gives none unless every word is understood.
fn read_explanation(words: Str) -> Reading? {
  if words == "Every place is taken." { return Reading {} }

  var reading = Reading {}
  for sentence in (try words.strip_suffix(".")).split_text(". ") {
    if sentence.strip_suffix(" open to anyone") is some(subject) {
      reading.open_count = if subject == "1 place is" { 1 } else { try read_plural(subject) }
      continue
    }

    (subject, some(wanted)) =
      (try sentence.strip_prefix("The last ")).cut_text(" waiting for ") else return none
    reading.held_count = if subject == "place is" { 1 } else { try read_plural(subject) }
    (reading.stoves, reading.wants_beginner) = try read_wanted(wanted, reading.held_count)
  }

  reading
}

fn read_plural(subject: Str) -> Int? {
  count = try (try subject.strip_suffix(" places are")).to_int()
  if count > 1 { count } else { none }
}

// Gives the stoves that are named, and whether a beginner is.
fn read_wanted(words: Str, held_count: Int) -> (List<Stove>, Bool)? {
  if words == "a beginner" { return ([], true) }

  of_beginner = if held_count == 1 { " who is a beginner" } else { ", one of them a beginner" }
  names = (words.strip_suffix(of_beginner) else words).replace(" and ", ", ")
  var stoves = List<Stove>()
  for name in names.split_text(", ") { stoves.push(try stove_called(name)) }
  (stoves, words.ends_with(of_beginner))
}

fn Reading.invites(self, kitchen: Kitchen) -> Bool {
  if @open_count > 0 { return true }
  if @held_count == 1 and @wants_beginner and kitchen.experience != :beginner { return false }
  @held_count > 0 and (@stoves.is_empty() or @stoves.has(kitchen.stove))
}

fn expect_true_explanation(needs: Needs, cooks: [Kitchen]) {
  words = explain_places(needs, cooks)
  reading = read_explanation(words) else panic("can't read: {words}")
  tried = cooks.map(cook => cook.stove)
  has_beginner = cooks.any(cook => cook.experience == :beginner)

  expect reading.stoves
    == Stove.all.filter(stove => needs.stoves.has(stove) and not tried.has(stove))
  expect reading.wants_beginner == (needs.wants_beginner and not has_beginner)
  expect reading.held_count == max(reading.stoves.size, if reading.wants_beginner { 1 } else { 0 })
  expect reading.open_count + reading.held_count == needs.places - cooks.size
  for stove in Stove.all {
    for experience in Experience.all {
      kitchen = Kitchen { stove, experience }
      expect reading.invites(kitchen) == needs.admits(cooks, kitchen)
    }
  }
}

test "whatever is missing, the words name just that, and invite just those who are let in" {
  for bits in 0..(1 << Stove.all.size) {
    stoves = Stove.all.filter(stove => (bits >> Int(stove)) & 1 == 1)
    for places in max(stoves.size, 1)..=24 {
      for wants_beginner in [false, true] {
        expect_true_explanation(Needs { places, stoves, wants_beginner }, [])
      }
    }
  }

  expect_true_explanation(Needs { places: 1, stoves: [:gas], wants_beginner: false }, [gas])
  expect PlaceCount.of(25) is none  // Otherwise the loop above would leave some rounds out.
}

test "the words stay true as a round fills" (needs: Needs, arrivals: List<Kitchen>) {
  if not needs.can_be_met([]) { return }  // An editor can't save such a round.

  var cooks = List<Kitchen>()
  for kitchen in arrivals {
    if needs.admits(cooks, kitchen) { cooks.push(kitchen) }
    expect_true_explanation(needs, cooks)
  }
}

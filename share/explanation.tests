const gas = Kitchen { stove: :gas, experience: :confident }
const wood = Kitchen { stove: :wood, experience: :expert }
const induction = Kitchen { stove: :induction, experience: :expert }
const coil_beginner = Kitchen { stove: :coil, experience: :beginner }

test "the explanation follows a recipe as it fills" {
  needs = Needs { places: 4, stoves: [:induction, :gas], wants_beginner: true }
  both = "The last 2 places are waiting for a gas cook and an induction cook"
  expect explain_places(needs, []) == "2 places are open to anyone. {both}, one of them a beginner."
  expect explain_places(needs, [coil_beginner]) == "1 place is open to anyone. {both}."
  expect explain_places(needs, [wood, wood]) == "{both}, one of them a beginner."
  expect explain_places(needs, [wood, wood, gas])
    == "The last place is waiting for an induction cook who is a beginner."
  expect explain_places(needs, [wood, induction, gas])
    == "The last place is waiting for a beginner."
  expect explain_places(needs, [coil_beginner, induction, gas]) == "1 place is open to anyone."
  expect explain_places(needs, [coil_beginner, induction, gas, gas]) == "Every place is taken."
}

test "three missing stoves are listed with a comma" {
  needs = Needs { places: 3, stoves: [:wood, :gas, :coil], wants_beginner: false }
  expect missing_cooks(needs, []) == "a gas cook, an electric coil cook and a wood stove cook"
}

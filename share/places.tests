const gas = Kitchen { stove: :gas, experience: :confident }
const gas_beginner = Kitchen { stove: :gas, experience: :beginner }
const induction = Kitchen { stove: :induction, experience: :expert }
const induction_beginner = Kitchen { stove: :induction, experience: :beginner }
const wood = Kitchen { stove: :wood, experience: :expert }

test "anyone may take a place until the rest are needed for the missing stoves" {
  needs = Needs { places: 3, stoves: [:gas, :induction], wants_beginner: false }
  expect needs.admits([], wood)
  expect not needs.admits([wood], wood)
  expect needs.admits([wood], gas) and needs.admits([gas], gas)
  expect not needs.admits([gas, gas], gas)
  expect needs.admits([gas, induction], wood)
  expect not needs.admits([gas, induction, wood], gas)
}

test "the beginner may be one of the missing stoves' cooks, so no extra place is held" {
  needs = Needs { places: 3, stoves: [:gas, :induction], wants_beginner: true }
  expect needs.admits([], wood)
  expect needs.admits([wood], gas)
  expect not needs.admits([wood, gas], each(induction, gas_beginner))
  expect needs.admits([wood, gas], induction_beginner)
}

test "once every stove is there, the last place waits for a beginner on any stove" {
  needs = Needs { places: 3, stoves: [:gas], wants_beginner: true }
  expect needs.admits([gas], wood)
  expect not needs.admits([gas, wood], gas)
  expect needs.admits([gas, wood], induction_beginner)
}

test "a stove that's listed twice takes one place" {
  expect Needs { places: 1, stoves: [:gas, :gas], wants_beginner: true }.can_be_met([])
  expect not Needs { places: 1, stoves: [:gas, :wood], wants_beginner: false }.can_be_met([])
}

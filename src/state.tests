// These tests break each rule in `State.rules` on purpose. The mutations never do, so nothing else
// would notice if a rule were weakened or removed.
import ./recipes { sample }

const editor = Role.editor.rank()

// Returns whether the rules let `user_id` make this edit.
fn is_allowed(user_id: Str, role: Int = 0, make_edit: fn(edit State)) -> Bool {
  before = State {}
  var after = copy before, tx = saved_state.fake_tx(user_id, Moment.epoch(), role)
  make_edit(edit after)
  saved_state.run_rules(before, after, edit tx)
  tx.broken_rule is none  // It's an Error, whose text() is the rule's message, or else its name.
}

test "only an editor can set someone else's name" {
  expect is_allowed("ann", current => current.names.put("ann", "Ann"))
  expect not is_allowed("bo", current => current.names.put("ann", "Ann"))
  expect is_allowed("bo", editor, current => current.names.put("ann", "Ann"))
}

test "nobody describes someone else's kitchen" {
  gas = Kitchen { stove: :gas, experience: :expert }
  expect is_allowed("ann", current => current.kitchens.put("ann", gas))
  expect not is_allowed("bo", each(0, editor), current => current.kitchens.put("ann", gas))
}

test "only an editor changes a recipe" {
  (role, written) = (each(0, editor), sample("Soup"))
  soup = Recipe { brief: written.brief, status: :open }
  expect is_allowed("bo", role, current => current.recipes.put("soup", soup)) == (role == editor)
  method = Private("soup", written.method)
  expect is_allowed("bo", role, current => current.methods.put("soup", method)) == (role == editor)
}

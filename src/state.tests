// These tests break each rule in `State.rules` on purpose. The routes never do, so nothing else
// would notice if a rule were weakened or removed.
import ./label

const staff_role = 0

// Returns whether the rules let someone with this role make the edit.
fn is_allowed(role: Int, before: State = State {}, make_edit: fn(edit State)) -> Bool {
  var after = copy before, tx = saved_state.fake_tx("ann", Moment.epoch(), role: role)
  make_edit(edit after)
  saved_state.run_rules(before, after, edit tx)
  tx.broken_rule is none
}

fn add_fields(edit state: State, count: Int) {
  for i in 0..count { state.fields.put("field{i}", Frozen.of(Field {})) }
}

test "only the owner changes fields, up to their quota" {
  expect not is_allowed(staff_role, state => add_fields(edit state, 1))
  expect is_allowed(access.owner_role, state => add_fields(edit state, 30))
  expect not is_allowed(access.owner_role, state => add_fields(edit state, 31))
}

test "the quota counts just the fields that the owner adds" {
  count = each(0, 29, 30, 31)
  built_in = each(State {}.schema().fields.keys())
  if Field {}.flaw(built_in) is not none { return }

  allowed = is_allowed(access.owner_role, state => {
    add_fields(edit state, count)
    state.fields.put(built_in, Frozen.of(Field {}))
  })

  expect allowed == (count <= 30)
}

fn add_wines(edit state: State, count: Int) {
  wine = Wine { name: label.Label("Chablis"), details: Map() }
  for i in 0..count { state.wines.put("wine{i}", wine) }
}

test "a cellar has at most 20,000 wines" {
  expect is_allowed(staff_role, state => add_wines(edit state, 20_000))
  expect not is_allowed(staff_role, state => add_wines(edit state, 20_001))
}

fn add_bottles(edit state: State, count: Int) {
  add_wines(edit state, 1)
  for i in 0..count {
    bottle = Bottle {
      wine_id: "wine0",
      vintage: none,
      size: label.Label("{i} cl"),
      details: Map(),
      stock: 0,
      prices: cellar.Prices {},
    }

    state.bottles.put("bottle{i}", bottle)
  }
}

test "a cellar has at most 20,000 kinds of bottle" {
  expect is_allowed(staff_role, state => add_bottles(edit state, 20_000))
  expect not is_allowed(staff_role, state => add_bottles(edit state, 20_001))
}

test "every bottle is of a wine in the cellar" {
  expect not is_allowed(staff_role, state => {
    add_bottles(edit state, 1)
    state.wines.remove("wine0")
  })

  var stocked = State {}
  add_bottles(edit stocked, 1)
  expect not is_allowed(staff_role, stocked, state => state.wines.remove("wine0"))
}

fn add_templates(edit state: State, count: Int) {
  for i in 0..count {
    state.templates.put("list{i}", Template { title: label.Label("Tarif"), customer: :shop })
  }
}

test "only the owner changes templates, up to their quota" {
  expect not is_allowed(staff_role, state => add_templates(edit state, 1))
  expect is_allowed(access.owner_role, state => add_templates(edit state, 100))
  expect not is_allowed(access.owner_role, state => add_templates(edit state, 101))
}

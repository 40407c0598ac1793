// These tests break each rule in `State.rules` on purpose. The mutations never do, so nothing else
// would notice if a rule were weakened or removed.

fn fighter(name: Str) -> Fighter { Fighter { profile: Profile { name, style: "" } } }

fn sample() -> State {
  var saved = State {}
  saved.fighters.insert(1, fighter("Mara"))
  saved
}

// Whether the rules let someone make this edit to the sample.
fn is_allowed(user_id: Str, role: Role, make_edit: fn(edit State)) -> Bool {
  before = sample()
  var after = copy before, tx = saved_state.fake_tx(user_id, Moment.epoch(), role.rank())
  make_edit(edit after)
  saved_state.run_rules(before, after, edit tx)
  tx.broken_rule is none
}

test "only a lead can set someone else's name" {
  expect is_allowed("tom", :waiting, db => db.names.put("tom", "Tom"))
  expect not is_allowed("dee", :designer, db => db.names.put("tom", "Tom"))
  expect is_allowed("lee", :lead, db => db.names.put("tom", "Tom"))
}

test "only a designer edits a fighter, and nobody erases one" {
  expect is_allowed("dee", :designer, db => db.fighters.put(1, fighter("Marah")))
  expect not is_allowed("tom", :tester, db => db.fighters.put(1, fighter("Marah")))
  expect not is_allowed("lee", :lead, db => db.fighters.remove(1))
}

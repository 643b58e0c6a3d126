// These tests break each rule in `State.rules` on purpose. The mutations never do, so nothing else
// would notice if a rule were weakened or removed.

// The pool has one group.
fn sample_state() -> State {
  var sample = State {}
  sample.groups.insert("orbits", Group { code: "ORB", title: "Orbits" })
  sample
}

// Returns the name of the rule that stops this edit, if one does. Ida is the only instructor.
fn broken_rule(user_id: Str, make_edit: fn(edit State)) -> Text? {
  role = if user_id == "ida" { Role.instructor } else { Role.student }
  before = sample_state()
  var after = copy before, tx = saved_state.fake_tx(user_id, Moment.epoch(), role.rank())
  make_edit(edit after)
  saved_state.run_rules(before, after, edit tx)
  tx.broken_rule.map(rule => "{rule.text()}")
}

test "only an instructor can set someone else's name" {
  expect broken_rule(each("ann", "ida"), db => db.names.put("ann", "Ann")) is none
  expect broken_rule("bo", db => db.names.put("ann", "Ann"))
    == "only an instructor can set someone else's name"
}

test "only an instructor changes the pool" {
  (rule, renamed) = ("only an instructor changes the pool", Group { code: "SKY", title: "Sky" })
  expect broken_rule("ida", db => db.groups.put("orbits", renamed)) is none
  expect broken_rule("ann", db => db.groups.put(each("orbits", "new"), renamed)) == rule
}

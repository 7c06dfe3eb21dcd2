// These tests break each rule in `State.rules` on purpose. The mutations never do, so nothing else
// would notice if a rule were weakened or removed.

fn ranch_of(owner_ids: List<Text>) -> Ranch {
  Ranch { details: RanchDetails { name: "Bar K" }, owner_ids }
}

fn well_on(ranch_id: Str) -> Private<Well> {
  Private(ranch_id, Well { details: WellDetails { name: "House" } })
}

// Ann owns one ranch, which has one well.
fn sample_state() -> State {
  var sample = State {}
  sample.ranches.insert("bar-k", ranch_of(["ann"]))
  sample.wells.insert("house", well_on("bar-k"))
  sample
}

// Whether the rules let Ann make this edit to the sample, if she has that role.
fn is_allowed(role: Role, make_edit: fn(edit State)) -> Bool {
  before = sample_state()
  var after = copy before, tx = saved_state.fake_tx("ann", Moment.epoch(), role.rank())
  make_edit(edit after)
  saved_state.run_rules(before, after, edit tx)
  tx.broken_rule is none
}

test "only the crew can set someone else's name" {
  expect is_allowed(:owner, db => db.names.put("ann", "Ann"))
  expect not is_allowed(:owner, db => db.names.put("bo", "Bo"))
  expect is_allowed(:repairer, db => db.names.put("bo", "Bo"))
}

test "only the crew changes the records" {
  role = each(Role.owner, Role.repairer)
  may = role == :repairer
  expect is_allowed(role, db => db.ranches.put("new", ranch_of([]))) == may
  expect is_allowed(role, db => db.wells.put("new", well_on("bar-k"))) == may
}

test "only a manager decides who sees a well" {
  role = each(Role.repairer, Role.manager)
  may = role == :manager
  expect is_allowed(role, db => db.ranches.put("new", ranch_of(["bo"]))) == may
  expect is_allowed(role, db => db.ranches.put("bar-k", ranch_of(["ann", "bo"]))) == may
  expect is_allowed(role, db => db.ranches.put("bar-k", ranch_of([]))) == may
  expect is_allowed(role, db => db.wells.put("house", well_on("lazy-j"))) == may
}

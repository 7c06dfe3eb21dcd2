// These tests break each of State's rules and invariants on purpose. The mutations never do, so
// nothing else would notice if a rule were weakened or removed.

fn ranch_of(owner_ids: List<Text>) -> Ranch {
  Ranch { details: RanchDetails { name: "Bar K" }, owner_ids }
}

fn well_on(ranch_id: Str) -> Private<Well> {
  Private(ranch_id, Well { details: WellDetails { name: "House" } })
}

// The tests' clock stands at the start of 1970.
const ann = Signature { user_id: "ann", name: "Ann Lee", at: Moment.epoch() }

fn visit_in(year: time.Year) -> Report {
  Report { date: Date { year, month: 1, day: 2 }, work: :visit }
}

fn version_by(
  signed: Signature,
  year: time.Year = 1969,
  well_id: Str = "house",
) -> Private<Version> {
  Private(well_id, Version { report: visit_in(year), is_struck: false, reason: "", signed })
}

fn explanation_by(signed: Signature, well_id: Str = "house") -> Private<Explanation> {
  Private(well_id, Explanation { number: 1, flag: :not_found([]), reason: "Lost", signed })
}

fn retraction_by(signed: Signature, well_id: Str = "house") -> Private<Retraction> {
  Private(well_id, Retraction { reason: "Wrong well", signed })
}

// Ann owns one ranch, which has one well, which has one note. The barn's well is on another.
fn sample_state() -> State {
  var sample = State {}
  sample.names.insert("ann", ann.name)
  sample.ranches.insert("bar-k", ranch_of(["ann"]))
  sample.wells.insert("house", well_on("bar-k"))
  sample.versions.insert(("house", 1, 1), version_by(ann))
  sample.ranches.insert("lazy-j", ranch_of([]))
  sample.wells.insert("barn", well_on("lazy-j"))
  sample.explanations.insert(("house", "1"), explanation_by(ann))
  sample
}

// The rule that stops Ann from making this edit to the sample, if she has that role.
fn broken_rule(role: Role, make_edit: fn(edit State), before: State = sample_state()) -> Text? {
  var after = copy before, tx = saved_state.fake_tx("ann", Moment.epoch(), role.rank())
  make_edit(edit after)
  saved_state.run_rules(before, after, edit tx)
  tx.broken_rule.map(rule => Text(rule.text()))
}

fn is_allowed(role: Role, make_edit: fn(edit State)) -> Bool {
  broken_rule(role, make_edit) is none
}

test "only the crew can set someone else's name" {
  expect is_allowed(:owner, db => db.names.put("ann", "Ann"))
  expect not is_allowed(:owner, db => db.names.put("bo", "Bo"))
  expect is_allowed(:repairer, db => db.names.put("bo", "Bo"))
}

test "nobody on the crew changes to another's name" {
  (role, name) = (each(Role.owner, Role.repairer), each("Mal B.", "ann lee", "M\u{430}l"))
  var tx = saved_state.fake_tx("office", Moment.epoch(), Role.manager.rank())
  id = members.add_account(edit tx, "mal", members.no_password(), database).id
  members.set_role(edit tx, id, role.rank(), members.allowed_by_app(), database)

  var before = State {}
  before.names.insert("ann", ann.name)
  before.names.insert(id, "Mal")
  var after = copy before
  after.names.put(id, UserName(name))
  saved_state.run_rules(before, after, edit tx)
  expect (tx.broken_rule is none) == (role == :owner or name == "Mal B.")
}

test "only the crew changes the records" {
  role = each(Role.owner, Role.repairer)
  may = role == :repairer
  expect is_allowed(role, db => db.ranches.put("new", ranch_of([]))) == may
  expect is_allowed(role, db => db.wells.put("new", well_on("bar-k"))) == may
  expect is_allowed(role, db => db.versions.put(("house", 1, 2), version_by(ann))) == may
}

test "only a manager decides who sees a well" {
  role = each(Role.repairer, Role.manager)
  may = role == :manager
  expect is_allowed(role, db => db.ranches.put("new", ranch_of(["bo"]))) == may
  expect is_allowed(role, db => db.ranches.put("bar-k", ranch_of(["ann", "bo"]))) == may
  expect is_allowed(role, db => db.ranches.put("bar-k", ranch_of([]))) == may
  expect is_allowed(role, db => db.wells.put("house", well_on("lazy-j"))) == may
}

test "what a note said is never changed or lost" {
  expect not is_allowed(
    :manager,
    db => db.versions.put(("house", 1, 1), version_by(ann, year: 1968)),
  )
  expect not is_allowed(:manager, db => db.versions.remove(("house", 1, 1)))
}

test "a well never goes, or loses its ranch" {
  expect not is_allowed(:manager, db => db.wells.remove("house"))
  expect not is_allowed(:manager, db => db.ranches.remove("bar-k"))
  expect not is_allowed(:manager, db => db.wells.put("house", well_on("nowhere")))
}

test "a note is signed by its writer, and isn't dated ahead" {
  expect not is_allowed(:manager, db => db.versions.put(("house", 2, 1), version_by(Signature {
    ..ann,
    user_id: "bo",
  })))

  expect not is_allowed(
    :manager,
    db => db.versions.put(("house", 2, 1), version_by(ann, year: 1970)),
  )
}

test "only the crew adds an explanation, in their own name, and it stays" {
  expect is_allowed(:repairer, db => db.explanations.put(("house", "2"), explanation_by(ann)))
  expect not is_allowed(:owner, db => db.explanations.put(("house", "2"), explanation_by(ann)))
  expect not is_allowed(
    :manager,
    db => db.explanations.put(("house", "2"), explanation_by(Signature { ..ann, user_id: "bo" })),
  )
  expect not is_allowed(:manager, db => db.explanations.remove(("house", "1")))
}

test "only the crew takes an explanation back, and that stays as it was written" {
  key: (Text, Text) = ("house", "1")
  expect is_allowed(:repairer, db => db.retractions.put(key, retraction_by(ann)))
  expect not is_allowed(:owner, db => db.retractions.put(key, retraction_by(ann)))

  var before = sample_state()
  before.retractions.insert(key, retraction_by(Signature { ..ann, user_id: "bo", name: "Bo" }))
  rule: Text = "what a note said is never changed or lost"
  expect broken_rule(:manager, db => db.retractions.remove(key), before: before) == rule
  expect broken_rule(:manager, db => db.retractions.put(key, retraction_by(ann)), before: before)
    == rule
}

test "a note is filed under the well that owns it" {
  rule: Text = "a note is filed under the well that owns it"
  (filed_under, owner) = each(("barn", "house"), ("nowhere", "nowhere"))
  (version, explanation) = (version_by(ann, well_id: owner), explanation_by(ann, well_id: owner))
  expect broken_rule(:manager, db => db.versions.put((filed_under, 1, 1), version)) == rule
  expect broken_rule(:manager, db => db.explanations.put((filed_under, "1"), explanation)) == rule
  retraction = retraction_by(ann, well_id: owner)
  expect broken_rule(:manager, db => db.retractions.put((filed_under, "1"), retraction)) == rule
}

test "notes and their versions are numbered from 1, with no gaps" {
  (number, revision) = (each(-1..=3), each(-1..=3))
  is_next = (number, revision) is (1, 2) | (2, 1)
  is_saved = (number, revision) == (1, 1)
  expect is_allowed(:manager, db => db.versions.put(("house", number, revision), version_by(ann)))
    == (is_next or is_saved)
}

// The two versions that move House's note 1 to the barn's well, with their keys.
data Ends { from: VersionKey, left: Version, to: VersionKey, arrived: Version }

fn ends_of_move(from: VersionKey = ("house", 1, 2), to: VersionKey = ("barn", 1, 1)) -> Ends {
  visit = Version { report: visit_in(1969), is_struck: false, reason: "", signed: ann }
  left = Version { ..visit, is_struck: true, move: Move { direction: :to, other: to } }
  Ends {
    from,
    left,
    to,
    arrived: Version { ..visit, move: Move { direction: :from, other: from } },
  }
}

fn Ends.save(self, edit db: State) {
  db.versions.put(@from, Private(@from.0, @left))
  db.versions.put(@to, Private(@to.0, @arrived))
}

const whole_move_rule: Text = "a note leaves one well just as it arrives at another"

test "a move is saved on both wells or on neither" {
  ends = ends_of_move()
  expect is_allowed(:repairer, db => ends.save(edit db))
  (key, half) = each((ends.from, ends.left), (ends.to, ends.arrived))
  expect broken_rule(:manager, db => db.versions.put(key, Private(key.0, half))) == whole_move_rule
}

test "a move strikes out the old note, and a new one on another well says the same" {
  var ends = ends_of_move()
  match each(0..9) {
    0 => ends.left.is_struck = false
    1 => ends.arrived.is_struck = true
    2 => ends.left.move = none
    3 => ends.arrived.move = none
    4 => ends.left.report = visit_in(1968)
    5 => ends.arrived.report = visit_in(1968)
    6 => {
      ends.left.report = visit_in(1968)
      ends.arrived.report = visit_in(1968)
    }
    7 => ends = ends_of_move(to: ("house", 2, 1))
    else => ends = ends_of_move(from: ("house", 2, 1))
  }

  expect broken_rule(:manager, db => ends.save(edit db)) == whole_move_rule
}

test "a move doesn't take a note that's struck out, or amend one that's on the other well" {
  var before = sample_state()
  before.versions.insert(("barn", 1, 1), version_by(ann, well_id: "barn"))
  struck = Version { ..ends_of_move().left, move: none }
  before.versions.insert(("house", 2, 1), Private("house", struck))
  ends =
    each(ends_of_move(from: ("house", 2, 2), to: ("barn", 2, 1)), ends_of_move(to: ("barn", 1, 2)))
  expect broken_rule(:manager, db => ends.save(edit db), before: before) == whole_move_rule
}

test "a note that was moved away is never amended, but the new one may be" {
  var before = sample_state()
  ends_of_move().save(edit before)
  (put_back, corrected) = (version_by(ann), version_by(ann, well_id: "barn"))
  rule: Text = "a note that was moved away is never amended"
  expect broken_rule(:manager, db => db.versions.put(("house", 1, 3), put_back), before: before)
    == rule
  expect broken_rule(:manager, db => db.versions.put(("barn", 1, 2), corrected), before: before)
    is none
}

// Whether Ann may sign a new note like this, an explanation, and the taking back of one.
fn may_sign(before: State, signed: Signature) -> (Bool, Bool, Bool) {
  (version, explanation) = (version_by(signed), explanation_by(signed))
  (
    broken_rule(:manager, db => db.versions.put(("house", 2, 1), version), before: before) is none,
    broken_rule(:manager, db => db.explanations.put(("house", "2"), explanation), before: before)
      is none,
    broken_rule(
      :manager,
      db => db.retractions.put(("house", "1"), retraction_by(signed)),
      before: before,
    ) is none,
  )
}

test "a signature has its writer's own name, and the time that it was saved" {
  expect may_sign(sample_state(), ann) == (true, true, true)
  expect may_sign(sample_state(), Signature { ..ann, name: "Ray" }) == (false, false, false)
  expect may_sign(sample_state(), Signature { ..ann, at: ann.at - 1s }) == (false, false, false)
}

test "nobody signs with a name that another account has signed with" {
  var db = sample_state()
  other = Signature {
    ..ann,
    user_id: each("al", "ann", "anna", "bo"),
    name: each("Ray", "ray.", "Ray O"),
  }

  match each(0..3) {
    0 => db.versions.insert(("barn", 1, 1), version_by(other, well_id: "barn"))
    1 => db.explanations.insert(("barn", "1"), explanation_by(other, well_id: "barn"))
    else => db.retractions.insert(("barn", "1"), retraction_by(other, well_id: "barn"))
  }

  db.names.put("ann", "Ray")
  may = other.user_id == "ann" or other.name == "Ray O"
  expect may_sign(db, Signature { ..ann, name: "Ray" }) == (may, may, may)
}

test "nobody signs with a name in disguise" {
  var db = sample_state()
  db.names.put("ann", "R\u{430}y")
  expect may_sign(db, Signature { ..ann, name: "R\u{430}y" }) == (false, false, false)
}

// The rule and the mutations both ask `is_future`, so only this would notice a slip in it.
test "a day begins 14 hours before it does in UTC, as it does on Kiritimati" {
  day = Date { year: 2027, month: 3, day: 2 }
  begins = time.parse("2027-03-01T10:00:00Z") else panic("that isn't a time")
  expect is_future(day, begins - 1ms) and not is_future(day, begins)
  expect is_future(Date { year: 9999, month: 12, day: 31 }, begins)
  expect not is_future(Date { year: 1900, month: 1, day: 1 }, begins)
}

// The rules that every change to the State has to pass. A `guard_rule` is checked on each change.
// So is a `keeps_rule`, and the line after it has `stet prove` show that no mutation can break it.
part of state

// ## Names

fn only_the_crew_sets_anothers_name(before: State, after: State, edit tx: Tx) {
  is_own = after.names.all_changes(before.names, (member_id, _, _) => member_id == tx.user_id)
  tx.guard_rule("only the crew can set someone else's name", is_own or roles.is_crew(tx.role))
}

fn the_crew_takes_nobody_elses_name(before: State, after: State, edit tx: Tx) {
  // This goes by the account's role now. `tx.role` is from when the request began.
  is_free = after.names.all_changes(before.names, (member_id, old_name, new_name) => {
    chosen = new_name else return true
    old_name is none
      or not roles.is_crew(tx.members.get(member_id)?.role else 0)
      or (is_plain(chosen) and not before.is_anothers_name(chosen, member_id))
  })

  kept = tx.keeps_rule("nobody on the crew changes to another's name", is_free)
  proved require kept
}

// ## Who may change what

fn only_the_crew_changes_the_records(before: State, after: State, edit tx: Tx) {
  // A new table won't compile until it's listed here.
  State { names: _, ranches, wells, versions: _, explanations: _, retractions: _ } = after
  is_untouched = is_unchanged(before.ranches, ranches)
    and is_unchanged(before.wells, wells)
    and signs_nothing(before, after)
  kept = tx.keeps_rule("only the crew changes the records", roles.is_crew(tx.role) or is_untouched)
  proved require kept
}

fn signs_nothing(before: State, after: State) -> Bool {
  is_unchanged(before.versions, after.versions)
    and is_unchanged(before.explanations, after.explanations)
    and is_unchanged(before.retractions, after.retractions)
}

fn is_unchanged<K: store.SavedKey, V: Copy + Owned + Equal, By: store.Indexes<K, V>>(
  before: store.Table<K, V, store.InMemory, By>,
  after: store.Table<K, V, store.InMemory, By>,
) -> Bool {
  after.all_changes(before, (_, _, _) => false)
}

fn only_a_manager_decides_who_sees_a_well(before: State, after: State, edit tx: Tx) {
  same_owners = after.ranches.all_changes(before.ranches, (_, old_ranch, new_ranch) => {
    (old_ranch?.owner_ids else []) == (new_ranch?.owner_ids else [])
  })

  none_moved = after.wells.all_changes(before.wells, (_, old_well, new_well) => {
    old_well is none or old_well?.owner == new_well?.owner
  })

  is_allowed = roles.is_manager(tx.role) or (same_owners and none_moved)
  kept = tx.keeps_rule("only a manager decides who sees a well", is_allowed)
  proved require kept
}

// ## Nothing is lost

fn nothing_written_is_changed_or_lost(before: State, after: State, edit tx: Tx) {
  only_added = after.versions.all_old_rows(before.versions, _ => false)
    and after.explanations.all_old_rows(before.explanations, _ => false)
    and after.retractions.all_old_rows(before.retractions, _ => false)
  kept = tx.keeps_rule("what a note said is never changed or lost", only_added)
  proved require kept
}

// A note is read by way of its well, and a well by way of its ranch.
fn a_well_stays_and_has_a_ranch(before: State, after: State, edit tx: Tx) {
  ranches_stay = after.ranches.all_changes(before.ranches, (_, _, ranch) => ranch is not none)
  wells_stay = after.wells.all_changes(before.wells, (_, _, well) => {
    well is some(stored) and after.ranches.has(stored.owner)
  })

  kept = tx.keeps_rule("a well never goes, or loses its ranch", ranches_stay and wells_stay)
  proved require kept
}

// ## Signatures

// A reader sees just the name, so that has to be the writer's as well as the account.
fn the_writer_signs_what_is_written(before: State, after: State, edit tx: Tx) {
  writer = Signature { user_id: tx.user_id, name: writers_name(before, tx), at: tx.now }
  is_signed = all_saved(before.versions, after.versions, it => it.signed == writer)
    and all_saved(before.explanations, after.explanations, it => it.signed == writer)
    and all_saved(before.retractions, after.retractions, it => it.signed == writer)
  kept = tx.keeps_rule("what's written is signed by its writer", is_signed)
  proved require kept
}

fn nobody_signs_with_anothers_name(before: State, after: State, edit tx: Tx) {
  is_own = signs_nothing(before, after) or before.may_sign_as(writers_name(before, tx), tx.user_id)
  kept = tx.keeps_rule("nobody signs with another's name", is_own)
  proved require kept
}

fn writers_name(db: State, tx: Tx) -> Text { db.names.get(tx.user_id) else "" }

// Whether each row that this change saves passes the test. Like `version_at`, this opens any well's
// rows, so src/main.stet lets only the rules call it.
fn all_saved<K: store.SavedKey, T: Signed>(
  before: SignedTable<K, T>,
  after: SignedTable<K, T>,
  passes: fn(T) -> Bool,
) -> Bool {
  after.all_changes(before, (_, _, saved) => {
    stored = saved else return true
    stored.read(private_rows.read_as(stored.owner)) is some(row) and passes(row)
  })
}

// ## Moving a note

fn a_move_is_saved_on_both_wells(before: State, after: State, edit tx: Tx) {
  is_whole =
    after.versions.all_changes(before.versions, (key, _, _) => is_whole_move(before, after, key))
  kept = tx.keeps_rule("a note leaves one well just as it arrives at another", is_whole)
  proved require kept
}

// If the version with that key is one end of a move, this change also saved the other end, on
// another well. The note that left was standing and is struck out, and the new one says the same.
fn is_whole_move(before: State, after: State, key: VersionKey) -> Bool {
  Move { direction, other } = version_at(after, key)?.move else return true
  (from, to) = if direction is :to { (key, other) } else { (other, key) }
  ((from_well, _, _), (to_well, _, to_revision)) = (from, to)
  from_well != to_well
    and to_revision == 1
    and not before.versions.has(other)
    and previous_version(before, from) is some(was)
    and version_at(after, from) is some(left)
    and version_at(after, to) is some(arrived)
    and left.move == Move { direction: :to, other: to }
    and arrived.move == Move { direction: :from, other: from }
    and (was.is_struck, left.is_struck, arrived.is_struck) == (false, true, false)
    and left.report == was.report
    and arrived.report == was.report
}

fn a_note_that_moved_away_is_never_amended(before: State, after: State, edit tx: Tx) {
  stays_moved = after.versions.all_changes(before.versions, (key, _, _) => {
    previous_version(after, key)?.move?.direction != :to
  })

  kept = tx.keeps_rule("a note that was moved away is never amended", stays_moved)
  proved require kept
}

fn version_at(db: State, key: VersionKey) -> Version? {
  stored = try db.versions.get(key)
  copy try stored.read(private_rows.read_as(stored.owner))
}

fn previous_version(db: State, key: VersionKey) -> Version? {
  (well_id, number, revision) = key
  if revision > 1 { version_at(db, (well_id, number, revision - 1)) } else { none }
}

// ## Dates

fn no_note_is_dated_in_the_future(before: State, after: State, edit tx: Tx) {
  // A move saves two versions, and its proof needs this step to take them one at a time.
  prove every key: VersionKey {
    if not before.versions.has(key) and version_at(after, key) is some(saved) {
      not is_future(saved.report.date, tx.now)
    }
  }

  none_ahead =
    all_saved(before.versions, after.versions, it => not is_future(it.report.date, tx.now))
  kept = tx.keeps_rule("no note is dated in the future", none_ahead)
  proved require kept
}

// The server doesn't know the crew's time zone, so a day counts once it has begun anywhere.
pub fn is_future(day: Date, now: Moment) -> Bool { day.start_of_day() > now + 14h }

// ## Invariants

// Otherwise a note would be lost to its readers, or would stop them from opening another well.
fn notes_are_filed_under_their_wells(before: State, after: State, edit checks: Checks) {
  are_filed = all_filed(after, before.versions, after.versions, ((well_id, _, _)) => well_id)
    and all_filed(after, before.explanations, after.explanations, ((well_id, _)) => well_id)
    and all_filed(after, before.retractions, after.retractions, ((well_id, _)) => well_id)
  kept = checks.keeps_rule("a note is filed under the well that owns it", are_filed)
  proved require kept
}

// Whether each row that this change saves is owned by the well in its key, and that well exists.
fn all_filed<K: store.SavedKey, T: Signed>(
  db: State,
  before: SignedTable<K, T>,
  after: SignedTable<K, T>,
  well_in: fn(K) -> Text,
) -> Bool {
  after.all_changes(before, (key, _, saved) => {
    stored = saved else return true
    stored.owner == well_in(key) and db.wells.has(stored.owner)
  })
}

// A version that was slipped in below the others would be shown as the original.
fn notes_are_numbered_with_no_gaps(before: State, after: State, edit checks: Checks) {
  is_in_turn = after.versions.all_changes(before.versions, (key, _, version) => {
    (well_id, number, revision) = key
    if revision == 1 {
      version is none or number == 1 or after.versions.has((well_id, number - 1, 1))
    } else {
      version is none or after.versions.has((well_id, number, revision - 1))
    }
  })

  checks.guard_rule("notes and their versions are numbered from 1, with no gaps", is_in_turn)
}

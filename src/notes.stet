// Service notes. Entering, correcting, striking out and moving add versions, and never edit one.
import calls { Seen }
import server/backend { Tx, User }
import server/private_rows { Private }
import ../share/flags { Flag }
import ../share/logbook { Entry, Reason }
import ../share/replay
import ../share/report { Report }
import ./access { OpenWell }
import ./account
import ./reading
import ./state { Explanation, Move, Retraction, State, Version, VersionKey }

export query list(user: User, db: State, well_id: Text) -> List<Entry> {
  claim succeeds == access.may_open(db, user, well_id)

  // So what `reading.entries` claims is true of the reply too.
  claim if succeeds {
    result == reading.entries(db, user, access.well(db, user, well_id))
  }

  reading.entries(db, user, access.well(db, user, well_id))
}

// Whether the store has just this version under that key.
spec fn is_saved_as(
  db: State,
  key: VersionKey,
  report: Report,
  reason: Str,
  is_struck: Bool,
  move: Move?,
) -> Bool {
  (well_id, _, _) = key
  any signed: state.Signature {
    db.versions.row(key) is some(row)
      and identical(row, Private(well_id, Version { report, is_struck, reason, signed, move }))
  }
}

// Returns the new note's number.
export mutation add(user: User, edit db: State, edit tx: Tx, well_id: Text, report: Report) -> Int {
  claim if succeeds {
    is_saved_as(db, (well_id, result, 1), report, "", false, none)
  }

  access.check_crew(tx)
  number = access.well(db, user, well_id).next_number(db)
  save(edit db, (well_id, number, 1), new_version(db, tx, report))
  number
}

// Correcting a note that's struck out puts it back, unless it was moved.
export mutation correct(
  user: User,
  edit db: State,
  edit tx: Tx,
  well_id: Text,
  number: Int,
  revision: Seen<Int>,
  report: Report,
  reason: Reason,
) {
  claim if succeeds {
    is_saved_as(db, (well_id, number, revision.value + 1), report, reason, false, none)
  }

  access.check_crew(tx)
  current = version_as_seen(db, access.well(db, user, well_id), number, revision)
  if report == current.report and not current.is_struck {
    fail calls.invalid("That's what the note says already.")
  }

  check_date(tx, report)  // `new_version` does too, but a wrong date is refused first.
  if current.was_moved_away() {
    fail calls.invalid("That note was moved to another well, so it can't be put back.")
  }

  save(edit db, (well_id, number, revision.value + 1), new_version(db, tx, report, reason: reason))
}

// For a note that shouldn't count anywhere, such as one that was entered twice.
export mutation strike_out(
  user: User,
  edit db: State,
  edit tx: Tx,
  well_id: Text,
  number: Int,
  revision: Seen<Int>,
  reason: Reason,
) {
  access.check_crew(tx)
  current = version_as_seen(db, access.well(db, user, well_id), number, revision)
  if not current.is_standing() { fail calls.invalid("That note is already struck out.") }
  struck = Version { ..new_version(db, tx, current.report, reason: reason), is_struck: true }
  save(edit db, (well_id, number, revision.value + 1), struck)
}

// For a note that was entered on the wrong well. Returns its number on the right one.
export mutation move(
  user: User,
  edit db: State,
  edit tx: Tx,
  well_id: Text,
  number: Int,
  revision: Seen<Int>,
  to_id: Text,
  reason: Reason,
) -> Int {
  // It's the version that they saw, and the well that they picked. `State.rules` says the rest.
  claim if succeeds {
    picked = Move { direction: :to, other: (to_id, result, 1) }
    any report: Report {
      is_saved_as(db, (well_id, number, revision.value + 1), report, reason, true, picked)
    }
  }

  access.check_crew(tx)
  (wrong, right) = (access.well(db, user, well_id), access.well(db, user, to_id))
  if to_id == well_id { fail calls.invalid("That's the well that the note is on.") }
  amended = "Someone has amended this note since you chose to move it. Cancel, and read it again."
  current = version_as_seen(db, wrong, number, revision, message: amended)
  if not current.is_standing() {
    fail calls.invalid("That note is struck out, so it can't be moved.")
  }

  new_number = right.next_number(db)
  old_key = (well_id, number, revision.value + 1)
  new_key = (to_id, new_number, 1)
  to = Move { direction: :to, other: new_key }
  from = Move { direction: :from, other: old_key }
  same = new_version(db, tx, current.report)
  save(edit db, old_key, Version { ..same, is_struck: true, reason, move: to })
  save(edit db, new_key, Version { ..same, move: from })
  new_number
}

// The flag stays on its note, but no longer counts as one to check.
export mutation explain_flag(
  user: User,
  edit db: State,
  edit tx: Tx,
  well_id: Text,
  number: Int,
  seen: Seen<Flag>,
  reason: Reason,
) {
  access.check_crew(tx)
  all = reading.entries(db, user, access.well(db, user, well_id))
  flag = todays_flag(all, number)
  seen.check_unchanged(flag)
  if all.any(entry => entry.number == number and entry.explanation_of(flag) is not none) {
    fail calls.invalid("Someone has just explained that flag.")
  }

  explanation = Explanation { number, flag, reason, signed: account.signature(db, tx) }
  db.explanations.insert((well_id, tx.new_id()), Private(well_id, explanation))
}

// The flag needs checking again. This names the explanation, and not just its flag, so that a
// screen that's out of date can't take back a newer one.
export mutation take_back_explanation(
  user: User,
  edit db: State,
  edit tx: Tx,
  well_id: Text,
  number: Int,
  id: Text,
  reason: Reason,
) {
  claim if succeeds { (old db).retractions.row((well_id, id)) is none }
  claim if succeeds {
    any signed: state.Signature {
      db.retractions.row((well_id, id)) is some(row)
        and identical(row, Private(well_id, Retraction { reason, signed }))
    }
  }

  access.check_crew(tx)
  all = reading.entries(db, user, access.well(db, user, well_id))
  if db.retractions.has((well_id, id)) {
    fail calls.invalid("That explanation has already been taken back.")
  }

  entry =
    all.first_where(it => it.number == number) else fail calls.not_found("There's no such note.")
  flag = todays_flag(all, number)
  if entry.explanation_of(flag)?.id != id {
    fail calls.invalid("That explanation doesn't cover the note's flag any more.")
  }

  retraction = Retraction { reason, signed: account.signature(db, tx) }
  db.retractions.insert((well_id, id), Private(well_id, retraction))
}

fn todays_flag(all: [Entry], number: Int) -> Flag {
  replay.flag_on(number, replay.replay(logbook.standing_notes(all)).steps)
    else fail calls.invalid("That note isn't flagged any more.")
}

// A note's newest version, which has to be the one that the repairer saw.
fn version_as_seen(
  db: State,
  well: OpenWell,
  number: Int,
  revision: Seen<Int>,
  message: Str? = none,
) -> Version {
  newest = well.newest_version(db, number) else fail calls.not_found("There's no such note.")
  revision.check_unchanged(newest.revision, message: message)
  newest.version
}

fn check_date(tx: Tx, report: Report) {
  if state.is_future(report.date, tx.now) {
    fail calls.invalid("The date of the work can't be in the future.")
  }
}

// A standing version that says this, signed by whoever is saving it. This and `save` are inline so
// that the proofs of `State.rules` see just what each mutation saves.
inline fn new_version(db: State, tx: Tx, report: Report, reason: Str = "") -> Version {
  check_date(tx, report)
  Version { report, is_struck: false, reason, signed: account.signature(db, tx) }
}

inline fn save(edit db: State, key: VersionKey, take version: Version) {
  (well_id, _, _) = key
  db.versions.insert(key, Private(well_id, version))
}

// Service notes. Entering, correcting, striking out and moving add versions, and never edit one.
import calls { Seen }
import server/backend { Tx, User }
import server/private_rows { Private }
import ../share/flags { Flag }
import ../share/logbook { Entry, Reason }
import ../share/replay
import ../share/report { Report }
import ./access { OpenWell }
import ./account
import ./reading
import ./state { Explanation, Move, Retraction, State, Version }

export query list(user: User, db: State, well_id: Text) -> List<Entry> {
  claim succeeds == access.may_open(db, user, well_id)

  // So what `reading.entries` claims is true of the reply too.
  claim if succeeds {
    result == reading.entries(db, user, access.well(db, user, well_id))
  }

  reading.entries(db, user, access.well(db, user, well_id))
}

// Whether the store has just this version under that well, note and revision.
spec fn is_saved_as(
  db: State,
  place: (Text, Int, Int),
  report: Report,
  reason: Str,
  is_struck: Bool,
  move: Move?,
) -> Bool {
  any signed: state.Signature {
    db.versions.row(place) is some(row)
      and identical(row, Private(place.0, Version { report, is_struck, reason, signed, move }))
  }
}

// Returns the new note's number.
export mutation add(user: User, edit db: State, edit tx: Tx, well_id: Text, report: Report) -> Int {
  claim if succeeds {
    is_saved_as(db, (well_id, result, 1), report, "", false, none)
  }

  access.check_crew(tx)
  well = access.well(db, user, well_id)
  number = next_number(db, user, well)
  save(edit db, tx, well, (number, 1), report)
  prove not state.is_future(report.date, tx.now)
  number
}

// Correcting a note that's struck out puts it back, unless it was moved.
export mutation correct(
  user: User,
  edit db: State,
  edit tx: Tx,
  well_id: Text,
  number: Int,
  revision: Seen<Int>,
  report: Report,
  reason: Reason,
) {
  claim if succeeds {
    is_saved_as(db, (well_id, number, revision.value + 1), report, reason, false, none)
  }

  access.check_crew(tx)
  well = access.well(db, user, well_id)
  entry = entry_as_seen(db, user, well, number, revision)
  if report == entry.current.report and not entry.current.is_struck {
    fail calls.invalid("That's what the note says already.")
  }

  save(edit db, tx, well, (number, entry.revision() + 1), report, reason: reason)
}

// For a note that shouldn't count anywhere, such as one that was entered twice.
export mutation strike_out(
  user: User,
  edit db: State,
  edit tx: Tx,
  well_id: Text,
  number: Int,
  revision: Seen<Int>,
  reason: Reason,
) {
  access.check_crew(tx)
  well = access.well(db, user, well_id)
  entry = entry_as_seen(db, user, well, number, revision)
  if entry.current.is_struck { fail calls.invalid("That note is already struck out.") }
  next = (number, entry.revision() + 1)
  save(edit db, tx, well, next, entry.current.report, reason: reason, is_struck: true)
}

// For a note that was entered on the wrong well. Returns its number on the right one.
export mutation move(
  user: User,
  edit db: State,
  edit tx: Tx,
  well_id: Text,
  number: Int,
  revision: Seen<Int>,
  to_id: Text,
  reason: Reason,
) -> Int {
  // It's the version that they saw, and the well that they picked. `State.rules` says the rest.
  claim if succeeds {
    picked = Move { direction: :to, other: (to_id, result, 1) }
    any report: Report {
      is_saved_as(db, (well_id, number, revision.value + 1), report, reason, true, picked)
    }
  }

  access.check_crew(tx)
  (wrong, right) = (access.well(db, user, well_id), access.well(db, user, to_id))
  if to_id == well_id { fail calls.invalid("That's the well that the note is on.") }
  amended = "Someone has amended this note since you chose to move it. Cancel, and read it again."
  latest = entry_as_seen(db, user, wrong, number, revision, message: amended).revision()
  current = wrong.version(db, number, latest) else panic("versions are numbered with no gaps")
  if current.is_struck {
    fail calls.invalid("That note is struck out, so it can't be moved.")
  }

  new_number = next_number(db, user, right)
  to = Move { direction: :to, other: (to_id, new_number, 1) }
  from = Move { direction: :from, other: (well_id, number, latest + 1) }
  next = (number, latest + 1)
  save(edit db, tx, wrong, next, current.report, reason: reason, is_struck: true, move: to)
  save(edit db, tx, right, (new_number, 1), current.report, move: from)
  new_number
}

// The flag stays on its note, but no longer counts as one to check.
export mutation explain_flag(
  user: User,
  edit db: State,
  edit tx: Tx,
  well_id: Text,
  number: Int,
  seen: Seen<Flag>,
  reason: Reason,
) {
  access.check_crew(tx)
  all = reading.entries(db, user, access.well(db, user, well_id))
  flag = flag_on(all, number) else fail calls.invalid("That note isn't flagged any more.")
  seen.check_unchanged(flag)
  if all.any(entry => entry.number == number and entry.explanation_of(flag) is not none) {
    fail calls.invalid("Someone has just explained that flag.")
  }

  explanation = Explanation { number, flag, reason, signed: account.signature(db, tx) }
  db.explanations.insert((well_id, tx.new_id()), Private(well_id, explanation))
}

// The flag needs checking again. This names the explanation, and not just its flag, so that a
// screen that's out of date can't take back a newer one.
export mutation take_back_explanation(
  user: User,
  edit db: State,
  edit tx: Tx,
  well_id: Text,
  number: Int,
  id: Text,
  reason: Reason,
) {
  claim if succeeds { (old db).retractions.row((well_id, id)) is none }
  claim if succeeds {
    any signed: state.Signature {
      db.retractions.row((well_id, id)) is some(row)
        and identical(row, Private(well_id, Retraction { reason, signed }))
    }
  }

  access.check_crew(tx)
  all = reading.entries(db, user, access.well(db, user, well_id))
  if db.retractions.has((well_id, id)) {
    fail calls.invalid("That explanation has already been taken back.")
  }

  entry =
    all.first_where(it => it.number == number) else fail calls.not_found("There's no such note.")
  flag = flag_on(all, number) else fail calls.invalid("That note isn't flagged any more.")
  if entry.explanation_of(flag)?.id != id {
    fail calls.invalid("That explanation doesn't cover the note's flag any more.")
  }

  retraction = Retraction { reason, signed: account.signature(db, tx) }
  db.retractions.insert((well_id, id), Private(well_id, retraction))
}

fn flag_on(all: [Entry], number: Int) -> Flag? {
  replay.replay(logbook.standing_notes(all)).steps.first_where(step => step.number == number)?.flag
}

fn next_number(db: State, user: User, well: OpenWell) -> Int {
  (reading.entries(db, user, well).last()?.number else 0) + 1
}

fn entry_as_seen(
  db: State,
  user: User,
  well: OpenWell,
  number: Int,
  revision: Seen<Int>,
  message: Str? = none,
) -> Entry {
  entry = reading.entries(db, user, well).first_where(it => it.number == number)
    else fail calls.not_found("There's no such note.")
  revision.check_unchanged(entry.revision(), message: message)
  entry
}

fn save(
  edit db: State,
  tx: Tx,
  well: OpenWell,
  place: (Int, Int),
  report: Report,
  reason: Str = "",
  is_struck: Bool = false,
  move: Move? = none,
) {
  if state.is_future(report.date, tx.now) {
    fail calls.invalid("The date of the work can't be in the future.")
  }

  (number, revision) = place
  if well.version(db, number, revision - 1)?.move?.direction == :to {
    fail calls.invalid("That note was moved to another well, so it can't be put back.")
  }

  version = Version { report, is_struck, reason, signed: account.signature(db, tx), move }
  db.versions.insert((well.id, number, revision), Private(well.id, version))
}

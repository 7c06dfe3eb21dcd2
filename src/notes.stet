// Service notes. Entering, correcting, striking out and moving add versions, and never edit one.
import calls { Seen }
import server/backend { Tx, User }
import server/private_rows { Private }
import ../share/flags { Flag }
import ../share/logbook { Entry, Link, Reason }
import ../share/replay
import ../share/report { Report }
import ./access { FiledExplanation, OpenWell }
import ./account
import ./state { Explanation, Move, Retraction, State, Version }

export query list(user: User, db: State, well_id: Text) -> List<Entry> {
  claim succeeds == access.may_open(db, user, well_id)

  // So what `entries` claims is true of the reply too.
  claim if succeeds { result == entries(db, user, access.well(db, user, well_id)) }

  entries(db, user, access.well(db, user, well_id))
}

// Whether the store has just this version under that well, note and revision.
spec fn is_saved_as(
  db: State,
  place: (Text, Int, Int),
  report: Report,
  reason: Str,
  is_struck: Bool,
  move: Move?,
) -> Bool {
  any signed: state.Signature {
    db.versions.row(place) is some(row)
      and identical(row, Private(place.0, Version { report, is_struck, reason, signed, move }))
  }
}

// Returns the new note's number.
export mutation add(user: User, edit db: State, edit tx: Tx, well_id: Text, report: Report) -> Int {
  claim if succeeds {
    is_saved_as(db, (well_id, result, 1), report, "", false, none)
  }

  access.check_crew(tx)
  well = access.well(db, user, well_id)
  number = next_number(db, user, well)
  save(edit db, tx, well, (number, 1), report)
  prove not state.is_future(report.date, tx.now)
  number
}

// Correcting a note that's struck out puts it back, unless it was moved.
export mutation correct(
  user: User,
  edit db: State,
  edit tx: Tx,
  well_id: Text,
  number: Int,
  revision: Seen<Int>,
  report: Report,
  reason: Reason,
) {
  claim if succeeds {
    is_saved_as(db, (well_id, number, revision.value + 1), report, reason, false, none)
  }

  access.check_crew(tx)
  well = access.well(db, user, well_id)
  entry = entry_as_seen(db, user, well, number, revision)
  if report == entry.current.report and not entry.current.is_struck {
    fail calls.invalid("That's what the note says already.")
  }

  save(edit db, tx, well, (number, entry.revision() + 1), report, reason: reason)
}

// For a note that shouldn't count anywhere, such as one that was entered twice.
export mutation strike_out(
  user: User,
  edit db: State,
  edit tx: Tx,
  well_id: Text,
  number: Int,
  revision: Seen<Int>,
  reason: Reason,
) {
  access.check_crew(tx)
  well = access.well(db, user, well_id)
  entry = entry_as_seen(db, user, well, number, revision)
  if entry.current.is_struck { fail calls.invalid("That note is already struck out.") }
  next = (number, entry.revision() + 1)
  save(edit db, tx, well, next, entry.current.report, reason: reason, is_struck: true)
}

// For a note that was entered on the wrong well. Returns its number on the right one.
export mutation move(
  user: User,
  edit db: State,
  edit tx: Tx,
  well_id: Text,
  number: Int,
  revision: Seen<Int>,
  to_id: Text,
  reason: Reason,
) -> Int {
  // It's the version that they saw, and the well that they picked. `State.rules` says the rest.
  claim if succeeds {
    picked = Move { direction: :to, other: (to_id, result, 1) }
    any report: Report {
      is_saved_as(db, (well_id, number, revision.value + 1), report, reason, true, picked)
    }
  }

  access.check_crew(tx)
  (wrong, right) = (access.well(db, user, well_id), access.well(db, user, to_id))
  if to_id == well_id { fail calls.invalid("That's the well that the note is on.") }
  amended = "Someone has amended this note since you chose to move it. Cancel, and read it again."
  latest = entry_as_seen(db, user, wrong, number, revision, message: amended).revision()
  current = wrong.version(db, number, latest) else panic("versions are numbered with no gaps")
  if current.is_struck {
    fail calls.invalid("That note is struck out, so it can't be moved.")
  }

  new_number = next_number(db, user, right)
  to = Move { direction: :to, other: (to_id, new_number, 1) }
  from = Move { direction: :from, other: (well_id, number, latest + 1) }
  next = (number, latest + 1)
  save(edit db, tx, wrong, next, current.report, reason: reason, is_struck: true, move: to)
  save(edit db, tx, right, (new_number, 1), current.report, move: from)
  new_number
}

// The flag stays on its note, but no longer counts as one to check.
export mutation explain_flag(
  user: User,
  edit db: State,
  edit tx: Tx,
  well_id: Text,
  number: Int,
  seen: Seen<Flag>,
  reason: Reason,
) {
  access.check_crew(tx)
  all = entries(db, user, access.well(db, user, well_id))
  flag = flag_on(all, number) else fail calls.invalid("That note isn't flagged any more.")
  seen.check_unchanged(flag)
  if all.any(entry => entry.number == number and entry.explanation_of(flag) is not none) {
    fail calls.invalid("Someone has just explained that flag.")
  }

  explanation = Explanation { number, flag, reason, signed: account.signature(db, tx) }
  db.explanations.insert((well_id, tx.new_id()), Private(well_id, explanation))
}

// The flag needs checking again. This names the explanation, and not just its flag, so that a
// screen that's out of date can't take back a newer one.
export mutation take_back_explanation(
  user: User,
  edit db: State,
  edit tx: Tx,
  well_id: Text,
  number: Int,
  id: Text,
  reason: Reason,
) {
  claim if succeeds { (old db).retractions.row((well_id, id)) is none }
  claim if succeeds {
    any signed: state.Signature {
      db.retractions.row((well_id, id)) is some(row)
        and identical(row, Private(well_id, Retraction { reason, signed }))
    }
  }

  access.check_crew(tx)
  all = entries(db, user, access.well(db, user, well_id))
  if db.retractions.has((well_id, id)) {
    fail calls.invalid("That explanation has already been taken back.")
  }

  entry =
    all.first_where(it => it.number == number) else fail calls.not_found("There's no such note.")
  flag = flag_on(all, number) else fail calls.invalid("That note isn't flagged any more.")
  if entry.explanation_of(flag)?.id != id {
    fail calls.invalid("That explanation doesn't cover the note's flag any more.")
  }

  retraction = Retraction { reason, signed: account.signature(db, tx) }
  db.retractions.insert((well_id, id), Private(well_id, retraction))
}

fn flag_on(all: [Entry], number: Int) -> Flag? {
  replay.replay(logbook.standing_notes(all)).steps.first_where(step => step.number == number)?.flag
}

// Each entry's versions from the original to the newest, with its number.
spec fn all_versions(listed: [Entry]) -> [(Int, logbook.Version)] {
  last = listed.last() else return []
  all_versions(listed[..listed.size - 1])
    + last.earlier.map(version => (last.number, version))
    + [(last.number, last.current)]
}

spec fn marks_what_was_taken_back(db: State, well: OpenWell, entry: Entry) -> Bool {
  every it in entry.explanations { (it.taken_back is not none) == well.is_taken_back(db, it.id) }
}

pub fn entries(db: State, user: User, well: OpenWell) -> List<Entry> {
  claim all_versions(result)
    == well.versions(db).map(filed => (filed.number, shown(db, user, filed.version)))
  claim logbook.are_in_number_order(result)
  claim every entry in result { marks_what_was_taken_back(db, well, entry) }

  (versions, explanations) = (well.versions(db), well.explanations(db))
  var found = List<Entry>()
  for at, filed in versions {
    invariant all_versions(found)
      == versions[..at].map(it => (it.number, shown(db, user, it.version)))
    invariant logbook.are_in_number_order(found)
    invariant every entry in found { marks_what_was_taken_back(db, well, entry) }
    invariant found.last()?.number == versions[..at].last()?.number

    (number, current) = (filed.number, shown(db, user, filed.version))
    if found.last()?.number == number {
      edit entry = found[found.size - 1]
      entry.earlier.push(entry.current)
      entry.current = current
    } else {
      found.push(Entry { number, current, explanations: explanations_of(number, explanations) })
    }
  }

  found
}

fn shown(db: State, user: User, saved: Version) -> logbook.Version {
  claim result.report == saved.report and result.is_struck == saved.is_struck
  claim result.reason == saved.reason
  claim result.author == saved.signed.name and result.entered == saved.signed.at
  claim (result.link is not none)
    == (saved.move is some(it) and access.may_open(db, user, it.other.0))
  claim if result.link is some(sent) {
    saved.move is some(it)
      and (sent.direction, sent.well_id, sent.number) == (it.direction, it.other.0, it.other.1)
  }

  Version { report, is_struck, reason, signed, move } = saved
  link = link_for(db, user, move)
  logbook.Version { report, is_struck, reason, author: signed.name, entered: signed.at, link }
}

// An owner mustn't learn that someone else's well exists, so they aren't told of the move at all.
fn link_for(db: State, user: User, move: Move?) -> Link? {
  Move { direction, other } = try move
  (well_id, number, _) = other
  well = try access.open_well(db, user, well_id)
  Link { direction, well_id, well: well.details.name, ranch: well.ranch.name, number }
}

fn explanations_of(number: Int, saved: [FiledExplanation]) -> List<logbook.Explanation> {
  saved.filter(filed => filed.explanation.number == number).map(filed => logbook.Explanation {
    id: filed.id,
    flag: filed.explanation.flag,
    reason: filed.explanation.reason,
    author: filed.explanation.signed.name,
    entered: filed.explanation.signed.at,
    taken_back: filed.retraction.map(it => logbook.Retraction {
      reason: it.reason,
      author: it.signed.name,
      entered: it.signed.at,
    }),
  })
}

fn next_number(db: State, user: User, well: OpenWell) -> Int {
  (entries(db, user, well).last()?.number else 0) + 1
}

fn entry_as_seen(
  db: State,
  user: User,
  well: OpenWell,
  number: Int,
  revision: Seen<Int>,
  message: Str? = none,
) -> Entry {
  entry = entries(db, user, well).first_where(it => it.number == number)
    else fail calls.not_found("There's no such note.")
  revision.check_unchanged(entry.revision(), message: message)
  entry
}

fn save(
  edit db: State,
  tx: Tx,
  well: OpenWell,
  place: (Int, Int),
  report: Report,
  reason: Str = "",
  is_struck: Bool = false,
  move: Move? = none,
) {
  if state.is_future(report.date, tx.now) {
    fail calls.invalid("The date of the work can't be in the future.")
  }

  (number, revision) = place
  if well.version(db, number, revision - 1)?.move?.direction == :to {
    fail calls.invalid("That note was moved to another well, so it can't be put back.")
  }

  version = Version { report, is_struck, reason, signed: account.signature(db, tx), move }
  db.versions.insert((well.id, number, revision), Private(well.id, version))
}

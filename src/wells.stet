// The wells, and what's known about each.
import calls { Edit }
import time { Date }
import server/backend { Tx, User }
import server/private_rows { Private }
import ../share/ages
import ../share/condition { Condition }
import ../share/logbook
import ../share/pipe { Feet, Since }
import ../share/places { RanchDetails, WellDetails }
import ../share/replay { PumpDepth }
import ./access { OpenWell }
import ./names { place_key }
import ./reading
import ./state { State }

pub data Well { key id: Text, ranch_id: Text, ranch: RanchDetails, details: WellDetails }

export query one(user: User, db: State, id: Text) -> Well {
  claim succeeds == access.may_open(db, user, id)

  well = access.well(db, user, id)
  Well { id, ranch_id: well.ranch_id, ranch: well.ranch, details: well.details }
}

pub data ListedWell {
  key id: Text,
  name: Text,
  ranch_id: Text,
  ranch: Text,
  depth: PumpDepth?,
  drilled_depth: Feet?,
  last_counted: Date?,
  last_work: Date?,
  oldest_pipe: Since?,
  open_flags: Int,
}

export query list(user: User, db: State) -> List<ListedWell> {
  claim succeeds and every well in result { access.may_open(db, user, well.id) }
  claim succeeds and every id: Text {
    if access.may_open(db, user, id) {
      any well in result { well.id == id }
    }
  }

  // So what `listed` claims is true of the reply too.
  claim succeeds and result == access.wells(db, user).map(well => listed(db, user, well))

  access.wells(db, user).map(well => listed(db, user, well))
}

// Nothing that's worked out is saved, so it can't fall behind the notes.
fn listed(db: State, user: User, well: OpenWell) -> ListedWell {
  spec history = reading.entries(db, user, well)
  spec condition = Condition.after(logbook.standing_notes(history))
  claim result.id == well.id and result.depth == condition.depth
  claim result.drilled_depth == well.details.drilled_depth
  claim result.last_counted == condition.last_counted
  claim result.oldest_pipe
    == ages.oldest(condition.joints, replay.has_full_count(logbook.standing_notes(history)))
  claim result.open_flags == logbook.count_open_flags(history, condition.steps)

  entries = reading.entries(db, user, well)
  today = Condition.after(logbook.standing_notes(entries))
  ListedWell {
    id: well.id,
    name: well.details.name,
    ranch_id: well.ranch_id,
    ranch: well.ranch.name,
    depth: today.depth,
    drilled_depth: well.details.drilled_depth,
    last_counted: today.last_counted,
    last_work: today.last_work,
    oldest_pipe: ages.oldest(today.joints, today.has_exact_depth()),
    open_flags: logbook.count_open_flags(entries, today.steps),
  }
}

export mutation add(
  user: User,
  edit db: State,
  edit tx: Tx,
  ranch_id: Text,
  details: WellDetails,
) -> Text {
  access.check_crew(tx)
  id = tx.new_id()
  check_fits_ranch(db, user, id, ranch_id, details.name)
  db.wells.insert(id, Private(ranch_id, state.Well { details }))
  id
}

export mutation update(
  user: User,
  edit db: State,
  edit tx: Tx,
  id: Text,
  change: Edit<WellDetails>,
) -> WellDetails {
  access.check_crew(tx)
  well = access.well(db, user, id)
  details = change.over(well.details)
  check_fits_ranch(db, user, id, well.ranch_id, details.name)
  db.wells.put(id, Private(well.ranch_id, state.Well { details }))
  details
}

// For land that's sold, or a well that was put on the wrong ranch. Its notes go with it.
export mutation move(
  user: User,
  edit db: State,
  edit tx: Tx,
  id: Text,
  from_id: calls.Seen<Text>,
  ranch_id: Text,
) {
  access.check_manager(tx)
  well = access.well(db, user, id)
  from_id.check_unchanged(well.ranch_id)
  check_fits_ranch(db, user, id, ranch_id, well.details.name)
  db.wells.put(id, Private(ranch_id, state.Well { details: well.details }))
}

// Two wells of one name would split one well's history between them.
fn check_fits_ranch(db: State, user: User, id: Str, ranch_id: Str, name: Str) {
  _ = access.ranch(db, user, ranch_id)
  for other in access.wells(db, user) {
    if other.id == id or other.ranch_id != ranch_id { continue }
    if place_key(other.details.name) == place_key(name) {
      fail calls.invalid("That ranch already has a well with this name.")
    }
  }
}

// How long each joint has been in the well.
import time { Date }
import ./pipe { Joint, Pipe, Since, undated }

// The date of the joint at that place in a full count. If the history has just as many of its kind,
// they keep their dates, in order from the top. Otherwise nobody can say which joints these are.
spec fn found_at(at: Int, found: [Pipe], history: [Joint], date: Date) -> Joint {
  kind = found[at]
  known = history.filter(joint => joint.pipe == kind)
  if known.size == found.count_of(kind) { return known[found[..at].count_of(kind)] }
  Joint { pipe: kind, since: Since { date, or_earlier: true } }
}

pub spec fn as_found(found: [Pipe], history: [Joint], date: Date) -> [Joint] {
  claim undated(result) == found
  claim every at in 0..found.size { result[at] == found_at(at, found, history, date) }

  range_list(0, found.size).map(at => found_at(at, found, history, date))
}

// Gives dates to the pipe that a full count found. It reads the history once for each run of one
// kind, and not for each joint.
pub fn dated(found: [Pipe], history: [Joint], date: Date) -> List<Joint> {
  claim result == as_found(found, history, date)

  var joints = List<Joint>(), known = List<Joint>(), is_known = false, above = 0
  for at, kind in found {
    invariant joints.size == at
      and every i in 0..at { joints[i] == found_at(i, found, history, date) }
    invariant if at > 0 {
      known == history.filter(joint => joint.pipe == found[at - 1])
        and is_known == (known.size == found.count_of(found[at - 1]))
        and above == found[..at].count_of(found[at - 1])
    }

    if at == 0 or found[at - 1] != kind {
      known = history.filter(joint => joint.pipe == kind)
      is_known = known.size == found.count(it => it == kind)
      above = found[..at].count(it => it == kind)
    }

    unknown = Joint { pipe: kind, since: Since { date, or_earlier: true } }
    joints.push(if is_known { known[above] } else { unknown })
    above += 1
  }

  prove every i in 0..found.size { joints[i] == as_found(found, history, date)[i] }
  joints
}

// A count only hands on the sure dates that the history has, and each of those once.
pub proof fn a_count_invents_no_date(found: [Pipe], history: [Joint], date: Date, sure: Joint) {
  require not sure.since.or_earlier
  claim as_found(found, history, date).count_of(sure) <= history.count_of(sure)

  dates_are_handed_on_in_turn(found.size, found, history, date, sure)
}

proof fn dates_are_handed_on_in_turn(
  size: Int,
  found: [Pipe],
  history: [Joint],
  date: Date,
  sure: Joint,
) {
  known = history.filter(joint => joint.pipe == sure.pipe)

  require 0 <= size <= found.size, not sure.since.or_earlier

  claim as_found(found, history, date)[..size].count_of(sure)
    == if known.size == found.count_of(sure.pipe) {
      known[..found[..size].count_of(sure.pipe)].count_of(sure)
    } else {
      0
    }

  if size > 0 {
    dates_are_handed_on_in_turn(size - 1, found, history, date, sure)
  }
}

// Neighbors that are of one kind and have one wording of date.
pub data AgeRow { count: Int, joint: Joint }

pub spec fn joints_in(rows: [AgeRow]) -> [Joint] {
  last = rows.last() else return []
  joints_in(rows[..rows.size - 1]) + range_list(0, last.count).map(_ => last.joint)
}

pub fn rows_by_age(joints: [Joint]) -> List<AgeRow> {
  claim joints_in(result) == joints
  claim every row in result { row.count >= 1 }
  claim every i in 1..result.size { result[i - 1].joint != result[i].joint }

  var rows = List<AgeRow>()
  for at, joint in joints {
    invariant joints_in(rows) == joints[..at]

    if rows.last()?.joint == joint {
      rows[rows.size - 1].count += 1
    } else {
      rows.push(AgeRow { count: 1, joint })
    }
  }

  rows
}

// Unless `is_whole`, the well may have pipe that isn't among these joints, of any age.
pub fn oldest(joints: [Joint], is_whole: Bool) -> Since? {
  claim match result {
    none => joints.is_empty()
    some(since) => (every joint in joints { since.date <= joint.since.date })
      and (any joint in joints { joint.since.date == since.date })
      and since.or_earlier == (not is_whole or any joint in joints { joint.since.or_earlier })
  }

  first = try joints.min_by(joint => joint.since.date)
  or_earlier = not is_whole or joints.any(joint => joint.since.or_earlier)
  Since { date: first.since.date, or_earlier }
}

// The lines that a pull or a count starts from, so that a repairer types only what's different.
import ./ages { rows_by_age }
import ./pipe { JointCount, undated }
import ./replay { has_full_count, in_work_order, Note, string_after, Turn }
import ./report { Line, most_lines }

// A note that's being corrected isn't part of its own history, whatever date it had.
fn notes_before(turn: Turn, notes: [Note]) -> List<Note> {
  notes.filter(note => note.number != turn.number and note.turn().is_before(turn))
}

// A line for each row of the age table, as it stood just before a note that takes this turn.
// Returns none unless that string is exact, has pipe and fits in a note.
pub fn lines_before(turn: Turn, notes: [Note]) -> List<Line>? {
  spec before = notes_before(turn, notes)
  claim if result is some(lines) {
    has_full_count(before)
      and 1 <= lines.size <= most_lines
      and lines.flat_map(line => List.filled(line.count, line.pipe))
        == undated(string_after(in_work_order(before)))
  }

  earlier = notes_before(turn, notes)
  if not earlier.any(note => note.report.work.is_full_count()) { return none }
  rows = rows_by_age(replay.replay(earlier).joints)
  if not (1 <= rows.size <= most_lines) { return none }
  var lines = List<Line>()
  for at, row in rows {
    invariant lines.size == at
      and lines.flat_map(line => List.filled(line.count, line.pipe))
        == undated(ages.joints_in(rows[..at]))

    lines.push(Line { count: try JointCount.of(row.count), pipe: row.joint.pipe })
  }

  lines
}

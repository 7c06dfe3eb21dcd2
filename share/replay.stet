// Rebuilds what hangs in a well from its notes.
part replay_proofs

import time { Date }
import ./pipe { Feet, length_of, Pipe }
import ./report { Report, Work }

// A well's notes are numbered in the order that they were first entered.
pub data Note { key number: Int, report: Report }

// Where a note left the pump.
pub data Step { key number: Int, depth: Feet }

// The string as it hangs now, and a step for each note, in the order that they applied.
pub data Replay { joints: List<Pipe> = [], steps: List<Step> = [] }

// The pump hangs from the last joint, so this is how far its top is below the wellhead.
pub fn Replay.depth(self) -> Feet { length_of(@joints) }

// A day's work begins with pulling the string, and ends with setting it.
fn part_of_day(work: Work) -> Int {
  match work {
    :count(count) => if count.taken is :coming_out { 0 } else { 2 }
    :changes(_) | :visit => 1
  }
}

pub fn applies_before(a: Note, b: Note) -> Bool {
  (a.report.date, part_of_day(a.report.work), a.number)
    < (b.report.date, part_of_day(b.report.work), b.number)
}

pub fn in_work_order(notes: [Note]) -> List<Note> {
  claim is_permutation(result, notes) and result.sorted(applies_before)
  claim every i in 1..result.size { result[i - 1].report.date <= result[i].report.date }

  var ordered = notes.list()
  ordered.sort_with(applies_before)
  ordered
}

// What's in a well that started empty, after these notes have been applied from first to last.
pub spec fn string_after(ordered: [Note]) -> [Pipe] {
  last = ordered.last() else return []
  last.report.work.applied_to(string_after(ordered[..ordered.size - 1])).joints
}

pub fn replay(notes: [Note]) -> Replay {
  claim result.joints == string_after(in_work_order(notes))

  ordered = in_work_order(notes)
  var so_far = Replay {}
  for at, note in ordered {
    invariant so_far.joints == string_after(ordered[..at])

    so_far.joints = note.report.work.applied_to(so_far.joints).joints
    so_far.steps.push(Step { number: note.number, depth: so_far.depth() })
  }

  so_far
}

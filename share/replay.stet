// Rebuilds what hangs in a well from its notes.
part replay_proofs

import time { Date }
import ./flags { Flag }
import ./pipe { Feet, length_of, Pipe }
import ./report { after_work, listed_in, Report, Work }

// A well's notes are numbered in the order that they were first entered.
pub data Note { key number: Int, report: Report }

// Where a note left the pump, and how it disagrees with the notes before it.
pub data Step { key number: Int, depth: Feet, flag: Flag? }

// The string as it hangs now, and a step for each note, in the order that they applied.
pub data Replay { joints: List<Pipe> = [], steps: List<Step> = [] }

// The pump hangs from the last joint, so this is how far its top is below the wellhead.
pub fn Replay.depth(self) -> Feet { length_of(@joints) }

// A day's work begins with pulling the string, and ends with setting it.
fn part_of_day(work: Work) -> Int {
  match work {
    :count(count) => if count.taken is :coming_out { 0 } else { 2 }
    :changes(_) | :visit => 1
  }
}

pub fn applies_before(a: Note, b: Note) -> Bool {
  (a.report.date, part_of_day(a.report.work), a.number)
    < (b.report.date, part_of_day(b.report.work), b.number)
}

pub fn in_work_order(notes: [Note]) -> List<Note> {
  claim is_permutation(result, notes) and result.sorted(applies_before)
  claim every i in 1..result.size { result[i - 1].report.date <= result[i].report.date }

  var ordered = notes.list()
  ordered.sort_with(applies_before)
  ordered
}

// What's in a well that started empty, after these notes have been applied from first to last.
pub spec fn string_after(ordered: [Note]) -> [Pipe] {
  last = ordered.last() else return []
  after_work(string_after(ordered[..ordered.size - 1]), last.report.work)
}

// A count is flagged just when earlier notes speak of pipe, and don't add up to the same joints.
spec fn is_rightly_flagged(step: Step, note: Note, earlier: [Note]) -> Bool {
  step.number == note.number
    and if note.report.work is :count(count) {
      (step.flag is not none)
        == (earlier.any(is_about_pipe)
          and not is_permutation(string_after(earlier), listed_in(count)))
    } else {
      true
    }
}

pub fn is_about_pipe(note: Note) -> Bool { note.report.work is not :visit }

pub fn replay(notes: [Note]) -> Replay {
  spec in_order = in_work_order(notes)
  claim result.joints == string_after(in_order) and result.steps.size == in_order.size
  claim every i in 0..in_order.size {
    is_rightly_flagged(result.steps[i], in_order[i], in_order[..i])
  }

  ordered = in_work_order(notes)
  var so_far = Replay {}
  for at, note in ordered {
    invariant so_far.joints == string_after(ordered[..at]) and so_far.steps.size == at
    invariant every i in 0..at {
      is_rightly_flagged(so_far.steps[i], ordered[i], ordered[..i])
    }

    outcome = note.report.work.applied_to(so_far.joints)
    flag = if note.report.work is :count(_) and ordered[..at].any(is_about_pipe) {
      flags.for_count(so_far.joints, outcome.joints)
    } else {
      flags.for_removal(outcome.not_found)
    }

    so_far.joints = outcome.joints
    so_far.steps.push(Step { number: note.number, depth: so_far.depth(), flag })
  }

  so_far
}

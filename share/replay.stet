// Rebuilds what hangs in a well from its notes.
part replay_proofs

import time { Date }
import ./flags { Flag }
import ./pipe { Feet, Joint, pipe_of, undated }
import ./report { after_work, listed_as, listed_in, Outcome, removes_too_much, Report, Taken }

// A well's notes are numbered in the order that they were first entered.
pub data Note { key number: Int, report: Report }

// `sum` is what the notes add up to. Until a full count applies, there may be pipe that they don't
// mention, so it's only the least that the depth can be.
pub data PumpDepth { sum: Feet, is_exact: Bool }

// Where a note left the pump, and how it disagrees with the notes before it.
pub data Step { key number: Int, depth: PumpDepth, flag: Flag? }

// Returns none if the note with that number has no flag, or isn't among those that were replayed.
pub fn flag_on(number: Int, steps: [Step]) -> Flag? {
  steps.first_where(step => step.number == number)?.flag
}

// The string as it hangs now, and a step for each note, in the order that they applied.
pub data Replay { joints: List<Joint> = [], steps: List<Step> = [] }

// The pump hangs from the last joint, so this is how far its top is below the wellhead.
pub fn Replay.depth(self) -> Feet {
  claim result.units == @joints.sum(it => it.pipe.length.units)

  Feet.units(@joints.sum(joint => joint.pipe.length.units))
}

// When a note applies, among its well's others. `counted` is none for a pull, a change or a visit.
pub data Turn { date: Date, counted: Taken?, number: Int }

pub fn Note.turn(self) -> Turn {
  counted: Taken? = if @report.work is :count(count) { count.taken } else { none }
  Turn { date: @report.date, counted, number: @number }
}

// A day's work begins with pulling the string, and ends with setting it.
fn Turn.part_of_day(self) -> Int {
  match @counted {
    some(:coming_out) => 0
    none => 1
    some(:going_in) => 2
  }
}

pub fn Turn.is_before(self, other: Turn) -> Bool {
  (@date, @part_of_day(), @number) < (other.date, other.part_of_day(), other.number)
}

pub fn applies_before(a: Note, b: Note) -> Bool { a.turn().is_before(b.turn()) }

// On one date, a count of what came out is first, and a count of what went in is last. Notes that
// still tie, as pulls and changes do, go by their numbers.
spec fn may_follow_that_day(first: Note, next: Note) -> Bool {
  if first.report.date == next.report.date {
    match (when_counted(first), when_counted(next)) {
      (some(:coming_out), none | some(:going_in)) | (none, some(:going_in)) => true
      (a, b) => a == b and first.number <= next.number
    }
  } else {
    true
  }
}

spec fn when_counted(note: Note) -> Taken? {
  if note.report.work is :count(count) { count.taken } else { none }
}

pub fn in_work_order(notes: [Note]) -> List<Note> {
  claim is_permutation(result, notes) and result.sorted(applies_before)
  claim every i in 1..result.size { result[i - 1].report.date <= result[i].report.date }
  claim every i in 1..result.size { may_follow_that_day(result[i - 1], result[i]) }

  var ordered = notes.list()
  ordered.sort_with(applies_before)
  ordered
}

// What's in a well that started empty, after these notes have been applied from first to last.
pub spec fn string_after(ordered: [Note]) -> [Joint] {
  last = ordered.last() else return []
  after_work(string_after(ordered[..ordered.size - 1]), last.report)
}

pub spec fn speaks_of_pipe(notes: [Note]) -> Bool {
  any note in notes { note.report.work is :count(_) | :pull(_) | :changes(_) }
}

pub spec fn has_full_count(notes: [Note]) -> Bool {
  any note in notes { note.report.work is :count(_) | :pull(_) }
}

// A count, or what came out in a pull, is flagged just when earlier notes speak of pipe, and don't
// add up to the same joints. A change is flagged just when it removes pipe that they don't have.
pub spec fn deserves_flag(report: Report, earlier: [Note]) -> Bool {
  expected = undated(string_after(earlier))
  match report.work {
    :count(count) => speaks_of_pipe(earlier) and not is_permutation(expected, listed_in(count))
    :pull(pull) => speaks_of_pipe(earlier)
      and not is_permutation(expected, listed_as(pull.lines, :put_back, :left_out))
    :changes(changes) => removes_too_much(string_after(earlier), changes, report.date)
    :visit => false
  }
}

// Whether this step has the right number, depth and flag for the note at that place in the order.
pub spec fn is_right_step(step: Step, ordered: [Note], at: Int) -> Bool {
  step.number == ordered[at].number
    and step.depth.sum.units == string_after(ordered[..at + 1]).sum(it => it.pipe.length.units)
    and step.depth.is_exact == has_full_count(ordered[..at + 1])
    and (step.flag is not none) == deserves_flag(ordered[at].report, ordered[..at])
}

pub fn is_about_pipe(note: Note) -> Bool { note.report.work is not :visit }

pub fn replay(notes: [Note]) -> Replay {
  spec in_order = in_work_order(notes)
  claim result.joints == string_after(in_order) and result.steps.size == in_order.size
  claim every i in 0..in_order.size { is_right_step(result.steps[i], in_order, i) }

  ordered = in_work_order(notes)
  var so_far = Replay {}, is_exact = false
  for at, note in ordered {
    invariant so_far.joints == string_after(ordered[..at]) and so_far.steps.size == at
    invariant every i in 0..at { is_right_step(so_far.steps[i], ordered, i) }
    invariant is_exact == has_full_count(ordered[..at])

    var flag: Flag? = none
    if note.report.work.counted() is some(found) and ordered[..at].any(is_about_pipe) {
      flag = flags.for_count(pipe_of(so_far.joints), found)
    }

    Outcome { joints, not_found } = note.report.applied_to(replace(edit so_far.joints, []))
    if flag is none { flag = flags.for_removal(not_found) }
    prove (flag is not none) == deserves_flag(note.report, ordered[..at]) by {
      cases note.report.work
    }

    so_far.joints = joints
    if note.report.work.is_full_count() { is_exact = true }
    depth = PumpDepth { sum: so_far.depth(), is_exact }
    so_far.steps.push(Step { number: note.number, depth, flag })
  }

  so_far
}

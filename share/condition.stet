// What a well's notes add up to.
import time { Date }
import ./pipe { Feet, Joint }
import ./replay {
  has_full_count, in_work_order, is_about_pipe, is_right_step, Note, PumpDepth, speaks_of_pipe,
  Step, string_after,
}

pub data WaterLevel { depth: Feet, date: Date }

// `depth` is none until some note speaks of pipe. `pump` and `water` are the latest that were
// noted.
pub data Condition {
  joints: List<Joint>,
  steps: List<Step>,
  depth: PumpDepth?,
  last_counted: Date? = none,
  last_work: Date? = none,
  pump: Text = "",
  water: WaterLevel? = none,
}

pub fn Condition.has_exact_depth(self) -> Bool { @depth?.is_exact == true }

pub fn Condition.after(notes: [Note]) -> Condition {
  spec in_order = in_work_order(notes)
  claim result.joints == string_after(in_order)
  claim match result.depth {
    some(depth) =>
      speaks_of_pipe(notes) and depth.sum.units == result.joints.sum(it => it.pipe.length.units)
    none => not speaks_of_pipe(notes)
  }

  claim (result.depth?.is_exact == true) == has_full_count(notes)

  claim result.steps.size == in_order.size
    and every i in 0..in_order.size { is_right_step(result.steps[i], in_order, i) }
  claim is_latest_count(result.last_counted, notes)

  replayed = replay.replay(notes)
  is_exact = notes.any(note => note.report.work.is_full_count())
  depth: PumpDepth? = if notes.any(is_about_pipe) {
    PumpDepth { sum: replayed.depth(), is_exact }
  } else {
    none
  }

  var found = Condition { joints: replayed.joints, steps: replayed.steps, depth }
  for at, note in in_work_order(notes) {
    invariant is_latest_count(found.last_counted, in_order[..at])

    date = note.report.date
    prove every earlier in in_order[..at] { earlier.report.date <= date }
    found.last_work = date
    if note.report.work.is_full_count() { found.last_counted = date }
    if not note.report.pump.is_blank() { found.pump = note.report.pump }
    if note.report.water_level is some(level) { found.water = WaterLevel { depth: level, date } }
  }

  found
}

spec fn is_latest_count(day: Date?, notes: [Note]) -> Bool {
  latest = day else return not has_full_count(notes)
  (any note in notes {
    note.report.work is :count(_) | :pull(_) and note.report.date == latest
  })
    and every note in notes {
      if note.report.work is :count(_) | :pull(_) { note.report.date <= latest }
    }
}

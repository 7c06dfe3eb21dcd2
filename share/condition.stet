// What a well's notes add up to.
import time { Date }
import ./pipe { Feet, Pipe }
import ./replay { in_work_order, is_about_pipe, Note, Step }

pub data WaterLevel { depth: Feet, date: Date }

// `depth` is none until some note speaks of pipe. `pump` and `water` are the latest that were
// noted.
pub data Condition {
  joints: List<Pipe>,
  steps: List<Step>,
  depth: Feet?,
  last_counted: Date? = none,
  last_work: Date? = none,
  pump: Text = "",
  water: WaterLevel? = none,
}

pub fn Condition.after(notes: [Note]) -> Condition {
  replayed = replay.replay(notes)
  depth: Feet? = if notes.any(is_about_pipe) { replayed.depth() } else { none }
  var found = Condition { joints: replayed.joints, steps: replayed.steps, depth }
  for note in in_work_order(notes) {
    date = note.report.date
    found.last_work = date
    if note.report.work is :count(_) { found.last_counted = date }
    if not note.report.pump.is_blank() { found.pump = note.report.pump }
    if note.report.water_level is some(level) { found.water = WaterLevel { depth: level, date } }
  }

  found
}

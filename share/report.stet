// What a service note says, and what that does to a string of pipe.
import time { Date }
import ./pipe { Feet, JointCount, left_over, Pipe }

pub const most_lines = 20

// The lower limit catches a year that was typed with two digits.
pub type WorkDate = Date where it.year >= 1900, "Enter a date in 1900 or later."
pub type Depth = Feet where 0.0 <= it <= 10000.0, "Enter a depth in feet, up to 10,000."
pub type PumpName = Text where it.char_count() <= 100, "Keep this to 100 characters."
pub type Remarks = Text where it.char_count() <= 2_000, "Keep the remarks to 2,000 characters."

pub type Action = removed | added
pub type End = top | bottom

pub data Line { count: JointCount, pipe: Pipe }
pub data Change { action: Action, line: Line, end: End }

// Whether pipe was counted as it came out, or as it went back in.
pub type Taken = coming_out | going_in

// The lines go from the top down. With none, the well was empty.
pub data Count { taken: Taken, lines: List<Line> } where lines.size <= most_lines

pub type Changes = List<Change> where 1 <= it.size <= most_lines, "List from 1 to 20 changes."

// On a visit, the pipe was neither changed nor counted.
pub type Work = changes(Changes) | count(Count) | visit

// `pump` is blank unless the note says which pump is down there.
pub data Report {
  date: WorkDate,
  work: Work,
  pump: PumpName = "",
  water_level: Depth? = none,
  remarks: Remarks = "",
}

pub fn Line.joints(self) -> List<Pipe> { List.filled(@count, @pipe) }

pub fn Count.joints(self) -> List<Pipe> { @lines.flat_map(line => line.joints()) }

// A string after some work. `not_found` is the pipe that was to be removed, but wasn't in it.
pub data Outcome { joints: List<Pipe>, not_found: List<Pipe> = [] }

pub fn Work.applied_to(self, joints: [Pipe]) -> Outcome {
  match self {
    :count(count) => Outcome { joints: count.joints() }
    :visit => Outcome { joints }
    :changes(changes) => {
      var outcome = Outcome { joints }
      for change in changes { outcome.apply(change) }
      outcome
    }
  }
}

// Pipe is added at the very end that's named. What's removed is the matching pipe nearest to it.
fn Outcome.apply(edit self, change: Change) {
  claim every kind: Pipe {
    had = (old @joints).count_of(kind)
    named = if kind == change.line.pipe { change.line.count } else { 0 }
    @joints.count_of(kind)
      == if change.action is :added { had + named } else { max(0, had - named) }
  }

  named = change.line.joints()
  if change.action is :removed { @not_found += left_over(named, @joints) }
  @joints = match (change.action, change.end) {
    (:added, :top) => named + @joints
    (:added, :bottom) => @joints + named
    (:removed, :top) => left_over(@joints, named)
    (:removed, :bottom) => left_over(@joints.reversed(), named).reversed()
  }
}

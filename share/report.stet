// What a service note says, and what that does to a string of pipe.
part report_proofs

import time { Date }
import ./ages { as_found }
import ./pipe { Feet, Joint, JointCount, Pipe, Since, undated, without_bottom, without_top }

pub const most_lines = 20

// The lower limit catches a year that was typed with two digits.
pub type WorkDate = Date where it.year >= 1900, "Enter a date in 1900 or later."
pub type Depth = Feet where 0.0 <= it <= 10000.0, "Enter a depth in feet, up to 10,000."
pub type PumpName = Text where it.char_count() <= 100, "Keep this to 100 characters."
pub type Remarks = Text where it.char_count() <= 2_000, "Keep the remarks to 2,000 characters."

pub type Action = removed | added
pub type End = top | bottom

pub data Line { count: JointCount, pipe: Pipe }
pub data Change { action: Action, line: Line, end: End }

// Whether pipe was counted as it came out, or as it went back in.
pub type Taken = coming_out | going_in

// The lines go from the top down. With none, the well was empty.
pub data Count { taken: Taken, lines: List<Line> } where lines.size <= most_lines

pub type Changes = List<Change> where 1 <= it.size <= most_lines, "List from 1 to 20 changes."

// What became of a line's joints when the whole string was pulled and set again.
pub table Fate | label: Str {
  put_back     | "put back"
  left_out     | "left out"
  new          | "new"
}

pub data PullLine { fate: Fate, line: Line }

// The lines go from the top down.
pub data Pull { lines: List<PullLine> } where 1 <= lines.size <= most_lines

// On a visit, the pipe was neither changed nor counted.
pub type Work = changes(Changes) | count(Count) | visit | pull(Pull)

// `pump` is blank unless the note says which pump is down there.
pub data Report {
  date: WorkDate,
  work: Work,
  pump: PumpName = "",
  water_level: Depth? = none,
  remarks: Remarks = "",
}

pub fn Line.joints(self) -> List<Pipe> { List.filled(@count, @pipe) }

pub fn Count.joints(self) -> List<Pipe> { @lines.flat_map(line => line.joints()) }

pub fn Pull.came_out(self) -> List<Pipe> {
  claim result == listed_as(@lines, :put_back, :left_out)

  @lines.filter(it => it.fate is not :new).flat_map(it => it.line.joints())
}

pub fn Pull.went_in(self) -> List<Pipe> {
  claim result == listed_as(@lines, :put_back, :new)

  @lines.filter(it => it.fate is not :left_out).flat_map(it => it.line.joints())
}

pub fn Pull.joints_that_were(self, fate: Fate) -> Int {
  claim result == listed_as(@lines, fate, fate).size

  @lines.filter(it => it.fate == fate).flat_map(it => it.line.joints()).size
}

pub fn Work.is_full_count(self) -> Bool { self is :count(_) | :pull(_) }

// The pipe that a full count found, which its history should add up to.
pub fn Work.counted(self) -> List<Pipe>? {
  claim match self {
    :count(count) => result is some(found) and found == listed_in(count)
    :pull(pull) => result is some(found) and found == listed_as(pull.lines, :put_back, :left_out)
    else => result is none
  }

  match self {
    :count(count) => count.joints()
    :pull(pull) => pull.came_out()
    :changes(_) | :visit => none
  }
}

// A string after some work. `not_found` is the pipe that was to be removed, but wasn't in it.
pub data Outcome { joints: List<Joint>, not_found: List<Pipe> = [] }

// What a note's work does to a string, as NOTES.md has it. These call none of the code that they
// judge.
pub spec fn after_work(joints: [Joint], report: Report) -> [Joint] {
  // Whatever the history was, a count's lines or what went in become the string.
  claim if report.work is :count(count) { undated(result) == listed_in(count) }
  claim if report.work is :pull(pull) { undated(result) == listed_as(pull.lines, :put_back, :new) }

  date = report.date
  match report.work {
    :count(count) => as_found(listed_in(count), joints, date)
    :pull(pull) => {
      came_out = as_found(listed_as(pull.lines, :put_back, :left_out), joints, date)
      after_setting(came_out, pull.lines, date)
    }
    :changes(changes) => after_changes(joints, changes, date)
    :visit => joints
  }
}

pub spec fn listed_in(count: Count) -> [Pipe] {
  count.lines.flat_map(line => List.filled(line.count, line.pipe))
}

// The joints of the lines that have one fate or the other, in order.
pub spec fn listed_as(lines: [PullLine], one: Fate, other: Fate) -> [Pipe] {
  lines
    .filter(it => it.fate == one or it.fate == other)
    .flat_map(it => List.filled(it.line.count, it.line.pipe))
}

spec fn new_on(date: Date, line: Line) -> [Joint] {
  List.filled(line.count, Joint { pipe: line.pipe, since: Since { date, or_earlier: false } })
}

// A line that's put back is the next joints that came out, after those of the lines above it.
spec fn after_setting(came_out: [Joint], lines: [PullLine], date: Date) -> [Joint] {
  require listed_as(lines, :put_back, :left_out).size <= came_out.size

  spec listed_out = listed_as(lines, :put_back, :left_out)
  claim if undated(came_out[..listed_out.size]) == listed_out {
    undated(result) == listed_as(lines, :put_back, :new)
  }

  last = lines.last() else return []
  above = lines[..lines.size - 1]
  at = listed_as(above, :put_back, :left_out).size
  match last.fate {
    :put_back => after_setting(came_out, above, date) + came_out[at..at + last.line.count]
    :left_out => after_setting(came_out, above, date)
    :new => after_setting(came_out, above, date) + new_on(date, last.line)
  }
}

spec fn after_changes(joints: [Joint], changes: [Change], date: Date) -> [Joint] {
  last = changes.last() else return joints
  after_change(after_changes(joints, changes[..changes.size - 1], date), last, date)
}

spec fn after_change(joints: [Joint], change: Change, date: Date) -> [Joint] {
  Line { count, pipe: kind } = change.line
  match (change.action, change.end) {
    (:added, :top) => new_on(date, change.line) + joints
    (:added, :bottom) => joints + new_on(date, change.line)
    (:removed, :top) => without_top(joints, kind, count)
    (:removed, :bottom) => without_bottom(joints, kind, count)
  }
}

// Whether some line removes more joints than the string has by then.
pub spec fn removes_too_much(joints: [Joint], changes: [Change], date: Date) -> Bool {
  last = changes.last() else return false
  earlier = changes[..changes.size - 1]
  removes_too_much(joints, earlier, date)
    or (last.action is :removed
      and undated(after_changes(joints, earlier, date)).count_of(last.line.pipe) < last.line.count)
}

pub fn Report.applied_to(self, take joints: List<Joint>) -> Outcome {
  claim result.joints == after_work(joints, self)
  claim (result.not_found.size > 0)
    == (@work is :changes(changes) and removes_too_much(joints, changes, @date))

  match @work {
    :count(count) => Outcome { joints: ages.dated(count.joints(), joints, @date) }
    :pull(pull) => Outcome {
      joints: pull.set_again(ages.dated(pull.came_out(), joints, @date), @date),
    }
    :visit => Outcome { joints }
    :changes(changes) => {
      var outcome = Outcome { joints }
      for change in changes { outcome.apply(change, @date) }
      outcome
    }
  }
}

fn Pull.set_again(self, came_out: [Joint], date: Date) -> List<Joint> {
  proved require came_out.size == listed_as(@lines, :put_back, :left_out).size
  claim result == after_setting(came_out, @lines, date)
  claim never panics

  var joints = List<Joint>(), at = 0
  for done, pulled in @lines {
    invariant at == listed_as(@lines[..done], :put_back, :left_out).size <= came_out.size
    invariant joints == after_setting(came_out, @lines[..done], date)

    PullLine { fate, line } = pulled
    prove @lines == @lines[..done + 1] + @lines[done + 1..]
    prove listed_as(@lines[..done + 1], :put_back, :left_out).size <= came_out.size
    if fate is :new {
      joints.grow_by(line.count, Joint { pipe: line.pipe, since: Since { date } })
    } else {
      if fate is :put_back { joints.extend(came_out[at..at + line.count]) }
      at += line.count
    }
  }

  joints
}

// Pipe is added at the very end that's named. What's removed is the matching pipe nearest to it.
fn Outcome.apply(edit self, change: Change, date: Date) {
  claim every kind: Pipe {
    had = undated(old @joints).count_of(kind)
    named = if kind == change.line.pipe { change.line.count } else { 0 }
    undated(@joints).count_of(kind)
      == if change.action is :added { had + named } else { max(0, had - named) }
  }

  claim @joints == after_change(old @joints, change, date)
  claim (@not_found.size > 0)
    == ((old @not_found).size > 0
      or (change.action is :removed
        and undated(old @joints).count_of(change.line.pipe) < change.line.count))

  Line { count, pipe: kind } = change.line
  (before, new) = (@joints.size, Joint { pipe: kind, since: Since { date } })
  match (change.action, change.end) {
    (:added, :top) => pipe.put_on_top(edit @joints, new, count)
    (:added, :bottom) => @joints.grow_by(count, new)
    (:removed, :top) => pipe.take_from_top(edit @joints, kind, count)
    (:removed, :bottom) => pipe.take_from_bottom(edit @joints, kind, count)
  }

  if change.action is :removed {
    @not_found += List.filled(count - (before - @joints.size), kind)
  }
}

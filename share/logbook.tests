// Compares all that a well's screen works out from its entries with a plain model. The model is
// written from NOTES.md, and calls none of the code that it checks.
import random
import ./condition { Condition, WaterLevel }
import ./flags { Difference }
import ./pipe { Feet, Joint, Pipe, pvc, Run, Since, steel }
import ./replay { PumpDepth }
import ./report { Action, Change, Count, day, End, Fate, Line, Pull, PullLine, Taken, Work }

// Each of the others differs from `steel` in just one way. They're in the order that flags list.
const kinds = [
  Pipe { ..steel, diameter: :one },
  Pipe { ..steel, length: 10.5 },
  steel,
  Pipe { ..steel, material: :pvc },
]

pub type Few = Int where 1 <= it <= 3
pub type Kind = Int where 0 <= it <= 3
pub data Row { count: Few, kind: Kind, action: Action, end: End, fate: Fate }
pub type Rows = List<Row> where it.size <= 4

// A job with no rows is a visit, or a count of an empty well.
pub data Job {
  day: Few,
  counted: Taken?,
  may_pull: Bool,
  rows: Rows,
  pump: Few?,
  water: Few?,
  is_struck: Bool,
}

fn Job.is_pull(self) -> Bool { @may_pull and @counted is none and not @rows.is_empty() }

fn Job.fate_of(self, row: Row) -> Fate {
  if @is_pull() { row.fate } else { :put_back }
}

pub fn Job.report(self) -> Report {
  changes = @rows.map(row => Change {
    action: row.action,
    line: Line { count: row.count, pipe: kinds[row.kind] },
    end: row.end,
  })

  work: Work = if @counted is some(taken) {
    :count(Count { taken, lines: changes.map(change => change.line) })
  } else if @is_pull() {
    lines = List.filled_by(@rows.size, i => PullLine { fate: @rows[i].fate, line: changes[i].line })
    :pull(Pull { lines })
  } else if changes.is_empty() {
    :visit
  } else {
    :changes(changes)
  }

  Report {
    date: day("2020-01-0{@day}"),
    work,
    pump: @pump.map(model => "Model {model}") else " ",
    water_level: @water.map(level => Feet.units(level)),
  }
}

fn version_of(report: Report, is_struck: Bool = false) -> Version {
  Version { report, is_struck, reason: "", author: "ray", entered: Moment.epoch() }
}

// Each entry's original is a late count, which would show if it were replayed.
fn entries_of(jobs: [Job]) -> List<Entry> {
  List.filled_by(jobs.size, i => Entry {
    number: i + 1,
    current: version_of(jobs[i].report(), is_struck: jobs[i].is_struck),
    earlier: [version_of(report.counted("2021-01-01", [(9, pvc)]))],
  })
}

fn depth_of(joints: [Joint]) -> Feet {
  var depth: Feet = 0.0
  for joint in joints { depth += joint.pipe.length }
  depth
}

// How many more of each kind are in `these` than in `those`.
fn surplus(these: [Pipe], those: [Pipe]) -> List<Run> {
  kinds
    .map(kind => Run {
      count: these.count(it => it == kind) - those.count(it => it == kind),
      pipe: kind,
    })
    .filter(run => run.count > 0)
}

// Handles one joint at a time, as the crew would.
fn do_job(edit well: Condition, number: Int, job: Job) {
  (had, date) = (well.joints.map(it => it.pipe), day("2020-01-0{job.day}"))
  var in_the_hole = copy well.joints
  var not_found = List<Pipe>(), found = List<Pipe>()
  is_full_count = job.counted is not none or job.is_pull()
  if is_full_count { well.joints.clear() }
  for row in job.rows {
    kind = kinds[row.kind]
    new = Joint { pipe: kind, since: Since { date, or_earlier: false } }
    for _ in 0..row.count {
      if is_full_count {
        var joint = copy new
        if job.fate_of(row) != :new {
          found.push(kind)
          counted = job.rows.filter(it => it.kind == row.kind and job.fate_of(it) != :new)
          if counted.sum(it => it.count) == had.count(it => it == kind) {
            topmost = in_the_hole.find_where(it => it.pipe == kind) else panic("they're as many")
            joint = in_the_hole.remove(topmost)
          } else {
            joint.since.or_earlier = true
          }
        }

        if job.fate_of(row) != :left_out { well.joints.push(joint) }
      } else if row.action is :added {
        well.joints.insert(if row.end is :top { 0 } else { well.joints.size }, new)
      } else {
        nearest = match row.end {
          :top => well.joints.find_where(it => it.pipe == kind)
          :bottom => well.joints.find_last_where(it => it.pipe == kind)
        }

        if nearest is some(at) { _ = well.joints.remove(at) } else { not_found.push(kind) }
      }
    }
  }

  var flag: Flag? = none
  if not not_found.is_empty() { flag = :not_found(surplus(not_found, [])) }
  if is_full_count and well.depth?.sum is some(expected) {
    (missing, extra) = (surplus(had, found), surplus(found, had))
    if missing.size + extra.size > 0 {
      flag = :count_differs(Difference { expected, missing, extra })
    }
  }

  if is_full_count { well.last_counted = date }
  depth = PumpDepth { sum: depth_of(well.joints), is_exact: well.last_counted is not none }
  well.steps.push(Step { number, depth, flag })
  well.last_work = date
  if job.counted is not none or job.rows.size > 0 { well.depth = depth }
  if job.pump is some(model) { well.pump = "Model {model}" }
  if job.water is some(level) { well.water = WaterLevel { depth: Feet.units(level), date } }
}

fn compare_with_model(jobs: [Job]) {
  var expected = Condition { joints: [], steps: [], depth: none }
  parts_of_day: List<Taken?> = [:coming_out, none, :going_in]
  for today in 1..=3 {
    for part in parts_of_day {
      for i, job in jobs {
        if job.day == today and job.counted == part and not job.is_struck {
          do_job(edit expected, i + 1, job)
        }
      }
    }
  }

  entries = entries_of(jobs)
  expect Condition.after(standing_notes(entries)) == expected
  expect count_open_flags(entries, expected.steps)
    == expected.steps.count(it => it.flag is not none)
}

test "a well's condition matches a model that goes through the calendar" (jobs: List<Job>) {
  compare_with_model(jobs)
}

// Drawn jobs seldom count just what the history has, which is when dates are kept.
test "it matches too when a count or a pull finds what two days' work left, in any order" (
  first: Rows,
  second: Rows,
  seed: u32,
  counted: Taken?,
  stray: Row?,
) {
  adding = Job {
    day: 1,
    counted: none,
    may_pull: false,
    rows: [],
    pump: none,
    water: none,
    is_struck: false,
  }

  (a, b) = (first[..min(2, first.size)], second[..min(2, second.size)])
  var rows =
    (a + b).map(row => Row { ..row, fate: if row.fate is :new { :put_back } else { row.fate } })
  var shuffler = random.new(seed)
  shuffler.shuffle(edit rows)
  if stray is some(row) and rows.size < 4 { rows.insert(shuffler.below(rows.size + 1), row) }
  compare_with_model([
    Job { ..adding, rows: a.map(row => Row { ..row, action: :added }) },
    Job { ..adding, day: 2, rows: b.map(row => Row { ..row, action: :added }) },
    Job { ..adding, day: 3, counted, may_pull: true, rows },
  ])
}

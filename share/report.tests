import ./pipe { pipe_of, pup, pvc, steel }

pub fn added(count: JointCount, kind: Pipe, end: End = :top) -> Change {
  Change { action: :added, line: Line { count, pipe: kind }, end }
}

pub fn removed(count: JointCount, kind: Pipe, end: End = :top) -> Change {
  Change { action: :removed, line: Line { count, pipe: kind }, end }
}

pub fn day(date: Str) -> Date { Date.parse(date) else panic("that isn't a date") }

pub fn changed(date: Str, changes: List<Change>) -> Report {
  Report { date: day(date), work: :changes(changes) }
}

pub fn counted(date: Str, runs: [(Int, Pipe)], taken: Taken = :coming_out) -> Report {
  lines = runs.map(((count, kind)) => Line { count, pipe: kind })
  Report { date: day(date), work: :count(Count { taken, lines }) }
}

pub fn pulled(date: Str, runs: [(Int, Pipe, Fate)]) -> Report {
  lines = runs.map(((count, kind, fate)) => PullLine { fate, line: Line { count, pipe: kind } })
  Report { date: day(date), work: :pull(Pull { lines }) }
}

// An Outcome without its dates.
data Left { joints: List<Pipe>, not_found: List<Pipe> = [] }

fn left_by(work: Report, string: [Pipe]) -> Left {
  outcome =
    work.applied_to(string.map(pipe => Joint { pipe, since: Since { date: day("2010-01-01") } }))
  Left { joints: pipe_of(outcome.joints), not_found: outcome.not_found }
}

fn after(changes: List<Change>) -> Left {
  left_by(changed("2020-01-01", changes), [steel, pvc, steel, pvc])
}

test "pipe is added at the end that's named" {
  expect after([added(1, pup, :top)]).joints == [pup, steel, pvc, steel, pvc]
  expect after([added(2, pup, :bottom)]).joints == [steel, pvc, steel, pvc, pup, pup]
}

test "the matching pipe nearest to the end that's named is removed" {
  expect after([removed(1, pvc, :top)]) == Left { joints: [steel, steel, pvc] }
  expect after([removed(1, steel, :bottom)]) == Left { joints: [steel, pvc, pvc] }
}

test "pipe that isn't there is reported, and no other is removed in its place" {
  expect after([removed(3, steel), removed(1, pup)])
    == Left { joints: [pvc, pvc], not_found: [steel, pup] }
}

test "a count replaces the string, and a visit leaves it" {
  count = counted("2020-01-01", [(1, pup), (2, pvc)])
  expect left_by(count, [steel]).joints == [pup, pvc, pvc]
  expect left_by(Report { ..count, work: :visit }, [steel]).joints == [steel]
}

test "a pull counts what came out, and leaves what went in" {
  pull = pulled("2020-01-01", [(1, pup, :new), (2, pvc, :put_back), (1, steel, :left_out)])
  expect pull.work.counted() == [pvc, pvc, steel]
  expect left_by(pull, [steel]) == Left { joints: [pup, pvc, pvc] }
}

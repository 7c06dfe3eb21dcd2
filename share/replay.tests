import ./flags { Difference }
import ./pipe { pup, pvc, Run, steel }
import ./report { added, changed, counted, End, removed }

// The notes that these reports become, if they're entered in this order.
pub fn numbered(reports: [Report]) -> List<Note> {
  List.filled_by(reports.size, i => Note { number: i + 1, report: reports[i] })
}

pub fn entered(reports: [Report]) -> Replay { replay(numbered(reports)) }

expect entered([]) == Replay {}

test "the order of entry makes no difference to notes of different dates" {
  reports = [
    changed("2015-06-01", [added(3, steel)]),
    changed("2019-12-31", [removed(1, steel, :bottom), added(2, pvc, :bottom)]),
    changed("2020-01-01", [removed(1, pvc), added(1, pup)]),
  ]
  order = each([0, 1, 2], [0, 2, 1], [1, 0, 2], [1, 2, 0], [2, 0, 1], [2, 1, 0])
  well = entered(order.map(i => reports[i]))
  expect pipe_of(well.joints) == [pup, steel, steel, pvc]
  expect well.steps.map(step => step.depth.sum) == [63.0, 82.0, 72.5]
}

test "a note dated before the latest count leaves the depth, and one dated after it doesn't" {
  count = counted("2020-05-05", [(10, pvc)])
  expect entered([count, changed("2020-05-04", [added(1, pvc)])]).depth() == 200.0
  expect entered([count, counted("2020-05-04", [(3, steel)])]).depth() == 200.0
  expect entered([count, changed("2020-05-06", [added(1, pvc)])]).depth() == 220.0
}

test "a day's changes follow a count of what came out, and precede one of what went in" {
  change = changed("2020-05-05", [added(1, pvc)])
  out = counted("2020-05-05", [(10, pvc)], :coming_out)
  back_in = counted("2020-05-05", [(11, pvc)], :going_in)
  count = each(out, back_in)
  expect entered([change, count]).depth() == 220.0 and entered([count, change]).depth() == 220.0
}

test "of two counts that tie, the one that was entered last stands" {
  counts = [counted("2020-05-05", [(10, pvc)]), counted("2020-05-05", [(9, pvc)])]
  expect entered(counts).depth() == 180.0
}

// Every list of wells replays every note, so one slow well would hold up the whole crew.
test "the largest notes are replayed within a test's limits, wherever their pipe is" {
  (near, far) = each((End.top, End.bottom), (End.bottom, End.top))
  is_there = each(false, true)
  adding = changed("2020-01-01", List.filled(report.most_lines, added(200, steel)))
  pair = [
    if is_there { added(200, pvc, far) } else { removed(200, pvc, near) },
    removed(200, pvc, near),
  ]
  removing = changed("2021-01-01", List.filled_by(report.most_lines, i => pair[i % 2]))
  well = entered(List.filled(10, adding) + List.filled(80, removing))
  expect well.joints.size == 40_000
  expect well.steps.count(step => step.flag is not none) == if is_there { 0 } else { 80 }
}

// ## Flags

fn flagged(reports: [Report]) -> List<Int> {
  entered(reports).steps.filter(step => step.flag is not none).map(step => step.number)
}

test "a flag says what's missing and what's extra" {
  history = changed("2015-06-01", [added(3, steel), added(1, pvc), added(1, steel)])
  well = entered([counted("2020-05-05", [(1, steel), (3, pvc)]), history])
  (missing, extra) = (Run { count: 3, pipe: steel }, Run { count: 2, pipe: pvc })
  difference = Difference { expected: 104.0, missing: [missing], extra: [extra] }
  depth = PumpDepth { sum: 81.0, is_exact: true }
  expect well.steps[1] == Step { number: 1, depth, flag: :count_differs(difference) }
}

test "other pipe is flagged even at the same depth, but the same pipe in another order isn't" {
  first = counted("2015-06-01", [(1, steel), (1, pvc)])
  expect flagged([first, counted("2020-05-05", [(2, pup), (1, pvc)])]) == [2]
  expect flagged([first, counted("2020-05-05", [(1, pvc), (1, steel)])]) == []
}

test "a first count has nothing to disagree with, unless the well was known to be empty" {
  count = counted("2020-05-05", [(9, pvc)])
  expect flagged([count, Report { date: report.day("2015-06-01"), work: :visit }]) == []
  expect flagged([count, counted("2015-06-01", [])]) == [1]
}

test "a late note clears the flags that its absence caused" {
  swap = changed("2018-01-01", [removed(1, steel), added(1, pvc)])
  count = counted("2020-05-05", [(1, pvc), (4, steel)])
  expect flagged([swap, count]) == [1, 2]
  expect flagged([swap, count, changed("2015-06-01", [added(5, steel)])]) == []
}

// ## Against a model

type Few = Int where 1 <= it <= 5
type Job = add(Few) | remove(Few) | count_out(Few) | count_in(Few)

fn report_of(day: Few, job: Job) -> Report {
  date = "2020-01-0{day}"
  match job {
    :add(n) => changed(date, [added(n, pvc)])
    :remove(n) => changed(date, [removed(n, pvc, :bottom)])
    :count_out(n) => counted(date, [(n, pvc)], :coming_out)
    :count_in(n) => counted(date, [(n, pvc)], :going_in)
  }
}

// The model goes through the calendar a day at a time, with just a number of joints.
test "depths and flags match a tally that's kept day by day" (jobs: List<(Few, Job)>) {
  var joints = 0, expected = List<(Int, Bool)>()
  for day in 1..=5 {
    done = jobs.filter(it => it.0 == day).map(it => it.1)
    in_order = done.filter(it => it is :count_out(_))
      + done.filter(it => it is :add(_) | :remove(_))
      + done.filter(it => it is :count_in(_))
    for job in in_order {
      (left, is_flagged) = match job {
        :add(n) => (joints + n, false)
        :remove(n) => (max(0, joints - n), n > joints)
        :count_out(n) | :count_in(n) => (n, n != joints and not expected.is_empty())
      }

      joints = left
      expected.push((joints * 20, is_flagged))
    }
  }

  well = entered(jobs.map(((day, job)) => report_of(day, job)))
  expect well.steps.map(step => (step.depth.sum.units / 100, step.flag is not none)) == expected
}

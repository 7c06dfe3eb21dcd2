import ./pipe { pup, pvc, steel }
import ./report { added, changed, counted, removed }

// Replays reports that were entered in this order.
fn entered(reports: [Report]) -> Replay {
  replay(List.filled_by(reports.size, i => Note { number: i + 1, report: reports[i] }))
}

expect entered([]) == Replay {}

test "the order of entry makes no difference to notes of different dates" {
  reports = [
    changed("2015-06-01", [added(3, steel)]),
    changed("2019-12-31", [removed(1, steel, :bottom), added(2, pvc, :bottom)]),
    changed("2020-01-01", [removed(1, pvc), added(1, pup)]),
  ]
  order = each([0, 1, 2], [0, 2, 1], [1, 0, 2], [1, 2, 0], [2, 0, 1], [2, 1, 0])
  well = entered(order.map(i => reports[i]))
  expect well.joints == [pup, steel, steel, pvc]
  expect well.steps.map(step => step.depth) == [63.0, 82.0, 72.5]
}

test "a note dated before the latest count leaves the depth, and one dated after it doesn't" {
  count = counted("2020-05-05", [(10, pvc)])
  expect entered([count, changed("2020-05-04", [added(1, pvc)])]).depth() == 200.0
  expect entered([count, counted("2020-05-04", [(3, steel)])]).depth() == 200.0
  expect entered([count, changed("2020-05-06", [added(1, pvc)])]).depth() == 220.0
}

test "a day's changes follow a count of what came out, and precede one of what went in" {
  change = changed("2020-05-05", [added(1, pvc)])
  out = counted("2020-05-05", [(10, pvc)], :coming_out)
  back_in = counted("2020-05-05", [(11, pvc)], :going_in)
  count = each(out, back_in)
  expect entered([change, count]).depth() == 220.0 and entered([count, change]).depth() == 220.0
}

test "of two counts that tie, the one that was entered last stands" {
  counts = [counted("2020-05-05", [(10, pvc)]), counted("2020-05-05", [(9, pvc)])]
  expect entered(counts).depth() == 180.0
}

import ./pipe { pvc, steel }
import ./replay { entered }
import ./report { added, changed, counted, day, pulled, removed }

fn since(count: Int, pipe: Pipe, year: Int, or_earlier: Bool = false) -> List<Joint> {
  List.filled(count, Joint { pipe, since: Since { date: day("{year}-01-01"), or_earlier } })
}

test "a joint's date stays with it, and leaves the well with it" {
  well = entered([
    changed("2010-01-01", [added(2, steel)]),
    changed("2015-01-01", [added(2, steel, :bottom)]),
    changed("2020-01-01", [removed(1, steel), added(1, pvc), removed(1, steel, :bottom)]),
  ])
  expect well.joints == since(1, pvc, 2020) + since(1, steel, 2010) + since(1, steel, 2015)
}

test "a joint that's left out takes its date with it, and a new one takes none of theirs" {
  well = entered([
    changed("2010-01-01", [added(1, steel)]),
    changed("2012-01-01", [added(1, steel)]),
    changed("2014-01-01", [added(1, steel)]),
    pulled("2020-01-01", [
      (1, steel, :new),
      (1, steel, :put_back),
      (1, steel, :left_out),
      (1, steel, :put_back),
    ]),
  ])
  expect well.joints == since(1, steel, 2020) + since(1, steel, 2014) + since(1, steel, 2010)
}

test "a pull takes its turn among its day's changes, after a count of what came out" {
  well = entered([
    counted("2010-01-01", [(15, steel)]),
    changed("2020-01-01", [added(1, steel)]),
    pulled("2020-01-01", [(16, steel, :put_back)]),
    changed("2020-01-01", [added(1, steel)]),
    counted("2020-01-01", [(15, steel)], :coming_out),
  ])
  expect well.steps.all(step => step.flag is none) and well.depth() == 357.0
  expect well.joints == since(2, steel, 2020) + since(15, steel, 2010, or_earlier: true)
}

test "a count that finds one joint too many or too few loses the dates of just that kind" {
  found = each(4, 6)
  well = entered([
    pulled("2010-01-01", [(5, pvc, :new), (10, steel, :new)]),
    counted("2020-01-01", [(10, steel), (found, pvc)]),
  ])
  expect well.joints == since(10, steel, 2010) + since(found, pvc, 2020, or_earlier: true)
}

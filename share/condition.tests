import ./pipe { pvc }
import ./report { added, changed, counted, day, Report }

expect Condition.after([]).depth is none

test "the pump, the water and the last count go by the work date" {
  well = Condition.after([
    Note { number: 1, report: changed("2024-01-01", [added(1, pvc)]) },
    Note {
      number: 2,
      report: Report { ..counted("2020-01-01", [(2, pvc)]), pump: "New", water_level: 30.0 },
    },
    Note {
      number: 3,
      report: Report { ..counted("2010-01-01", [(2, pvc)]), pump: "Old", water_level: 20.0 },
    },
  ])
  expect well.pump == "New" and well.water == WaterLevel { depth: 30.0, date: day("2020-01-01") }
  expect well.last_counted == day("2020-01-01") and well.last_work == day("2024-01-01")
}

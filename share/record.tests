import ./logbook { Few, Job }
import ./pipe { pvc, steel }
import ./replay { numbered }
import ./report { added, changed, Count, counted, day, Pull, pulled, PullLine, Report, Taken, Work }

// The joints on each line that's offered to a note of 2020.
fn offered(reports: [Report], counted: Taken? = none, number: Int = 99) -> List<Int>? {
  lines = try lines_before(Turn { date: day("2020-01-01"), counted, number }, numbered(reports))
  lines.map(line => Int(line.count))
}

test "the record is the string as it stood at the note's own turn in its day" {
  reports = [
    counted("2010-01-01", [(15, steel)]),
    changed("2020-01-01", [added(1, pvc)]),
    changed("2020-01-01", [added(2, steel)]),
    counted("2020-01-01", [(9, steel)], :going_in),
  ]
  expect offered(reports, counted: :coming_out) == [15]
  expect offered(reports) == [2, 1, 15]
  expect offered(reports, number: 3) == [1, 15]
  expect offered(reports, counted: :going_in) == [9]
}

test "a note whose date is moved later doesn't start from itself" {
  reports = [counted("2010-01-01", [(15, steel)]), pulled("2012-01-01", [(3, pvc, :new)])]
  expect offered(reports, number: 2) == [15] and offered(reports, number: 1) == [3]
}

test "the record has to be exact, and to have pipe" {
  expect offered([changed("2010-01-01", [added(2, steel)]), counted("2021-01-01", [(2, steel)])])
    is none
  expect offered([counted("2010-01-01", [])]) is none
}

test "the record has to fit 20 lines of 200 joints" {
  expect offered([counted("2010-01-01", [(199, steel), (1, steel)])]) == [200]
  expect offered([counted("2010-01-01", [(200, steel), (1, steel)])]) is none
  stripes =
    counted("2010-01-01", List.filled_by(20, i => (1, if i % 2 == 0 { pvc } else { steel })))
  expect offered([stripes]) == List.filled(20, 1)
  expect offered([stripes, changed("2011-01-01", [added(1, pvc)])]) is none
}

test "a count or a pull that's saved as it was filled has no flag, and changes no age" (
  jobs: List<Job>,
  today: Few,
  counted: Taken?,
) {
  notes = numbered(jobs.map(job => job.report()))
  (date, number) = (day("2020-01-0{today}"), notes.size + 1)
  lines = lines_before(Turn { date, counted, number }, notes) else return
  work: Work = match counted {
    some(taken) => :count(Count { taken, lines })
    none => :pull(Pull { lines: lines.map(line => PullLine { fate: :put_back, line }) })
  }

  well = replay.replay(notes + [Note { number, report: Report { date, work } }])
  expect well.steps.any(step => step.number == number and step.flag is none)
  expect well.joints == replay.replay(notes).joints
}

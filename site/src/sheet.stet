// A note in the shape that its form needs. The rows stay when the kind of note is changed.
import ../../share/pipe { JointCount, Pipe }
import ../../share/report {
  Action, Change, Changes, Count, Depth, End, Fate, Line, most_lines, Pull, PullLine, PumpName,
  Remarks, Report, Taken, Work, WorkDate,
}

pub table Kind | label: Str {
  changes      | "Added or removed pipe"
  pull         | "Pulled the whole string"
  count        | "Made a full count"
  visit        | "Left the pipe alone"
}

// Only a change reads `action` and `end`, and only a pull reads `fate`.
pub data Row {
  key id: Int,
  count: JointCount,
  pipe: Pipe,
  action: Action = :added,
  end: End = :top,
  fate: Fate = :put_back,
}

pub data Lines { rows: List<Row> = [] }

// A visit switches `lines` off, which keeps a half-filled row without letting it stop the form.
pub data Sheet {
  date: WorkDate,
  kind: Kind = :changes,
  taken: Taken = :coming_out,
  lines: Lines? = Lines {},
  pump: PumpName = "",
  water_level: Depth? = none,
  remarks: Remarks = "",
}

// Returns none if it has too few rows, or too many.
pub fn Sheet.report(self) -> Report? {
  rows = if @kind is :visit { [] } else { try @lines?.rows }
  work: Work = match @kind {
    :changes => :changes(try Changes.of(rows.map(row => row.change())))
    :pull if not (1 <= rows.size <= most_lines) => return none
    :pull => :pull(Pull { lines: rows.map(row => PullLine { fate: row.fate, line: row.line() }) })
    :count if rows.size > most_lines => return none
    :count => :count(Count { taken: @taken, lines: rows.map(row => row.line()) })
    :visit => :visit
  }

  Report { date: @date, work, pump: @pump, water_level: @water_level, remarks: @remarks }
}

fn Row.line(self) -> Line { Line { count: @count, pipe: @pipe } }
fn Row.change(self) -> Change { Change { action: @action, line: @line(), end: @end } }

pub fn Sheet.of(saved: Report) -> Sheet {
  // A correction changes only what's retyped.
  claim result.report() == saved

  Report { date, work, pump, water_level, remarks } = saved
  var sheet = Sheet { date, pump, water_level, remarks }, rows = List<Row>()
  match work {
    :changes(changes) => {
      for id, change in changes {
        Change { action, line, end } = change
        rows.push(Row { id, count: line.count, pipe: line.pipe, action, end })
      }
    }
    :count(count) => {
      (sheet.kind, sheet.taken) = (:count, count.taken)
      for id, line in count.lines { rows.push(Row { id, count: line.count, pipe: line.pipe }) }
    }
    :pull(pull) => {
      sheet.kind = :pull
      for id, pulled in pull.lines {
        PullLine { fate, line } = pulled
        rows.push(Row { id, count: line.count, pipe: line.pipe, fate })
      }
    }
    :visit => sheet.kind = :visit
  }

  Sheet { ..sheet, lines: Lines { rows } }
}

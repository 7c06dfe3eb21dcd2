// A note's contents and its flag, in words.
import ../../share/flags { Flag }
import ../../share/pipe { length_of }
import ../../share/report { Report, Work }
import ./wording { change_made, feet, joints_of, line_pulled, list_of, totals_of }

pub view ReportText(report: Report) {
  <ul class="facts">
    match report.work {
      :changes(changes) => {
        for i, change in changes key i {
          <li class="{change.action.name}">{change_made(change)}</li>
        }
      }
      :count(count) => {
        for i, line in count.lines key i { <li>{joints_of(line.count, line.pipe)}</li> }
        if count.lines.is_empty() { <li>"No pipe at all"</li> }
      }
      :pull(pull) => {
        for i, pulled in pull.lines key i {
          <li class="{pulled.fate.name}">{line_pulled(pulled)}</li>
        }
      }
      :visit => {}
    }
  </ul>
  if report.work is :pull(pull) { <p class="totals">{totals_of(pull)}</p> }
  if not report.pump.is_blank() or report.water_level is not none {
    <div class="readings">
      if not report.pump.is_blank() { <p>"Pump: {report.pump}"</p> }
      if report.water_level is some(level) { <p>"Water at {feet(level)}"</p> }
    </div>
  }
  if not report.remarks.is_blank() { <p class="remarks">{report.remarks}</p> }
}

// `work` is the flagged note's.
pub view FlagText(flag: Flag, work: Work) {
  match flag {
    :count_differs(difference) => {
      found = work.counted() else panic("only a count or a pull gets this flag")
      (expected, total) = (feet(difference.expected), feet(length_of(found)))

      if work is :pull(_) {
        <p><strong>"What came out disagrees with the earlier notes."</strong></p>
        <p>"They add up to {expected}, and {total} came out."</p>
      } else {
        <p><strong>"This count disagrees with the earlier notes."</strong></p>
        <p>"They add up to {expected}, and it comes to {total}."</p>
      }
      if not difference.missing.is_empty() { <p>"Missing: {list_of(difference.missing)}"</p> }
      if not difference.extra.is_empty() { <p>"Extra: {list_of(difference.extra)}"</p> }
    }
    :not_found(runs) => {
      <p><strong>"This removes pipe that the earlier notes don't have."</strong></p>
      <p>"Not taken off the depth: {list_of(runs)}"</p>
    }
  }
}

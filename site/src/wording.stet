// How lengths and pipe are written on the page.
import locale
import ../../share/pipe { Feet, Pipe, Run }
import ../../share/report { Change, Work }

pub fn feet(length: Feet) -> Text { "{locale.number(length)} ft" }

pub fn kind_of(pipe: Pipe) -> Text { "{pipe.diameter.label} {pipe.material.label}" }

pub fn joints_of(count: Int, pipe: Pipe) -> Text {
  "{count} × {feet(pipe.length)} of {kind_of(pipe)}"
}

pub fn list_of(runs: [Run]) -> Text { locale.list(runs.map(run => joints_of(run.count, run.pipe))) }

pub fn title_of(work: Work) -> Str {
  match work {
    :changes(_) => "Pipe changed"
    :count(count) if count.taken is :coming_out => "Full count, as it came out"
    :count(_) => "Full count, as it went in"
    :visit => "Visit"
  }
}

pub fn change_made(change: Change) -> Text {
  joints = joints_of(change.line.count, change.line.pipe)
  match change.action {
    :added => "Added {joints} at the {change.end.name}"
    :removed => "Removed {joints} from the {change.end.name}"
  }
}

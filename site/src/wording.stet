// How lengths, pipe and accounts are written on the page.
import locale
import ../../share/logbook { Link }
import ../../share/pipe { Feet, length_of, Pipe, Run, Since }
import ../../share/replay { PumpDepth }
import ../../share/report { Change, Fate, Pull, PullLine, Work }
import ../../src/ranches { Owner }

pub fn feet(length: Feet) -> Text { "{locale.number(length)} ft" }

// Returns none if the depth isn't known.
pub fn depth_in_words(depth: PumpDepth?) -> Text? {
  PumpDepth { sum, is_exact } = try depth
  if is_exact { return feet(sum) }
  if sum > 0.0 { "at least {feet(sum)}" } else { none }
}

pub fn kind_of(pipe: Pipe) -> Text { "{pipe.diameter.label} {pipe.material.label}" }

pub fn joints_of(count: Int, pipe: Pipe) -> Text {
  "{count} × {feet(pipe.length)} of {kind_of(pipe)}"
}

pub fn list_of(runs: [Run]) -> Text { locale.list(runs.map(run => joints_of(run.count, run.pipe))) }

pub fn date_in_words(since: Since) -> Text {
  if since.or_earlier { "{locale.date(since.date)} or earlier" } else { locale.date(since.date) }
}

pub fn title_of(work: Work) -> Str {
  match work {
    :changes(_) => "Pipe changed"
    :count(count) if count.taken is :coming_out => "Full count, as it came out"
    :count(_) => "Full count, as it went in"
    :pull(_) => "Pulled the whole string"
    :visit => "Visit"
  }
}

pub fn change_made(change: Change) -> Text {
  joints = joints_of(change.line.count, change.line.pipe)
  match change.action {
    :added => "Added {joints} at the {change.end.name}"
    :removed => "Removed {joints} from the {change.end.name}"
  }
}

pub fn line_pulled(pulled: PullLine) -> Text {
  "{joints_of(pulled.line.count, pulled.line.pipe)}, {pulled.fate.label}"
}

pub fn totals_of(pull: Pull) -> Text {
  (out, back_in) = (pull.came_out(), pull.went_in())
  came = "{out.size.with_noun("joint", "joints")} ({feet(length_of(out))}) came out"
  went = "{back_in.size.with_commas()} ({feet(length_of(back_in))}) went in"
  fates = Fate.all.map(fate => "{pull.joints_that_were(fate).with_commas()} {fate.label}")
  "{came} and {went}, with {fates[0]}, {fates[1]} and {fates[2]}."
}

pub fn well_and_ranch(well: Str, ranch: Str) -> Text { "{well}, {ranch}" }

pub fn move_in_words(link: Link) -> Text {
  place = well_and_ranch(link.well, link.ranch)
  match link.direction {
    :to => "Moved to {place}, as note {link.number}"
    :from => "Moved from {place}, note {link.number}"
  }
}

// The address comes first, since a stranger's name could hide or garble whatever follows it. He
// could also join with an address that only looks like someone's, by a letter of another alphabet.
pub fn account_of(email: Str, name: Str) -> Text {
  warning = if email.is_ascii() { "" } else { ", which has letters other than a to z" }
  "{email}{warning} ({name})"
}

pub fn owner_in_words(owner: Owner) -> Text {
  if owner.email is some(email) { account_of(email, owner.name) } else { owner.name }
}

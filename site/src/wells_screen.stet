// The first screen: every well that this person may see.
import fields
import icons { Icon }
import locale
import time { Date }
import extra/data_table { column, DataTable }
import ../../share/pipe { Feet }
import ../../src/account
import ../../src/wells { ListedWell }
import ./bottom { is_below_bottom }
import ./layout { Shell }
import ./well_dialogs { NewWell }
import ./wording { date_in_words, depth_in_words }

view WellsScreen() at "/" in Shell {
  live listed = await Server.wells.list()
  live rights = await Server.account.my_rights()
  var is_adding = false

  <title>"Wells"</title>
  <header>
    <hgroup>
      <h1>
        if @rights.is_crew { "Wells" } else { "Your wells" }
      </h1>
      <p>"What hangs in each one, worked out from the crew's notes"</p>
    </hgroup>
    if @rights.is_crew {
      <button class="primary" on.click={@is_adding = true}>
        <Icon name={icons.plus}/>"New well"
      </button>
    }
  </header>
  if not @listed.is_empty() {
    if @rights.is_crew { <Totals listed={@listed}/> }
    <WellTable listed={@listed}/>
  } else if @rights.is_crew {
    <p class="empty">"There are no wells yet. Add a ranch, and then its first well."</p>
  } else {
    <p class="empty">
      "No wells are linked to your account yet. Ask the crew's manager to name you as your ranch's owner."
    </p>
  }
  if @is_adding { <NewWell on.close={@is_adding = false}/> }
}

view Totals(listed: [ListedWell]) {
  <dl class="stats">
    <div><dt>"Wells"</dt><dd>"{listed.size}"</dd></div>
    <div><dt>"Flags to check"</dt><dd>"{listed.sum(well => well.open_flags)}"</dd></div>
    <div><dt>"Never counted"</dt><dd>"{listed.count(well => well.last_counted is none)}"</dd></div>
  </dl>
}

// How far a well's depth can be trusted.
table Verdict | label: Str       | tone: Literal {
  doubtful    | "Needs checking" | "warning"
  uncounted   | "Never counted"  | "muted"
  sound       | "In order"       | "success"
}

fn Verdict.of(well: ListedWell) -> Verdict {
  spec is_too_deep =
    well.depth is some(depth) and well.drilled_depth is some(bottom) and bottom < depth.sum
  claim (result is :doubtful) == (well.open_flags > 0 or is_too_deep)

  // "In order" is never said of a well that hasn't been counted, or whose pump wouldn't fit in it.
  claim if result is :sound { well.last_counted is not none and not is_too_deep }

  if well.open_flags > 0 or is_below_bottom(well.depth, well.drilled_depth) { return :doubtful }
  if well.last_counted is none { :uncounted } else { :sound }
}

// The table sorts by `depth`, which is the notes' sum, and by `oldest`. It shows their words.
data Row {
  id: Text,
  name: Text,
  ranch: Text,
  depth: Feet?,
  shown_depth: Text?,
  last_counted: Date?,
  last_work: Date?,
  oldest: Date?,
  shown_oldest: Text,
  verdict: Verdict,
}

Row is fields.Fields

fn Row.of(well: ListedWell) -> Row {
  ListedWell { id, name, ranch, depth, last_counted, last_work, oldest_pipe, .. } = well
  Row {
    id,
    name,
    ranch,
    depth: depth?.sum,
    shown_depth: depth_in_words(depth),
    last_counted,
    last_work,
    oldest: oldest_pipe?.date,
    shown_oldest: oldest_pipe.map(since => date_in_words(since)) else "",
    verdict: Verdict.of(well),
  }
}

view WellTable(listed: [ListedWell]) {
  live verdicts = Verdict.all.map(it => data_table.FilterOption { value: it.name, label: it.label })
  live columns = [
    column("name", "Well"),
    column("ranch", "Ranch", filter: true),
    column("depth", "Pump depth"),
    column("last_counted", "Last full count"),
    column("last_work", "Last work"),
    column("oldest", "Oldest pipe"),
    column("verdict", "Record", options: @verdicts),
  ]
  live rows = listed.map(well => Row.of(well))
  live table = data_table.table(@rows, row => row.id, @columns, default_sort: "ranch,name")

  <DataTable table={@table} label="Wells">
    view cell(row, field) {
      match field {
        "name" => <a class="row-link" href="/wells/{row.id}"><strong>{row.name}</strong></a>
        "depth" => if row.shown_depth is some(depth) {
          <strong>{depth}</strong>
        } else {
          "Not known"
        }
        "last_counted" => if row.last_counted is some(day) { {locale.date(day)} }
        "last_work" => if row.last_work is some(day) { {locale.date(day)} }
        "oldest" => "{row.shown_oldest}"
        "verdict" => <span class="status {row.verdict.tone}">{row.verdict.label}</span>
        else => "{@table.cell_text(row, field)}"
      }
    }
  </DataTable>
}

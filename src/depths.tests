// These scenes read the pump's depth wherever it's given, before and after a full count.
import calls { Edit, Seen }
import test_tabs { css }
import server/scenarios
import ../share/pipe { steel }
import ../share/places { WellDetails }
import ../share/report { added, changed, counted, pulled, removed, Report }
import ./helpers { add_note, house_well, list_column }
import ./main { play }
import ./notes
import ./wells

with scenarios, test_tabs

const more_pipe = "There may be more pipe than the notes show. A full count will settle it."

fn two_added_above_water(date: Str) -> Report {
  Report { ..changed(date, [added(2, steel)]), water_level: 120.0 }
}

test "a well that has never been counted gives the least that its depth can be" {
  play(() => {
    (ray, ann, well) = house_well()
    add_note(ray, well, two_added_above_water("2020-01-01"))
    tab = ann.open_tab("/")
    expect list_column(tab, "Pump depth") == ["at least 42 ft"]
    tab.click("House")
    expect tab.texts(css(".stats dd"))[..2] == ["at least 42 ft", "on at least 2 joints"]
    expect tab.texts(css(".run text, .pump-depth, .depth-after"))
      == ["2 × 21 ft", "1¼ in galvanized", "Pump at least 42 ft", "at least 42 ft"]
    expect tab.is_visible(more_pipe) and tab.count(css(".alert")) == 0

    drilled = WellDetails { name: "House", drilled_depth: 40.0 }
    _ = ray.send(Server.wells.update(well, Edit.of(WellDetails { name: "House" }, drilled)))
    tab.reload()
    expect tab.texts(css(".alert"))
      == ["The notes put the pump below the bottom of the well, which was drilled to 40 ft."]

    form = ray.open_tab("/wells/{well}/new-note")
    form.type("Date of the work", "2020-06-01")
    form.type("Joints, line 1", "1")
    expect form.texts(css(".effect, .pump-depth"))
      == ["Today's depth goes from at least 42 ft to at least 63 ft.", "Pump at least 63 ft"]
  })
}

test "the drawing of a well that has never been counted goes on below the pump, into the water" {
  play(() => {
    (ray, ann, well) = house_well()
    add_note(ray, well, two_added_above_water("2020-01-01"))
    tab = ann.open_tab("/wells/{well}")
    (pump, water) = (tab.bounding_box(css(".pump.unsure")), tab.bounding_box(css(".water")))
    more = tab.bounding_box(css(".more-pipe:not(.arrow)"))
    expect pump.y < more.y < water.y < more.y + more.height
    expect tab.texts(css(".pump-depth + text")) == ["There may be more pipe"]
  })
}

test "a well whose only note removes pipe has a depth that's not known, and no pump is drawn" {
  play(() => {
    (ray, ann, well) = house_well()
    add_note(ray, well, changed("2020-01-01", [removed(1, steel)]))
    tab = ann.open_tab("/")
    expect list_column(tab, "Pump depth") == ["Not known"]
    tab.click("House")
    expect tab.texts(css(".stats dd")) == ["Not known", "Never", "Not known"]
    expect tab.texts(css(".depth-after")) == ["Not known"]
    expect tab.is_visible("Pump depth not known") and tab.count(css(".pump")) == 0
    expect tab.texts(css(".flag p")) == [
      "This removes pipe that the earlier notes don't have.",
      "Not taken off the depth: 1 × 21 ft of 1¼ in galvanized",
    ]
  })
}

test "a count of no pipe makes a later depth exact" {
  play(() => {
    (ray, ann, well) = house_well()
    add_note(ray, well, counted("2020-01-01", []))
    add_note(ray, well, two_added_above_water("2020-02-01"))
    tab = ann.open_tab("/wells/{well}")
    expect tab.texts(css(".depth, .pump-depth, .depth-after"))
      == ["42 ft", "Pump at 42 ft", "42 ft", "0 ft"]
    expect tab.texts(css(".alert"))
      == ["The pump isn't under the last water level that was measured."]
    expect not tab.is_visible(more_pipe)
  })
}

test "a count settles the depth from then on, and only while it stands" {
  play(() => {
    (ray, _, well) = house_well()
    add_note(ray, well, changed("2020-01-01", [added(2, steel)]))
    add_note(ray, well, counted("2021-06-01", [(16, steel)]))
    tab = ray.open_tab("/wells/{well}")
    expect tab.texts(css(".depth, .depth-after")) == ["336 ft", "336 ft", "at least 42 ft"]
    expect tab.is_visible("Extra: 14 × 21 ft of 1¼ in galvanized")
    tab.click("Draw the string after note 1: at least 42 ft")
    expect tab.texts(css(".depth, .pump-depth")) == ["336 ft", "Pump at least 42 ft"]

    ray.send(Server.notes.strike_out(well, 2, Seen.of(1), "Wrong well"))
    tab.reload()
    expect tab.texts(css(".depth")) == ["at least 42 ft"]
    tab.click("Put back note 2")
    tab.type("Why is it being corrected?", "It was this well")
    expect tab.texts(css(".effect")) == ["Today's depth goes from at least 42 ft to 336 ft."]
    tab.click("Save correction")
    expect tab.texts(css(".depth")) == ["336 ft"]
  })
}

type Job = add | remove | count | count_nothing | pull | visit

fn Job.on(self, year: Int) -> Report {
  date = "{year}-01-01"
  match self {
    :add => two_added_above_water(date)
    :remove => changed(date, [removed(2, steel)])
    :count => counted(date, [(4, steel)])
    :count_nothing => counted(date, [])
    :pull => pulled(date, [(1, steel, :left_out), (3, steel, :new)])
    :visit => Report { date: report.day(date), work: :visit }
  }
}

// What someone who had read just these notes would know.
data Tally { feet: Int = 0, is_counted: Bool = false }

fn Tally.after(self, job: Job) -> Tally {
  match job {
    :add => Tally { ..self, feet: @feet + 42 }
    :remove => Tally { ..self, feet: max(0, @feet - 42) }
    :count => Tally { feet: 84, is_counted: true }
    :count_nothing => Tally { feet: 0, is_counted: true }
    :pull => Tally { feet: 63, is_counted: true }
    :visit => self
  }
}

fn Tally.words(self) -> Text {
  if @is_counted { return "{@feet} ft" }
  if @feet > 0 { "at least {@feet} ft" } else { "Not known" }
}

// This reads the whole screen, so it also covers a place that's added later.
fn Tally.is_overstated(self, screen: Str) -> Bool {
  not @is_counted and @feet > 0 and screen.count("{@feet} ft") > screen.count(@words())
}

type Jobs = List<Job> where it.size <= 4

test "no screen gives a depth as exact unless a full count stands behind it" (jobs: Jobs) {
  set_time_limit(3m)
  play(() => {
    (ray, _, well) = house_well()
    add_note(ray, well, counted("2000-01-01", [(9, steel)]))
    ray.send(Server.notes.strike_out(well, 1, Seen.of(1), "Wrong well"))
    for i, job in reverse jobs { add_note(ray, well, job.on(2010 + i)) }

    var today = Tally {}, after_each = List<Text>()
    for job in jobs {
      today = today.after(job)
      if job is not :visit { after_each.insert(0, today.words()) }
    }

    tab = ray.open_tab("/")
    expect list_column(tab, "Pump depth") == [today.words()]
    tab.click("House")
    expect tab.texts(css(".depth, .depth-after")) == [today.words()] + after_each
    expect tab.count(css(".pump")) == if today.feet > 0 { 1 } else { 0 }
    expect tab.is_visible(more_pipe) == not today.is_counted
    is_open_ended = today.feet > 0 and not today.is_counted
    expect tab.texts(css(".drawing text")).has("There may be more pipe") == is_open_ended
    expect (tab.count(css(".more-pipe")) > 0) == is_open_ended
    is_dry = today.is_counted and jobs.has(:add) and 0 < today.feet <= 120
    expect tab.count(css(".alert")) == if is_dry { 1 } else { 0 }
    expect not today.is_overstated(tab.screen())

    tab.click("New note")
    tab.type("Joints, line 1", "2")
    next = today.after(:add)
    expect tab.has_text(css(".effect"), "{next.words()}.")
    expect not today.is_overstated(tab.screen()) and not next.is_overstated(tab.screen())
  })
}

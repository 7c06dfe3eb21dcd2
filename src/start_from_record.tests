// These scenes start a pull or a count from the record.
import test_tabs { BrowserTab, css }
import server/scenarios { wait }
import ../share/pipe { pup, pvc, steel }
import ../share/report { added, changed, counted, pulled }
import ./helpers { add_note, ages, house_well, twice_pulled_ages, twice_pulled_well, type_pull }
import ./main { play }
import ./notes

with scenarios, test_tabs

const start = "Start from the record"

fn lines(tab: BrowserTab) -> List<Text> {
  List.filled_by(tab.count(css(".pipe-row")), i => {
    "{tab.value("Joints, line {i + 1}")} {tab.value("It was, line {i + 1}")}"
  })
}

test "a pull's lines are filled for its date, and then change only when that's asked for again" {
  play(() => {
    (ray, _, well) = twice_pulled_well()
    tab = ray.open_tab("/wells/{well}/new-note")
    type_pull(tab, "2022-01-01", [(3, "new")])
    tab.click(start)
    filled: List<Text> = ["8 put_back", "2 put_back", "6 put_back"]
    expect lines(tab) == filled

    tab.type("Date of the work", "2015-01-01")
    add_note(ray, well, changed("2021-01-01", [added(1, pvc)]))
    wait(15s)
    expect lines(tab) == filled
    tab.click(start)
    expect lines(tab) == ["15 put_back"]

    for date in ["2009-01-01", ""] {
      tab.type("Date of the work", date)
      expect not tab.is_visible(start) and lines(tab) == ["15 put_back"]
    }
  })
}

test "a correction starts from the string before its own note" {
  play(() => {
    (ray, _, well) = twice_pulled_well()
    tab = ray.open_tab("/wells/{well}/notes/2")
    tab.type("Date of the work", each("2020-01-01", "2023-01-01"))
    tab.click(start)
    expect lines(tab) == ["15 put_back"]
  })
}

test "a count that's filled from the record has no flag, and changes no age" {
  play(() => {
    (ray, _, well) = twice_pulled_well()
    tab = ray.open_tab("/wells/{well}/new-note")
    tab.type("Date of the work", "2022-01-01")
    tab.click("Made a full count")
    tab.click(start)
    tab.click("Save note")
    expect ray.send(Server.notes.list(well))[2].current.report
      == counted("2022-01-01", [(8, steel), (2, steel), (6, steel)])
    expect tab.count(css(".flag")) == 0 and ages(tab) == twice_pulled_ages
  })
}

test "a count starts from before or after its day's changes, with each line's own kind of pipe" {
  (when, expected) = each(
    ("As it came out", counted("2027-03-01", [(4, pvc)], :coming_out)),
    ("As it went in", counted("2027-03-01", [(1, pup), (4, pvc)], :going_in)),
  )
  play(() => {
    (ray, _, well) = house_well()
    add_note(ray, well, pulled("2010-01-01", [(4, pvc, :new)]))
    add_note(ray, well, changed("2027-03-01", [added(1, pup)]))
    tab = ray.open_tab("/wells/{well}/new-note")
    expect not tab.is_visible(start)
    tab.click("Left the pipe alone")
    expect not tab.is_visible(start)
    tab.click("Made a full count")
    tab.click(when)
    tab.click(start)
    tab.click("Save note")
    expect ray.send(Server.notes.list(well))[2].current.report == expected
  })
}

test "a well that has never been counted has no record to start from" {
  play(() => {
    (ray, _, well) = house_well()
    add_note(ray, well, changed("2020-01-01", [added(2, steel)]))
    tab = ray.open_tab("/wells/{well}/new-note")
    type_pull(tab, "2021-01-01", [(16, "put back")])
    expect not tab.is_visible(start)
  })
}

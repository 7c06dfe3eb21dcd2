// These scenes read how old a well's pipe is.
import calls { Seen }
import test_tabs { css }
import server/scenarios { kill, start, TestClient }
import ../share/pipe { pvc, steel }
import ../share/report { added, changed, counted, pulled }
import ./helpers {
  add_note, ages, house_well, list_row, twice_pulled_ages, twice_pulled_well, type_pull,
}
import ./main { play }
import ./notes

with scenarios, test_tabs

fn oldest_pipe(reader: TestClient) -> Text { copy list_row(reader, "House", ["Oldest pipe"])[0] }

test "an owner reads the pipe by age, today or as an earlier note left it" {
  play(() => {
    (_, ann, well) = twice_pulled_well()
    tab = ann.open_tab("/wells/{well}")
    expect tab.is_visible("Pipe by age") and ages(tab) == twice_pulled_ages
    tab.click("Draw the 315 ft after note 1")
    expect tab.texts(css(".ages td")) == ["15 × 21 ft of 1¼ in galvanized", "since Jan 1, 2010"]
    tab.click("Show today")
    expect ages(tab) == twice_pulled_ages and oldest_pipe(ann) == "Jan 1, 2010"
  })
}

test "a late note changes the ages and not the depth, as its preview shows" {
  play(() => {
    (ray, _, well) = twice_pulled_well()
    add_note(ray, well, changed("2015-01-01", [added(3, steel)]))
    tab = ray.open_tab("/wells/{well}")
    expect tab.texts(css(".depth")) == ["336 ft"]
    expect ages(tab) == ["8 since 2020 or earlier", "2 since 2020", "6 since 2020 or earlier"]

    tab.click("Correct note 3")
    tab.type("Action, line 1", "removed")
    tab.type("Joints, line 1", "1")
    tab.type("End, line 1", "bottom")
    tab.click("Add a line")
    tab.type("Joints, line 2", "1")
    tab.type("Why is it being corrected?", "It was a swap")
    swapped: List<Text> = ["1 since 2015", "7 since 2010", "2 since 2020", "6 since 2010"]
    expect ages(tab) == swapped
    tab.click("Save correction")
    expect tab.texts(css(".depth")) == ["336 ft"] and tab.count(css(".flag")) == 0
    expect ages(tab) == swapped
  })
}

test "a count that's flagged for one kind of pipe keeps the dates of another" {
  play(() => {
    (ray, ann, well) = house_well()
    add_note(ray, well, pulled("2010-01-01", [(5, pvc, :new), (10, steel, :new)]))
    add_note(ray, well, counted("2020-01-01", [(10, steel), (6, pvc)]))
    tab = ann.open_tab("/wells/{well}")
    expect tab.texts(css(".depth, .flag p:last-child"))
      == ["330 ft", "Extra: 1 × 20 ft of 1¼ in PVC"]
    expect ages(tab) == ["10 since 2010", "6 × 20 ft of 1¼ in PVC since 2020 or earlier"]
    expect oldest_pipe(ann) == "Jan 1, 2010 or earlier"
  })
}

test "pipe that a pull finds beyond the history may be older than any note" {
  play(() => {
    (ray, ann, well) = house_well()
    add_note(ray, well, changed("2020-01-01", [added(2, steel)]))
    expect ages(ann.open_tab("/wells/{well}")) == ["2 since 2020"]
    expect oldest_pipe(ann) == "Jan 1, 2020 or earlier"
    add_note(ray, well, pulled("2021-01-01", [(16, steel, :put_back)]))
    expect ages(ann.open_tab("/wells/{well}")) == ["16 since 2021 or earlier"]
  })
}

test "a pull that emptied the well is corrected, and both versions outlast a restart" {
  play(() => {
    (ray, ann, well) = twice_pulled_well()
    tab = ray.open_tab("/wells/{well}/new-note")
    type_pull(tab, "2022-01-01", [(16, "left out")])
    tab.click("Save note")
    expect tab.is_visible("Nothing is in the well") and tab.count(css(".flag, .ages")) == 0
    expect oldest_pipe(ann) == ""

    tab.click("Correct note 3")
    tab.type("It was, line 1", "put back")
    tab.type("Why is it being corrected?", "Wrong choice")
    tab.click("Save correction")
    kill()
    start([])

    home = ann.open_tab("/wells/{well}")
    home.click("Read the original")
    expect home.texts(css("#note-3 :is(li, .totals)")) == [
      "16 × 21 ft of 1¼ in galvanized, put back",
      "16 joints (336 ft) came out and 16 (336 ft) went in, with 16 put back, 0 left out and 0 new.",
      "16 × 21 ft of 1¼ in galvanized, left out",
      "16 joints (336 ft) came out and 0 (0 ft) went in, with 0 put back, 16 left out and 0 new.",
    ]
    expect ages(home) == twice_pulled_ages
  })
}

test "a string with many rows has pages, and an earlier note's rows show whichever was open" {
  play(() => {
    (ray, ann, well) = house_well()
    add_note(ray, well, counted("2010-01-01", [(1, steel)]))
    stripes = List.filled_by(20, i => added(1, if i % 2 == 0 { pvc } else { steel }))
    for year in [2011, 2012] { add_note(ray, well, changed("{year}-01-01", stripes)) }
    tab = ann.open_tab("/wells/{well}")
    expect ages(tab).size == 25 and ages(tab)[0] == "1 since 2012"
    tab.click("Next page")
    expect ages(tab).size == 16 and ages(tab)[15] == "1 since 2010 or earlier"
    tab.click("Draw the 21 ft after note 1")
    expect ages(tab) == ["1 since 2010 or earlier"]
  })
}

test "on a phone, neither a pull's form nor the table scrolls sideways" {
  width = each(320, 390)
  play(() => {
    (ray, _, well) = twice_pulled_well()
    add_note(ray, well, changed("2015-01-01", [added(3, steel)]))
    for screen in ["", "/notes/2"] {
      tab = ray.open_tab("/wells/{well}{screen}")
      tab.resize(width, 800)
      expect not tab.overflows_horizontally(css("main"))
      expect not tab.overflows_horizontally(css(".ages div:has(> table)"))
    }
  })
}

test "the oldest pipe goes with a string that's replaced, and is back if that pull is struck out" {
  play(() => {
    (ray, ann, well) = house_well()
    add_note(ray, well, counted("2010-01-01", [(15, steel)]))
    add_note(ray, well, pulled("2020-01-01", [(15, steel, :left_out), (16, pvc, :new)]))
    headings: [Str] = ["Pump depth", "Last full count", "Last work", "Oldest pipe", "Record"]
    expect list_row(ann, "House", headings)
      == ["320 ft", "Jan 1, 2020", "Jan 1, 2020", "Jan 1, 2020", "In order"]
    ray.send(Server.notes.strike_out(well, 2, Seen.of(1), "Wrong well"))
    expect list_row(ann, "House", headings)
      == ["315 ft", "Jan 1, 2010", "Jan 1, 2010", "Jan 1, 2010 or earlier", "In order"]
  })
}

test "beside a long history, the table's last row and the drawing's heading stay in view" {
  play(() => {
    (ray, _, well) = twice_pulled_well()
    for year in 1990..2005 { add_note(ray, well, counted("{year}-01-01", [])) }
    tab = ray.open_tab("/wells/{well}")
    tab.resize(1280, 720)
    tab.hover("Correct note 10")
    for part in ["#string h2", ".ages tbody tr:last-child"] {
      box = tab.bounding_box(css(part))
      expect 0.0 < box.y and box.y + box.height <= 720.0
    }
  })
}

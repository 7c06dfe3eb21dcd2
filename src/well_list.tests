// These scenes read and sort the list of wells.
import test_tabs { css }
import server/scenarios
import ../share/pipe { pup, pvc, steel }
import ../share/report { added, changed, counted, pulled, removed }
import ./account { joined }
import ./helpers { add_note, add_ranch, add_well, house_well, list_column }
import ./main { play }

with scenarios, test_tabs

test "the list has each well's depth and verdict, and an owner's has just theirs" {
  play(() => {
    (ray, ann, house) = house_well()
    arrow = add_ranch(ray, "Arrow")
    (tank, _) = (add_well(ray, arrow, "Tank"), add_well(ray, arrow, "Barn"))
    add_note(ray, house, changed("2022-07-04", [added(1, pup)]))
    add_note(ray, house, counted("2020-05-05", [(10, steel)]))
    add_note(ray, tank, counted("2019-01-02", [(6, pvc)]))
    add_note(ray, tank, counted("2011-01-02", [(5, pvc)]))

    tab = ray.open_tab("/")
    barn_row: List<Text> = ["Barn", "Arrow", "Not known", "", "", "", "Never counted"]
    tank_row: List<Text> = [
      "Tank",
      "Arrow",
      "120 ft",
      "Jan 2, 2019",
      "Jan 2, 2019",
      "Jan 2, 2019 or earlier",
      "Needs checking",
    ]
    house_row: List<Text> = [
      "House",
      "Bar K",
      "220.5 ft",
      "May 5, 2020",
      "Jul 4, 2022",
      "May 5, 2020 or earlier",
      "In order",
    ]
    expect tab.texts(css("tbody td")) == barn_row + tank_row + house_row
    expect tab.texts(css(".stats dd")) == ["3", "1", "1"]
    tab.click("Ranches")
    expect tab.texts(css("article a")) == ["Tank", "Barn", "House"]

    home = ann.open_tab("/")
    expect home.texts(css("tbody td")) == house_row and not home.is_visible("New well")
    home.visit("/wells/{tank}")
    expect home.is_visible("There's no such well, or it isn't yours.")
    expect joined("new").open_tab("/").has_text(css(".empty"), "Ask the crew's manager")
  })
}

test "the list counts every flag, trusts no well without a count, and leads to the right one" {
  play(() => {
    (ray, _, house) = house_well()
    arrow = add_ranch(ray, "Arrow")
    tank = add_well(ray, arrow, "Tank")
    add_note(ray, house, changed("2020-01-01", [added(2, pvc)]))
    add_note(ray, tank, changed("2020-01-01", [removed(1, pvc)]))
    add_note(ray, tank, changed("2021-01-01", [removed(2, pvc)]))
    add_note(ray, tank, changed("2022-01-01", [removed(3, pvc)]))

    tab = ray.open_tab("/")
    expect tab.texts(css(".stats dd")) == ["2", "3", "2"]
    expect list_column(tab, "Record") == ["Needs checking", "Never counted"]
    tab.click("Tank")
    expect tab.address() == "/wells/{tank}"
    tab.click("Ranches")
    tab.click("House")
    expect tab.address() == "/wells/{house}"
  })
}

test "the list sorts by the notes' sum, whether or not it's exact" {
  play(() => {
    (ray, _, house) = house_well()
    arrow = add_ranch(ray, "Arrow")
    add_note(ray, house, counted("2020-01-01", [(3, steel)]))
    for change in [added(10, steel), removed(1, steel), added(2, steel)] {
      add_note(
        ray,
        add_well(ray, arrow, "Well {change.line.count}"),
        changed("2020-01-01", [change]),
      )
    }

    tab = ray.open_tab("/")
    tab.click("Pump depth")
    expect list_column(tab, "Pump depth")
      == ["Not known", "at least 42 ft", "63 ft", "at least 210 ft"]
  })
}

test "the list sorts the oldest pipe by its date, and not by its words" {
  play(() => {
    (ray, _, _) = house_well()
    arrow = add_ranch(ray, "Arrow")
    add_note(ray, add_well(ray, arrow, "Barn"), counted("2015-04-01", [(1, steel)]))
    add_note(ray, add_well(ray, arrow, "Corrals"), pulled("2020-02-01", [(1, steel, :new)]))
    add_note(ray, add_well(ray, arrow, "Tank"), pulled("2010-09-01", [(1, steel, :new)]))
    tab = ray.open_tab("/")
    tab.click("Oldest pipe")
    expect list_column(tab, "Oldest pipe")
      == ["Sep 1, 2010", "Apr 1, 2015 or earlier", "Feb 1, 2020", ""]
  })
}

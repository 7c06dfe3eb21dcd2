import calls { Seen }
import test_tabs { css }
import server/scenarios { anonymous }
import ../share/pipe { pup, pvc, steel }
import ../share/report { added, changed, counted, Report }
import ./account { joined }
import ./helpers { add_ranch, add_note, add_well, house_well, manager, owner_of, repairer }
import ./main { play }

with scenarios

test "an owner sees only their own wells, and another's is as if it didn't exist" {
  play(() => {
    ray = repairer("ray")
    (bar_k, lazy_j) = (add_ranch(ray, "Bar K"), add_ranch(ray, "Lazy J"))
    (house, barn) = (add_well(ray, bar_k, "House"), add_well(ray, lazy_j, "Barn"))
    ann = owner_of(bar_k, "ann")
    expect ray.send(Server.wells.list()).map(well => well.name) == ["House", "Barn"]
    expect ann.send(Server.wells.list()).map(well => well.name) == ["House"]
    expect ann.send(Server.wells.one(house)).ranch.name == "Bar K"
    for id in [barn, "no-such-well"] {
      expect ann.send(Server.wells.one(id)) fails e and e.kind is :not_found
    }

    expect joined("mal").send(Server.wells.list()).is_empty()
    expect anonymous().send(Server.wells.one(house)) fails e and e.kind is :signed_out
  })
}

test "only a manager moves a well, and then only the new ranch's owner sees it" {
  play(() => {
    ray = repairer("ray")
    (bar_k, lazy_j) = (add_ranch(ray, "Bar K"), add_ranch(ray, "Lazy J"))
    (ann, bo, house) =
      (owner_of(bar_k, "ann"), owner_of(lazy_j, "bo"), add_well(ray, bar_k, "House"))
    moving = Server.wells.move(house, Seen.of(bar_k), lazy_j)
    expect ray.send(moving) fails e and e.kind is :forbidden
    manager().send(moving)
    expect ann.send(Server.wells.one(house)) fails e and e.kind is :not_found
    expect bo.send(Server.wells.one(house)).details.name == "House"
    expect manager().send(moving) fails e and e.code == "changed_elsewhere"
  })
}

test "a well needs a ranch, and a name that's free on it" {
  play(() => {
    ray = repairer("ray")
    (bar_k, lazy_j) = (add_ranch(ray, "Bar K"), add_ranch(ray, "Lazy J"))
    _ = (add_well(ray, bar_k, "House"), add_well(ray, lazy_j, "House"))
    expect add_well(ray, bar_k, "house ") fails e and e.message.contains("already has a well")
    expect add_well(ray, "nowhere", "Barn") fails e and e.message == "There's no such ranch."
  })
}

// ## Through the page

test "the list has each well's depth and verdict, and an owner's has just theirs" with test_tabs {
  play(() => {
    (ray, ann, house) = house_well()
    arrow = add_ranch(ray, "Arrow")
    (tank, _) = (add_well(ray, arrow, "Tank"), add_well(ray, arrow, "Barn"))
    add_note(ray, house, changed("2022-07-04", [added(1, pup)]))
    add_note(ray, house, counted("2020-05-05", [(10, steel)]))
    add_note(ray, tank, counted("2019-01-02", [(6, pvc)]))
    add_note(ray, tank, counted("2011-01-02", [(5, pvc)]))

    tab = ray.open_tab("/")
    barn_row: List<Text> = ["Barn", "Arrow", "Not known", "", "", "", "Never counted"]
    tank_row: List<Text> = [
      "Tank",
      "Arrow",
      "120 ft",
      "Jan 2, 2019",
      "Jan 2, 2019",
      "Jan 2, 2019 or earlier",
      "Needs checking",
    ]
    house_row: List<Text> = [
      "House",
      "Bar K",
      "220.5 ft",
      "May 5, 2020",
      "Jul 4, 2022",
      "May 5, 2020 or earlier",
      "In order",
    ]
    expect tab.texts(css("tbody td")) == barn_row + tank_row + house_row
    expect tab.texts(css(".stats dd")) == ["3", "1", "1"]
    tab.click("Ranches")
    expect tab.texts(css("article a")) == ["Tank", "Barn", "House"]

    home = ann.open_tab("/")
    expect home.texts(css("tbody td")) == house_row and not home.is_visible("New well")
    home.visit("/wells/{tank}")
    expect home.is_visible("There's no such well, or it isn't yours.")
    expect joined("new").open_tab("/").has_text(css(".empty"), "Ask the crew's manager")
  })
}

test "a manager adds a well, renames it and moves it" with test_tabs {
  play(() => {
    office = manager()
    _ = (add_ranch(office, "Bar K"), add_ranch(office, "Lazy J"))
    tab = office.open_tab("/")
    tab.click("New well")
    expect tab.value("Ranch") == ""
    tab.type("Ranch", "Lazy J")
    tab.type("Name", "Hose")
    tab.click("Add well")
    expect tab.texts(css(".stats dd")) == ["Not known", "Never", "Not known"]
    tab.click("Edit well")
    tab.type("Name", "House")
    tab.type("Where it is", "By the barn")
    tab.click("Save")
    expect tab.texts(css("h1")) == ["House"] and tab.is_visible("Lazy J · By the barn")
    tab.click("Move")
    expect tab.texts(css("dialog option")) == ["Choose a ranch", "Bar K"]
    tab.type("Ranch", "Bar K")
    tab.click("Move well")
    expect tab.is_visible("Bar K · By the barn")
  })
}

test "a well's figures warn of a pump that's dry, or deeper than the hole" with test_tabs {
  play(() => {
    ray = repairer("ray")
    details = WellDetails { name: "House", drilled_depth: 210.0 }
    well = ray.send(Server.wells.add(add_ranch(ray, "Bar K"), details))
    add_note(ray, well, Report { ..counted("2020-05-05", [(10, pvc)]), water_level: 205.0 })
    tab = ray.open_tab("/wells/{well}")
    expect tab.texts(css(".stats dd"))
      == ["200 ft", "on 10 joints", "May 5, 2020", "205 ft", "measured May 5, 2020"]
    expect tab.texts(css(".alert"))
      == ["The pump isn't under the last water level that was measured."]
    add_note(ray, well, changed("2020-05-06", [added(1, pvc)]))
    tab.reload()
    expect tab.texts(css(".alert"))
      == ["The notes put the pump below the bottom of the well, which was drilled to 210 ft."]
  })
}

// In these scenes the notes put the pump below the bottom of the well, or out of the water.
import test_tabs { BrowserTab, css }
import server/scenarios { TestClient }
import ../share/pipe { pvc, steel }
import ../share/places { WellDetails }
import ../share/report { added, changed, Depth, Report, counted }
import ./helpers {
  add_note, add_ranch, add_well, depth_and_verdict, House, house_of_357_ft, house_well, list_column,
  repairer, set_drilled_depth,
}
import ./main { play }
import ./wells

with scenarios, test_tabs

fn warning(drilled: Int) -> Text {
  "The notes put the pump below the bottom of the well, which was drilled to {drilled} ft."
}

fn correcting_note_2(crew: TestClient, well: Str, joints: Int) -> BrowserTab {
  tab = crew.open_tab("/wells/{well}/notes/2")
  tab.type("Joints, line 1", "{joints}")
  tab.type("Why is it being corrected?", "Misread")
  tab
}

test "a well needs checking while its pump is below its bottom, though that's no flag" {
  play(() => {
    House { ray, ann, house: well, .. } = house_of_357_ft()
    set_drilled_depth(ray, well, 400.0)
    var form = correcting_note_2(ray, well, 20)
    warned = form.texts(css("form .alert"))
    form.click("Save correction")
    expect form.count(css(".flag")) == 0
    for reader in [ray, ann] {
      expect depth_and_verdict(reader) == ["735 ft", "Needs checking"]
    }

    expect warned == [warning(400)]

    _ = add_well(ray, ray.send(Server.wells.one(well)).ranch_id, "Barn")
    tab = ray.open_tab("/")
    expect tab.texts(css(".stats dd")) == ["2", "0", "1"]
    tab.click("Filter by Record")
    tab.click(css("label", showing: "Needs checking"))
    expect list_column(tab, "Well") == ["House"]

    form = correcting_note_2(ray, well, 4)
    expect form.count(css(".alert")) == 0
    form.click("Save correction")
    expect depth_and_verdict(ray) == ["399 ft", "In order"]
    verdicts: List<(Depth?, Text)> = [
      (399.0, "In order"), (398.0, "Needs checking"), (none, "In order"),
    ]
    for (drilled, verdict) in verdicts {
      set_drilled_depth(ray, well, drilled)
      expect depth_and_verdict(ray) == ["399 ft", verdict]
    }
  })
}

test "a well that has never been counted needs checking if its least depth is below its bottom" {
  play(() => {
    (ray, _, well) = house_well()
    set_drilled_depth(ray, well, 100.0)
    add_note(ray, well, changed("2020-01-01", [added(5, steel)]))
    expect depth_and_verdict(ray) == ["at least 105 ft", "Needs checking"]
    expect ray.open_tab("/").texts(css(".stats dd")) == ["1", "0", "1"]

    form = ray.open_tab("/wells/{well}/new-note")
    form.click("Made a full count")
    form.type("Joints, line 1", "4")
    expect form.is_visible("Today's depth goes from at least 105 ft to 84 ft.")
    expect form.count(css(".alert")) == 0

    // Before the change, the same count leaves 189 ft today.
    form.type("Date of the work", "2019-01-01")
    expect form.texts(css("form .alert")) == [warning(100)]
  })
}

test "a well's figures warn of a pump that's dry, or deeper than the hole" {
  play(() => {
    ray = repairer("ray")
    details = WellDetails { name: "House", drilled_depth: 210.0 }
    well = ray.send(Server.wells.add(add_ranch(ray, "Bar K"), details))
    add_note(ray, well, Report { ..counted("2020-05-05", [(10, pvc)]), water_level: 205.0 })
    tab = ray.open_tab("/wells/{well}")
    expect tab.texts(css(".stats dd"))
      == ["200 ft", "on 10 joints", "May 5, 2020", "205 ft", "measured May 5, 2020"]
    expect tab.texts(css(".alert"))
      == ["The pump isn't under the last water level that was measured."]
    add_note(ray, well, changed("2020-05-06", [added(1, pvc)]))
    tab.reload()
    expect tab.texts(css(".alert"))
      == ["The notes put the pump below the bottom of the well, which was drilled to 210 ft."]
  })
}

test "a pump that's level with the water is dry, and one at the very bottom isn't too deep" {
  play(() => {
    ray = repairer("ray")
    details = WellDetails { name: "House", drilled_depth: 200.0 }
    well = ray.send(Server.wells.add(add_ranch(ray, "Bar K"), details))
    add_note(ray, well, Report { ..counted("2020-05-05", [(10, pvc)]), water_level: 200.0 })
    expect ray.open_tab("/wells/{well}").texts(css(".alert"))
      == ["The pump isn't under the last water level that was measured."]
  })
}

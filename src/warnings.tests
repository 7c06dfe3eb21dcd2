// In these scenes the notes put the pump below the bottom of the well, or out of the water.
import calls { Seen }
import test_tabs { BrowserTab, css }
import server/scenarios { TestClient }
import ../share/pipe { pvc, steel }
import ../share/places { WellDetails }
import ../share/report { added, changed, counted, Depth, Report }
import ./helpers {
  add_note, add_ranch, add_well, BarK, bar_k, depth_and_verdict, House, house_of_357_ft, house_well,
  list_column, move_note, repairer, set_drilled_depth,
}
import ./main { play }
import ./notes
import ./wells

with scenarios, test_tabs

fn warning(drilled: Int) -> Text {
  "The notes put the pump below the bottom of the well, which was drilled to {drilled} ft."
}

fn flags_to_check(crew: TestClient) -> Text {
  tab = crew.open_tab("/")
  at = tab.texts(css(".stats dt")).find("Flags to check") else panic("there's no such total")
  copy tab.texts(css(".stats dd"))[at]
}

fn correcting_note_2(crew: TestClient, well: Str, joints: Int) -> BrowserTab {
  tab = crew.open_tab("/wells/{well}/notes/2")
  tab.type("Joints, line 1", "{joints}")
  tab.type("Why is it being corrected?", "Misread")
  tab
}

test "a well needs checking while its pump is below its bottom, though that's no flag" {
  play(() => {
    House { ray, ann, house: well, .. } = house_of_357_ft()
    set_drilled_depth(ray, well, 400.0)
    var form = correcting_note_2(ray, well, 20)
    warned = form.texts(css("form .alert"))
    form.click("Save correction")
    expect form.count(css(".flag")) == 0
    for reader in [ray, ann] {
      expect depth_and_verdict(reader) == ["735 ft", "Needs checking"]
    }

    expect warned == [warning(400)]

    _ = add_well(ray, ray.send(Server.wells.one(well)).ranch_id, "Barn")
    tab = ray.open_tab("/")
    expect tab.texts(css(".stats dd")) == ["2", "0", "1"]
    tab.click("Filter by Record")
    tab.click(css("label", showing: "Needs checking"))
    expect list_column(tab, "Well") == ["House"]

    form = correcting_note_2(ray, well, 4)
    expect form.count(css(".alert")) == 0
    form.click("Save correction")
    expect depth_and_verdict(ray) == ["399 ft", "In order"]
    verdicts: List<(Depth?, Text)> = [
      (399.0, "In order"), (398.0, "Needs checking"), (none, "In order"),
    ]
    for (drilled, verdict) in verdicts {
      set_drilled_depth(ray, well, drilled)
      expect depth_and_verdict(ray) == ["399 ft", verdict]
    }
  })
}

test "a well that has never been counted needs checking if its least depth is below its bottom" {
  play(() => {
    (ray, _, well) = house_well()
    set_drilled_depth(ray, well, 100.0)
    add_note(ray, well, changed("2020-01-01", [added(5, steel)]))
    expect depth_and_verdict(ray) == ["at least 105 ft", "Needs checking"]
    expect ray.open_tab("/").texts(css(".stats dd")) == ["1", "0", "1"]

    form = ray.open_tab("/wells/{well}/new-note")
    form.click("Made a full count")
    form.type("Joints, line 1", "4")
    expect form.is_visible("Today's depth goes from at least 105 ft to 84 ft.")
    expect form.count(css(".alert")) == 0

    // Before the change, the same count leaves 189 ft today.
    form.type("Date of the work", "2019-01-01")
    expect form.texts(css("form .alert")) == [warning(100)]
  })
}

test "a well's figures warn of a pump that's dry, or deeper than the hole" {
  play(() => {
    ray = repairer("ray")
    details = WellDetails { name: "House", drilled_depth: 210.0 }
    well = ray.send(Server.wells.add(add_ranch(ray, "Bar K"), details))
    add_note(ray, well, Report { ..counted("2020-05-05", [(10, pvc)]), water_level: 205.0 })
    tab = ray.open_tab("/wells/{well}")
    expect tab.texts(css(".stats dd"))
      == ["200 ft", "on 10 joints", "May 5, 2020", "205 ft", "measured May 5, 2020"]
    expect tab.texts(css(".alert"))
      == ["The pump isn't under the last water level that was measured."]
    add_note(ray, well, changed("2020-05-06", [added(1, pvc)]))
    tab.reload()
    expect tab.texts(css(".alert"))
      == ["The notes put the pump below the bottom of the well, which was drilled to 210 ft."]
  })
}

test "a pump that's level with the water is dry, and one at the very bottom isn't too deep" {
  play(() => {
    ray = repairer("ray")
    details = WellDetails { name: "House", drilled_depth: 200.0 }
    well = ray.send(Server.wells.add(add_ranch(ray, "Bar K"), details))
    add_note(ray, well, Report { ..counted("2020-05-05", [(10, pvc)]), water_level: 200.0 })
    expect ray.open_tab("/wells/{well}").texts(css(".alert"))
      == ["The pump isn't under the last water level that was measured."]
  })
}

test "a note that's moved in can put the pump below the bottom, until it's struck out" {
  play(() => {
    BarK { ray, house, barn, .. } = bar_k()
    number = move_note(ray, house, 2, barn)
    expect depth_and_verdict(ray, well: "Barn") == ["252 ft", "Needs checking"]
    expect depth_and_verdict(ray) == ["315 ft", "In order"] and flags_to_check(ray) == "0"
    ray.send(Server.notes.strike_out(barn, number, Seen.of(1), "Never done"))
    expect depth_and_verdict(ray, well: "Barn") == ["210 ft", "In order"]
    expect depth_and_verdict(ray) == ["315 ft", "In order"]
  })
}

test "explaining a count's flag doesn't clear the warning of the bottom" {
  play(() => {
    BarK { ray, house, .. } = bar_k()
    add_note(ray, house, counted("2022-01-01", [(20, steel)]))
    tab = ray.open_tab("/wells/{house}")
    expect tab.is_visible("Extra: 3 × 21 ft of 1¼ in galvanized") and flags_to_check(ray) == "1"
    tab.click("Explain the flag on note 3")
    tab.type("What did you find?", "Another crew lowered it")
    tab.click("Mark as explained")
    expect flags_to_check(ray) == "0" and depth_and_verdict(ray) == ["420 ft", "Needs checking"]
    expect tab.texts(css(".alert")) == [warning(400)]
  })
}

test "a form warns of the bottom only if its note would move today's pump there" {
  play(() => {
    BarK { ray, barn, .. } = bar_k()
    form = ray.open_tab("/wells/{barn}/new-note")
    form.type("Joints, line 1", "20")
    form.type("Date of the work", "2020-01-01")
    expect form.texts(css(".effect, .alert"))
      == ["Today's depth goes from 210 ft to 630 ft.", warning(250)]
    form.type("Date of the work", "2005-01-01")
    expect form.texts(css(".effect, .alert")) == [
      "Today's depth stays 210 ft, since there's a later full count.",
      "It puts a flag on 1 other note.",
    ]
  })
}

// These scenes read the figures at the top of a well's screen, and its drawing.
import calls { Seen }
import test_tabs { css }
import server/scenarios
import ../share/pipe { Pipe, pup, pvc, steel }
import ../share/places { RanchDetails, WellDetails }
import ../share/report { added, changed, counted, day, Depth, removed, Report }
import ./helpers { add_note, house_well, repairer }
import ./main { play }
import ./notes
import ./ranches
import ./wells

with scenarios, test_tabs

test "the figures and the drawing leave out a struck note, and each date is its own note's" {
  play(() => {
    (ray, ann, well) = house_well()
    add_note(ray, well, changed("2022-03-03", [added(1, pvc)]))
    add_note(ray, well, Report { date: day("2021-02-02"), work: :visit, water_level: 30.0 })
    add_note(ray, well, counted("2020-01-01", [(4, pvc)]))
    add_note(ray, well, Report { ..counted("2023-04-04", [(9, pvc)]), water_level: 50.0 })
    ray.send(Server.notes.strike_out(well, 4, Seen.of(1), "Wrong well"))
    tab = ann.open_tab("/wells/{well}")
    expect tab.texts(css(".stats dd, .pump-depth"))
      == ["100 ft", "on 5 joints", "Jan 1, 2020", "30 ft", "measured Feb 2, 2021", "Pump at 100 ft"]
  })
}

test "a well with no pipe on record isn't drawn as one that's known to be empty" {
  play(() => {
    (ray, ann, well) = house_well()
    tab = ann.open_tab("/wells/{well}")
    expect tab.is_visible("No pipe is on record")
    add_note(ray, well, Report { ..counted("2020-05-05", []), water_level: 20.0 })
    tab.reload()
    expect tab.is_visible("Nothing is in the well") and tab.texts(css(".depth, .alert")) == ["0 ft"]
  })
}

// The ground is at 44 and the foot of the hole at 474, so at 430 ft deep, a foot is one unit.
test "the drawing's scale fits the hole or the water, whichever is deepest" {
  (drilled, water): (Depth?, Depth?) = each((some(430.0), none), (none, some(430.0)))
  play(() => {
    ray = repairer("ray")
    ranch = ray.send(Server.ranches.add(RanchDetails { name: "Bar K", directions: "Route 9" }))
    well = ray.send(Server.wells.add(ranch, WellDetails { name: "House", drilled_depth: drilled }))
    count = counted("2020-05-05", [(1, pvc), (1, Pipe { ..pvc, length: 100.0, material: :poly })])
    add_note(ray, well, Report { ..count, water_level: water })

    tab = ray.open_tab("/wells/{well}")
    expect tab.is_visible("Bar K · Route 9")
    expect tab.texts(css(".actions > *")) == ["Edit well", "New note"]
    coil = css(".joint.poly")
    expect tab.attribute(coil, "y") == "64" and tab.attribute(coil, "height") == "100"
    expect tab.attribute(css(".pump"), "y") == "164"
    expect tab.texts(css(`.drawing > .faint[text-anchor="end"]`))
      == ["100 ft", "200 ft", "300 ft", "400 ft"]
    expect tab.is_visible("Drilled to 430 ft") == (drilled is not none)
  })
}

test "the drawing has each joint to scale, today or as any note left it" {
  play(() => {
    (ray, ann, well) = house_well()
    add_note(ray, well, changed("2022-07-04", [
      removed(2, pvc),
      added(2, pup),
      added(4, steel, :bottom),
    ]))
    add_note(ray, well, Report { ..counted("2020-05-05", [(7, pvc)]), water_level: 102.5 })

    tab = ann.open_tab("/wells/{well}")
    expect tab.texts(css(".run text, .pump-depth")) == [
      "2 × 10.5 ft", "1¼ in galvanized, to 21 ft",
      "5 × 20 ft", "1¼ in PVC, to 121 ft",
      "4 × 21 ft", "1¼ in galvanized, to 205 ft",
      "Pump at 205 ft",
    ]
    expect tab.count(css(".joint.galvanized")) == 6 and tab.count(css(".joint.pvc")) == 5

    // The ground is at 44, and the water is halfway from there to the pump.
    expect tab.attribute(css(".pump"), "y") == "474" and tab.attribute(css(".water"), "y") == "259"

    tab.click("Draw the 140 ft after note 2")
    expect tab.is_visible("As of May 5, 2020") and tab.count(css(".joint")) == 7
    expect tab.texts(css(".depth, .pump-depth")) == ["205 ft", "Pump at 140 ft"]
    tab.click("Show today")
    expect tab.count(css(".joint")) == 11
  })
}

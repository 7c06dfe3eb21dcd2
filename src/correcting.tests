// These scenes correct notes, strike them out and put them back.
import calls { Seen }
import test_tabs { css }
import server/scenarios
import ../share/pipe { pup, pvc, steel }
import ../share/report { added, changed, counted, removed, Report }
import ./helpers { add_note, house_well, repairer }
import ./main { play }
import ./notes

with scenarios, test_tabs

test "a correction changes just what was retyped, and the original stays" {
  play(() => {
    (ray, _, well) = house_well()
    swap = changed("2021-01-01", [removed(1, steel, :bottom), added(2, pup)])
    original = Report { ..swap, pump: "Goulds", water_level: 40.0, remarks: "Holed" }
    add_note(ray, well, original)
    add_note(ray, well, counted("2020-01-01", [(10, pvc)]))
    tab = repairer("sue").open_tab("/wells/{well}")
    tab.click("Correct note 1")
    tab.type("Date of the work", "2012-01-01")
    tab.type("Why is it being corrected?", "Wrong year")
    expect tab.is_visible("Today's depth goes from 221 ft to 200 ft.")
    tab.click("Save correction")

    expect tab.texts(css(".depth")) == ["200 ft"]
    entry = copy ray.send(Server.notes.list(well))[0]
    expect entry.earlier.map(version => version.report) == [original]
    expect entry.current.report == Report { ..original, date: report.day("2012-01-01") }
  })
}

test "a second correction starts from the first, and its preview leaves out struck notes" {
  play(() => {
    (ray, _, well) = house_well()
    add_note(ray, well, counted("2020-01-01", [(10, pvc)]))
    add_note(ray, well, counted("2021-01-01", [(3, pvc)]))
    ray.send(
      Server.notes.correct(
        well,
        1,
        Seen.of(1),
        counted("2020-01-01", [(1, pup), (12, pvc)]),
        "Invoice",
      )
    )
    ray.send(Server.notes.strike_out(well, 2, Seen.of(1), "Wrong well"))
    tab = ray.open_tab("/wells/{well}/notes/1")
    tab.type("Joints, line 1", "2")
    tab.type("Why is it being corrected?", "Two pups")
    expect tab.texts(css(".effect")) == ["Today's depth goes from 250.5 ft to 261 ft."]
    tab.click("Save correction")
    expect ray.send(Server.notes.list(well))[0].current.report
      == counted("2020-01-01", [(2, pup), (12, pvc)])
  })
}

test "a note is struck out and put back, but not by an owner" {
  play(() => {
    (ray, ann, well) = house_well()
    add_note(ray, well, counted("2020-01-01", [(10, pvc)]))
    add_note(ray, well, counted("2021-01-01", [(3, pvc)], :going_in))
    expect ann.open_tab("/wells/{well}").count(css(".note footer a, .note footer button")) == 0
    tab = ray.open_tab("/wells/{well}")
    tab.click("Strike out note 2")
    tab.type("Why?", "Wrong well")
    tab.click("Strike it out")
    expect tab.texts(css(".depth")) == ["200 ft"] and tab.is_visible("Struck out")
    tab.click("Put back note 2")
    tab.type("Why is it being corrected?", "It was this well")
    tab.click("Save correction")
    expect tab.texts(css(".depth, #note-2 .badge")) == ["60 ft", "Full count, as it went in"]
  })
}

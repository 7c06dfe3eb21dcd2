// These scenes correct notes, and explain their flags.
import calls { Seen }
import test_tabs { css }
import server/scenarios { wait }
import ../share/flags { Flag }
import ../share/pipe { pup, pvc, Run, steel }
import ../share/report { added, changed, counted, removed, Report }
import ./helpers { add_note, house_well, repairer }
import ./main { play }
import ./notes
import ./wells

with scenarios, test_tabs

test "a correction changes just what was retyped, and the original stays" {
  play(() => {
    (ray, _, well) = house_well()
    swap = changed("2021-01-01", [removed(1, steel, :bottom), added(2, pup)])
    original = Report { ..swap, pump: "Goulds", water_level: 40.0, remarks: "Holed" }
    add_note(ray, well, original)
    add_note(ray, well, counted("2020-01-01", [(10, pvc)]))
    tab = repairer("sue").open_tab("/wells/{well}")
    tab.click("Correct note 1")
    tab.type("Date of the work", "2012-01-01")
    tab.type("Why is it being corrected?", "Wrong year")
    expect tab.is_visible("Today's depth goes from 221 ft to 200 ft.")
    tab.click("Save correction")

    expect tab.texts(css(".depth")) == ["200 ft"]
    entry = copy ray.send(Server.notes.list(well))[0]
    expect entry.earlier.map(version => version.report) == [original]
    expect entry.current.report == Report { ..original, date: report.day("2012-01-01") }
  })
}

test "a second correction starts from the first, and its preview leaves out struck notes" {
  play(() => {
    (ray, _, well) = house_well()
    add_note(ray, well, counted("2020-01-01", [(10, pvc)]))
    add_note(ray, well, counted("2021-01-01", [(3, pvc)]))
    ray.send(
      Server.notes.correct(
        well,
        1,
        Seen.of(1),
        counted("2020-01-01", [(1, pup), (12, pvc)]),
        "Invoice",
      )
    )
    ray.send(Server.notes.strike_out(well, 2, Seen.of(1), "Wrong well"))
    tab = ray.open_tab("/wells/{well}/notes/1")
    tab.type("Joints, line 1", "2")
    tab.type("Why is it being corrected?", "Two pups")
    expect tab.texts(css(".effect")) == ["Today's depth goes from 250.5 ft to 261 ft."]
    tab.click("Save correction")
    expect ray.send(Server.notes.list(well))[0].current.report
      == counted("2020-01-01", [(2, pup), (12, pvc)])
  })
}

test "a repairer is shown another's correction before theirs can replace it" {
  play(() => {
    (ray, _, well) = house_well()
    add_note(ray, well, counted("2020-01-01", [(10, pvc)]))
    tab = repairer("sue").open_tab("/wells/{well}/notes/1")
    tab.type("Joints, line 1", "11")
    tab.type("Why is it being corrected?", "Miscounted")
    ray.send(
      Server.notes.correct(well, 1, Seen.of(1), counted("2020-01-01", [(12, pvc)]), "Invoice")
    )
    wait(each(0s, 15s))
    tab.click("Save correction")
    expect tab.has_text(css("body"), "changed since") and tab.value("Joints, line 1") == "11"
    expect tab.texts(css(".version li")) == ["12 × 20 ft of 1¼ in PVC"]
    tab.click("Save correction")
    expect tab.texts(css(".depth")) == ["220 ft"]
  })
}

test "a correction that adds a line outlasts a dead spot and a reload" {
  play(() => {
    (ray, _, well) = house_well()
    add_note(ray, well, counted("2020-01-01", [(10, pvc)]))
    tab = ray.open_tab("/wells/{well}/notes/1")
    tab.click("Add a line")
    tab.type("Joints, line 2", "7")
    tab.type("Why is it being corrected?", "Missed a page")
    tab.set_network(:offline)
    tab.click("Save correction")
    wait(2m)
    tab.set_network(:ok)
    tab.reload()
    tab.click("Save correction")
    saved = copy ray.send(Server.notes.list(well))[0].current
    expect saved.report == counted("2020-01-01", [(10, pvc), (7, pvc)])
      and saved.reason == "Missed a page"
  })
}

test "a note is struck out and put back, but not by an owner" {
  play(() => {
    (ray, ann, well) = house_well()
    add_note(ray, well, counted("2020-01-01", [(10, pvc)]))
    add_note(ray, well, counted("2021-01-01", [(3, pvc)], :going_in))
    expect ann.open_tab("/wells/{well}").count(css(".note footer a, .note footer button")) == 0
    tab = ray.open_tab("/wells/{well}")
    tab.click("Strike out note 2")
    tab.type("Why?", "Wrong well")
    tab.click("Strike it out")
    expect tab.texts(css(".depth")) == ["200 ft"] and tab.is_visible("Struck out")
    tab.click("Put back note 2")
    tab.type("Why is it being corrected?", "It was this well")
    tab.click("Save correction")
    expect tab.texts(css(".depth, #note-2 .badge")) == ["60 ft", "Full count, as it went in"]
  })
}

test "an explained flag needs no checking, until the history changes under it" {
  play(() => {
    (ray, ann, well) = house_well()
    add_note(ray, well, counted("2010-01-01", [(10, pvc)]))
    add_note(ray, well, counted("2020-01-01", [(12, pvc)]))
    expect ann.open_tab("/wells/{well}").count(css(".flag button")) == 0
    tab = ray.open_tab("/wells/{well}")
    tab.click("Explain the flag on note 2")
    tab.type("What did you find?", "Another crew lowered it")
    tab.click("Mark as explained")
    expect tab.is_visible("Explained by ray on Mar 1, 2027: Another crew lowered it")
    expect ray.send(Server.wells.list())[0].open_flags == 0

    add_note(ray, well, changed("2015-01-01", [added(1, pvc)]))
    tab.reload()
    expect tab.is_visible("Explain the flag on note 2")
    expect ray.send(Server.wells.list())[0].open_flags == 1
  })
}

test "a flag is explained only by the crew, only as it stands, and only once" {
  play(() => {
    (ray, ann, well) = house_well()
    add_note(ray, well, changed("2020-01-01", [removed(2, pvc)]))
    flag = Flag.not_found([Run { count: 2, pipe: pvc }])
    explaining = Server.notes.explain_flag(well, 1, Seen.of(flag), "No earlier papers")
    expect ann.send(explaining) fails e and e.kind is :forbidden
    ray.send(explaining)
    expect ray.send(explaining) fails e and e.message == "Someone has just explained that flag."
    add_note(ray, well, changed("2010-01-01", [added(1, pvc)]))
    expect ray.send(explaining) fails e and e.code == "changed_elsewhere"
    add_note(ray, well, changed("2011-01-01", [added(1, pvc)]))
    expect ray.send(explaining) fails e and e.message == "That note isn't flagged any more."
  })
}

test "an explanation doesn't cover the same flag on another note" {
  play(() => {
    (ray, _, well) = house_well()
    add_note(ray, well, changed("2020-01-01", [removed(2, pvc)]))
    add_note(ray, well, changed("2021-01-01", [removed(2, pvc)]))
    flag = Flag.not_found([Run { count: 2, pipe: pvc }])
    ray.send(Server.notes.explain_flag(well, 2, Seen.of(flag), "No earlier papers"))
    expect ray.send(Server.notes.list(well)).map(entry => entry.explanations.size) == [0, 1]
    expect ray.send(Server.wells.list())[0].open_flags == 1
  })
}

// These scenes interrupt a repairer who is partway through a note or a correction.
import calls { Seen }
import test_tabs { BrowserTab, css }
import server/scenarios { wait }
import ../share/pipe { pup, pvc, steel }
import ../share/report { added, changed, counted }
import ./helpers { add_note, house_well, repairer, type_line }
import ./main { play }
import ./notes

with scenarios, test_tabs

type Change = retype | add_line | remove_line | mistype | start_from_record
type Interruption = reload | close | stray_tap

// What's in each line's fields and in the remarks, and what the preview makes of it all.
fn filled_in(tab: BrowserTab) -> List<Text> {
  var values = [tab.value("Remarks")] + tab.texts(css(".effect"))
  for line in 1..=tab.count(css(".pipe-row")) {
    for field in ["Joints", "Feet each", "Material"] {
      values.push(tab.value("{field}, line {line}"))
    }
  }

  values
}

test "both forms keep what a repairer has filled in" {
  set_time_limit(3m)
  form = each("new-note", "notes/1")
  change = each(Change.retype, :add_line, :remove_line, :mistype, :start_from_record)
  interruption = each(Interruption.reload, :close, :stray_tap)
  play(() => {
    (ray, _, well) = house_well()
    add_note(ray, well, counted("2020-01-01", [(1, pup), (10, pvc)]))
    if change is :start_from_record {
      add_note(ray, well, counted("2010-01-01", [(9, pvc), (2, pup)]))
    }

    var tab = ray.open_tab("/wells/{well}/{form}")
    tab.click("Made a full count")
    tab.type("Remarks", "New wire")
    tab.type("Joints, line 1", "4")
    match change {
      :retype => tab.type("Material, line 1", "poly")
      :add_line => tab.click("Add a line")
      :remove_line => tab.click("Remove line 1")
      :mistype => tab.type("Feet each, line 1", "20'")
      :start_from_record => tab.click("Start from the record")
    }

    before = filled_in(tab)
    match interruption {
      :reload => tab.reload()
      :close => {
        tab.close()
        tab = ray.open_tab("/wells/{well}/{form}")
      }
      :stray_tap => {
        tab.click("Left the pipe alone")
        if each(false, true) { tab.reload() }
        tab.click("Made a full count")
      }
    }

    expect filled_in(tab) == before
  })
}

test "Cancel discards what was filled in" {
  form = each("new-note", "notes/1")
  play(() => {
    (ray, _, well) = house_well()
    add_note(ray, well, counted("2020-01-01", [(10, pvc)]))
    tab = ray.open_tab("/wells/{well}/{form}")
    at_first = filled_in(tab)
    tab.type("Remarks", "New wire")
    tab.click("Add a line")
    tab.click("Cancel")
    tab.visit("/wells/{well}/{form}")
    expect filled_in(tab) == at_first and not tab.screen().contains("New wire")
  })
}

test "a kept correction is only quoted if someone else has amended the note since" {
  play(() => {
    (ray, _, well) = house_well()
    add_note(ray, well, counted("2020-01-01", [(10, pvc)]))
    tab = repairer("sue").open_tab("/wells/{well}/notes/1")
    tab.type("Joints, line 1", "11")
    tab.type("Why is it being corrected?", "Miscounted")
    if each(true, false) {
      ray.send(Server.notes.strike_out(well, 1, Seen.of(1), "Wrong well"))
    } else {
      ray.send(
        Server.notes.correct(well, 1, Seen.of(1), counted("2012-01-01", [(10, pvc)]), "Year")
      )
    }

    tab.reload()
    expect tab.value("Joints, line 1") == "10" and tab.value("Why is it being corrected?") == ""
    expect tab.screen().contains("Miscounted")
  })
}

test "a half-filled line outlasts a stray tap on another kind of note, and doesn't stop a visit" {
  play(() => {
    (ray, _, well) = house_well()
    tab = ray.open_tab("/wells/{well}/new-note")
    type_line(tab, 1, "", "18.5", "PVC")
    tab.click("Left the pipe alone")
    tab.click("Added or removed pipe")
    expect tab.count(css(".pipe-row")) == 1 and tab.value("Feet each, line 1") == "18.5"

    tab.click("Left the pipe alone")
    tab.reload()
    tab.click("Save note")
    expect tab.texts(css(".note .badge")) == ["Visit"]
  })
}

test "a note outlasts a dead spot and a reload" {
  play(() => {
    (ray, _, well) = house_well()
    tab = ray.open_tab("/wells/{well}/new-note")
    tab.type("Joints, line 1", "2")
    tab.click("Add a line")
    type_line(tab, 2, "3", "20", "PVC")
    tab.set_network(each(:offline, :lost_reply(100)))
    tab.click("Save note")
    wait(2m)
    tab.set_network(:ok)
    tab.reload()
    tab.click("Save note")
    saved = ray.send(Server.notes.list(well)).map(entry => entry.current.report)
    expect saved == [changed("2027-03-01", [added(2, steel), added(3, pvc)])]
  })
}

test "a correction that adds a line outlasts a dead spot and a reload" {
  play(() => {
    (ray, _, well) = house_well()
    add_note(ray, well, counted("2020-01-01", [(10, pvc)]))
    tab = ray.open_tab("/wells/{well}/notes/1")
    tab.click("Add a line")
    tab.type("Joints, line 2", "7")
    tab.type("Why is it being corrected?", "Missed a page")
    tab.set_network(:offline)
    tab.click("Save correction")
    wait(2m)
    tab.set_network(:ok)
    tab.reload()
    tab.click("Save correction")
    saved = copy ray.send(Server.notes.list(well))[0].current
    expect saved.report == counted("2020-01-01", [(10, pvc), (7, pvc)])
      and saved.reason == "Missed a page"
  })
}

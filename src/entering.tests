// These scenes fill in the form for a note.
import calls { Seen }
import test_tabs { BrowserTab, css, open_blank_tab }
import server/scenarios { wait }
import ../share/pipe { Pipe, pup, pvc, steel }
import ../share/report { added, changed, counted, removed, Report }
import ./account { sign_in_by_form }
import ./helpers { add_note, house_well }
import ./main { play }
import ./notes

with scenarios, test_tabs

fn type_line(tab: BrowserTab, line: Int, joints: Str, feet: Str, material: Str) {
  tab.type("Joints, line {line}", joints)
  tab.type("Feet each, line {line}", feet)
  tab.type("Material, line {line}", material)
}

test "a repairer enters a full count, and puts its lines in order" {
  play(() => {
    (ray, _, well) = house_well()
    tab = ray.open_tab("/wells/{well}")
    tab.click("New note")
    expect tab.value("Date of the work") == "2027-03-01"
    tab.click("Made a full count")
    tab.click("As it went in")
    type_line(tab, 1, "12", "20", "PVC")
    tab.click("Add a line")
    type_line(tab, 2, "1", "10.5", "galvanized")
    tab.click("Move line 2")
    tab.press("arrowup")
    tab.press("enter")
    tab.type("Pump, if you saw it", "Goulds 10GS")
    tab.type("Feet down to water, if measured", "88")
    tab.type("Remarks", "New wire")
    expect tab.is_visible("Today's depth will be 250.5 ft.")
    tab.click("Save note")

    expect tab.texts(css(".depth")) == ["250.5 ft"]
      and tab.is_visible("Last pump noted: Goulds 10GS")
    count = counted("2027-03-01", [(1, pup), (12, pvc)], :going_in)
    expect ray.send(Server.notes.list(well))[0].current.report
      == Report { ..count, pump: "Goulds 10GS", water_level: 88.0, remarks: "New wire" }
  })
}

test "the form says what a note will do, by its date" {
  play(() => {
    (ray, _, well) = house_well()
    add_note(ray, well, counted("2010-01-01", [(10, steel)]))
    add_note(ray, well, counted("2020-01-01", [(8, steel)]))
    tab = ray.open_tab("/wells/{well}/new-note")
    tab.type("Action, line 1", "removed")
    tab.type("Joints, line 1", "2")
    tab.type("End, line 1", "bottom")
    expect tab.texts(css(".effect")) == ["Today's depth goes from 168 ft to 126 ft."]

    stays = "Today's depth stays 168 ft, since there's a later full count."
    tab.type("Date of the work", "2005-01-01")
    expect tab.texts(css(".effect")) == [stays, "It puts a flag on 1 other note."]
    expect tab.is_visible("This removes pipe that the earlier notes don't have.")
    tab.type("Date of the work", "2015-01-01")
    expect tab.texts(css(".effect")) == [stays, "It clears the flag on 1 other note."]
    tab.click("Save note")
    expect tab.texts(css(".depth")) == ["168 ft"] and tab.count(css(".flag")) == 0
    expect ray.send(Server.notes.list(well))[2].current.report
      == changed("2015-01-01", [removed(2, steel, :bottom)])
  })
}

test "each mistake is explained, and a visit needs no lines" {
  play(() => {
    (ray, _, well) = house_well()
    tab = ray.open_tab("/wells/{well}/new-note")
    tab.type("Joints, line 1", "0")
    tab.click("Save note")
    expect tab.is_visible("Enter from 1 to 200 joints.")
    tab.click("Remove line 1")
    tab.click("Save note")
    expect tab.is_visible("Add a line for the pipe that was added or removed.")
    tab.click("Add a line")
    tab.click("Left the pipe alone")
    tab.type("Date of the work", "2027-03-02")
    tab.click("Save note")
    expect tab.is_visible("The date of the work can't be in the future.")
    tab.type("Date of the work", "2027-02-02")
    tab.click("Save note")
    expect tab.texts(css(".depth, .note .badge")) == ["Not known", "Visit"]
  })
}

test "a half-filled line outlasts a stray tap on another kind of note, and doesn't stop a visit" {
  play(() => {
    (ray, _, well) = house_well()
    tab = ray.open_tab("/wells/{well}/new-note")
    type_line(tab, 1, "", "18.5", "PVC")
    tab.click("Left the pipe alone")
    tab.click("Added or removed pipe")
    expect tab.count(css(".pipe-row")) == 1 and tab.value("Feet each, line 1") == "18.5"

    tab.click("Left the pipe alone")
    tab.reload()
    tab.click("Save note")
    expect tab.texts(css(".note .badge")) == ["Visit"]
  })
}

test "pipe is added once, whatever the network does" {
  play(() => {
    (ray, _, well) = house_well()
    tab = ray.open_tab("/wells/{well}/new-note")
    tab.type("Joints, line 1", "2")
    tab.set_network(each(:lost_request(1), :lost_reply(1), :repeat(5s)))
    tab.click("Save note")
    wait(45s)
    expect tab.texts(css(".depth")) == ["at least 42 ft"]
      and ray.send(Server.notes.list(well)).size == 1
  })
}

test "a note outlasts a dead spot and a reload" {
  play(() => {
    (ray, _, well) = house_well()
    tab = ray.open_tab("/wells/{well}/new-note")
    tab.type("Joints, line 1", "2")
    tab.click("Add a line")
    type_line(tab, 2, "3", "20", "PVC")
    tab.set_network(each(:offline, :lost_reply(100)))
    tab.click("Save note")
    wait(2m)
    tab.set_network(:ok)
    tab.reload()
    tab.click("Save note")
    saved = ray.send(Server.notes.list(well)).map(entry => entry.current.report)
    expect saved == [changed("2027-03-01", [added(2, steel), added(3, pvc)])]
  })
}

test "an owner is offered no form" {
  play(() => {
    (_, ann, well) = house_well()
    tab = ann.open_tab("/wells/{well}")
    expect not tab.is_visible("New note") and not tab.is_visible("Edit well")
    tab.visit("/wells/{well}/new-note")
    expect tab.is_visible("Only the repair crew can enter notes.")
    tab.visit("/wells/{well}/notes/1")
    expect tab.is_visible("Only the repair crew can correct notes.")
  })
}

// It's 09:00 on March 1 in UTC, so the server would take either date.
test "today is the repairer's today, and not the server's" {
  play(() => {
    (ray, _, well) = house_well()
    tab = open_blank_tab()
    tab.set_time_zone("Pacific/Honolulu")
    tab.visit("/wells/{well}/new-note")
    sign_in_by_form(tab, "ray", "a-password")
    expect tab.value("Date of the work") == "2027-02-28"
    tab.type("Joints, line 1", "2")
    tab.type("Date of the work", "2027-03-01")
    tab.click("Save note")
    expect tab.is_visible("The date of the work can't be in the future.")
    expect ray.send(Server.notes.list(well)).is_empty()
  })
}

test "a count can have 20 lines, and the line that's removed is the one that was chosen" {
  play(() => {
    (ray, _, well) = house_well()
    tab = ray.open_tab("/wells/{well}/new-note")
    tab.click("Made a full count")
    for line in 1..=20 {
      if line > 1 { tab.click("Add a line") }
      tab.type("Joints, line {line}", "{line}")
    }

    expect tab.is_disabled("Add a line")
    tab.click("Remove line 19")
    tab.click("Add a line")
    tab.type("Joints, line 20", "200")
    tab.type("Size, line 20", "2 in")
    tab.click("Save note")
    runs = List.filled_by(18, i => (i + 1, steel))
      + [(20, steel), (200, Pipe { ..steel, diameter: :two })]
    expect ray.send(Server.notes.list(well))[0].current.report == counted("2027-03-01", runs)
  })
}

test "the form goes by the notes that stand, and draws the string with the new one" {
  play(() => {
    (ray, _, well) = house_well()
    add_note(ray, well, counted("2021-01-01", [(9, steel)]))
    add_note(ray, well, counted("2020-01-01", [(1, pup), (3, pvc)]))
    ray.send(Server.notes.strike_out(well, 1, Seen.of(1), "Wrong well"))
    tab = ray.open_tab("/wells/{well}/new-note")
    expect tab.value("Feet each, line 1") == "20.00" and tab.value("Material, line 1") == "pvc"
    tab.type("Joints, line 1", "2")
    expect tab.texts(css(".effect, .pump-depth"))
      == ["Today's depth goes from 70.5 ft to 110.5 ft.", "Pump at 110.5 ft"]
    tab.click("Left the pipe alone")
    expect tab.texts(css(".effect")) == ["Today's depth stays 70.5 ft."]
  })
}

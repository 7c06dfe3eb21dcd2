// These scenes fill in the form for a note.
import test_tabs { css, open_blank_tab }
import server/scenarios { wait }
import ../share/pipe { Pipe, pup, pvc, steel }
import ../share/report { counted, Report }
import ./account { sign_in_by_form }
import ./helpers { ages, depth_and_verdict, house_well, list_row, type_line, type_pull }
import ./main { play }
import ./notes

with scenarios, test_tabs

test "a repairer enters a full count, and puts its lines in order" {
  play(() => {
    (ray, _, well) = house_well()
    tab = ray.open_tab("/wells/{well}")
    tab.click("New note")
    expect tab.value("Date of the work") == "2027-03-01"
    tab.click("Made a full count")
    tab.click("As it went in")
    type_line(tab, 1, "12", "20", "PVC")
    tab.click("Add a line")
    type_line(tab, 2, "1", "10.5", "galvanized")
    tab.click("Move line 2")
    tab.press("arrowup")
    tab.press("enter")
    tab.type("Pump, if you saw it", "Goulds 10GS")
    tab.type("Feet down to water, if measured", "88")
    tab.type("Remarks", "New wire")
    expect tab.is_visible("Today's depth will be 250.5 ft.")
    tab.click("Save note")

    expect tab.texts(css(".depth")) == ["250.5 ft"]
      and tab.is_visible("Last pump noted: Goulds 10GS")
    count = counted("2027-03-01", [(1, pup), (12, pvc)], :going_in)
    expect ray.send(Server.notes.list(well))[0].current.report
      == Report { ..count, pump: "Goulds 10GS", water_level: 88.0, remarks: "New wire" }
  })
}

// This is the example in README.md.
test "three notes that are entered out of order come to add up" {
  play(() => {
    (ray, _, well) = house_well()
    tab = ray.open_tab("/wells/{well}/new-note")
    tab.type("Date of the work", "2022-01-01")
    tab.click("Made a full count")
    tab.type("Joints, line 1", "17")
    tab.click("Save note")
    expect list_row(ray, "House", ["Pump depth", "Oldest pipe", "Record"])
      == ["357 ft", "Jan 1, 2022 or earlier", "In order"]

    tab.click("New note")
    type_pull(tab, "2010-01-01", [(15, "new")])
    tab.click("Save note")
    expect depth_and_verdict(ray) == ["357 ft", "Needs checking"]
    expect tab.has_text(css("#note-1 .flag"), "They add up to 315 ft, and it comes to 357 ft.")

    tab.click("New note")
    tab.type("Date of the work", "2020-01-01")
    tab.type("Joints, line 1", "2")
    expect tab.texts(css(".effect")) == [
      "Today's depth stays 357 ft, since there's a later full count.",
      "It clears the flag on 1 other note.",
    ]
    tab.click("Save note")
    expect depth_and_verdict(ray) == ["357 ft", "In order"]
    expect ages(tab) == ["2 since 2020", "15 since 2010"]
  })
}

test "each mistake is explained, and a visit needs no lines" {
  play(() => {
    (ray, _, well) = house_well()
    tab = ray.open_tab("/wells/{well}/new-note")
    tab.type("Joints, line 1", "0")
    tab.click("Save note")
    expect tab.is_visible("Enter from 1 to 200 joints.")
    tab.click("Remove line 1")
    tab.click("Save note")
    expect tab.is_visible("Add a line for the pipe that was added or removed.")
    tab.click("Add a line")
    tab.click("Left the pipe alone")
    tab.type("Date of the work", "2027-03-02")
    tab.click("Save note")
    expect tab.is_visible("The date of the work can't be in the future.")
    tab.type("Date of the work", "2027-02-02")
    tab.click("Save note")
    expect tab.texts(css(".depth, .note .badge")) == ["Not known", "Visit"]
  })
}

test "pipe is added once, whatever the network does" {
  play(() => {
    (ray, _, well) = house_well()
    tab = ray.open_tab("/wells/{well}/new-note")
    tab.type("Joints, line 1", "2")
    tab.set_network(each(:lost_request(1), :lost_reply(1), :repeat(5s)))
    tab.click("Save note")
    wait(45s)
    expect tab.texts(css(".depth")) == ["at least 42 ft"]
      and ray.send(Server.notes.list(well)).size == 1
  })
}

test "an owner is offered no form" {
  play(() => {
    (_, ann, well) = house_well()
    tab = ann.open_tab("/wells/{well}")
    expect not tab.is_visible("New note") and not tab.is_visible("Edit well")
    tab.visit("/wells/{well}/new-note")
    expect tab.is_visible("Only the repair crew can enter notes.")
    tab.visit("/wells/{well}/notes/1")
    expect tab.is_visible("Only the repair crew can correct notes.")
  })
}

// It's 09:00 on March 1 in UTC, so the server would take either date.
test "today is the repairer's today, and not the server's" {
  play(() => {
    (ray, _, well) = house_well()
    tab = open_blank_tab()
    tab.set_time_zone("Pacific/Honolulu")
    tab.visit("/wells/{well}/new-note")
    sign_in_by_form(tab, "ray", "a-password")
    expect tab.value("Date of the work") == "2027-02-28"
    tab.type("Joints, line 1", "2")
    tab.type("Date of the work", "2027-03-01")
    tab.click("Save note")
    expect tab.is_visible("The date of the work can't be in the future.")
    expect ray.send(Server.notes.list(well)).is_empty()
  })
}

test "a count can have 20 lines, and the line that's removed is the one that was chosen" {
  play(() => {
    (ray, _, well) = house_well()
    tab = ray.open_tab("/wells/{well}/new-note")
    tab.click("Made a full count")
    for line in 1..=20 {
      if line > 1 { tab.click("Add a line") }
      tab.type("Joints, line {line}", "{line}")
    }

    expect tab.is_disabled("Add a line")
    tab.click("Remove line 19")
    tab.click("Add a line")
    tab.type("Joints, line 20", "200")
    tab.type("Size, line 20", "2 in")
    tab.click("Save note")
    runs = List.filled_by(18, i => (i + 1, steel))
      + [(20, steel), (200, Pipe { ..steel, diameter: :two })]
    expect ray.send(Server.notes.list(well))[0].current.report == counted("2027-03-01", runs)
  })
}

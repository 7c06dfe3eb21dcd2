// These scenes record a whole pull in one note.
import calls
import test_tabs { css }
import server/scenarios
import ../share/pipe { steel }
import ../share/report { added, changed, pulled }
import ./helpers { add_note, house_well, second_pull, twice_pulled_well, type_pull }
import ./main { play }
import ./notes

with scenarios, test_tabs

test "a repairer swaps a joint in the middle with one note, which is a full count" {
  play(() => {
    (ray, ann, well) = house_well()
    add_note(ray, well, pulled("2010-01-01", [(15, steel, :new)]))
    form = ray.open_tab("/wells/{well}/new-note")
    type_pull(form, "2020-01-01", [(8, "put back"), (1, "left out"), (2, "new"), (6, "put back")])
    totals =
      "15 joints (315 ft) came out and 16 (336 ft) went in, with 14 put back, 1 left out and 2 new."
    expect form.texts(css(".effect")) == [totals, "Today's depth goes from 315 ft to 336 ft."]
    form.click("Save note")
    expect ray.send(Server.notes.list(well))[1].current.report == second_pull()

    tab = ann.open_tab("/wells/{well}")
    expect tab.texts(css("#note-2 :is(.badge, li, .totals)")) == [
      "Pulled the whole string",
      "8 × 21 ft of 1¼ in galvanized, put back",
      "1 × 21 ft of 1¼ in galvanized, left out",
      "2 × 21 ft of 1¼ in galvanized, new",
      "6 × 21 ft of 1¼ in galvanized, put back",
      totals,
    ]
    expect tab.texts(css(".stats dd"))[..3] == ["336 ft", "on 16 joints", "Jan 1, 2020"]
    expect tab.count(css(".flag")) == 0 and tab.texts(css(".cutoff + .note h3")) == ["Jan 1, 2010"]
  })
}

test "a pull needs from 1 to 20 lines, and has to come from the crew" {
  play(() => {
    (ray, ann, well) = house_well()
    expect ann.send(Server.notes.add(well, second_pull())) fails e and e.kind is :forbidden

    tab = ray.open_tab("/wells/{well}/new-note")
    tab.click("Pulled the whole string")
    tab.click("Remove line 1")
    tab.click("Save note")
    expect tab.is_visible("Add a line for the pipe that came out or went in.")

    // No such pull can be built, so these are written into a good one's request.
    one_line = pulled("2020-01-01", [(1, steel, :new)])
    call = Server.notes.add(well, one_line)
    (head, rest) = call.body.cut('[')
    (line, tail) = (rest else "").cut(']')
    statuses = [0, 21, 20].map(size => {
      lines = List.filled(size, Text(line)).join(",")
      _ = ray.send(calls.ExportCall { ..call, body: "{head}[{lines}]{tail else ""}" }) catch e {
        return e.kind.name
      }

      "saved"
    })

    expect statuses == ["invalid", "invalid", "saved"]
    expect ray.send(Server.notes.list(well)).size == 1
  })
}

test "a pull's flag gives the total that came out, on the note and in the preview" {
  play(() => {
    (ray, ann, well) = twice_pulled_well()
    add_note(ray, well, changed("2015-01-01", [added(3, steel)]))
    flag: List<Text> = [
      "What came out disagrees with the earlier notes.",
      "They add up to 378 ft, and 315 ft came out.",
      "Missing: 3 × 21 ft of 1¼ in galvanized",
    ]

    tab = ann.open_tab("/wells/{well}")
    expect tab.texts(css(".depth")) == ["336 ft"] and tab.texts(css("#note-2 .flag p")) == flag
    form = ray.open_tab("/wells/{well}/notes/2")
    form.type("Why is it being corrected?", "Just looking")
    expect form.texts(css(".flag p")) == flag
  })
}

test "a pull's flag stays explained when only what went in is corrected" {
  play(() => {
    (ray, _, well) = house_well()
    add_note(ray, well, changed("2020-01-01", [added(2, steel)]))
    tab = ray.open_tab("/wells/{well}/new-note")
    type_pull(tab, "2021-01-01", [(16, "put back")])
    tab.click("Save note")
    expect tab.texts(css(".depth")) == ["336 ft"]
    expect tab.is_visible("Extra: 14 × 21 ft of 1¼ in galvanized")

    tab.click("Explain the flag on note 2")
    tab.type("What did you find?", "Another crew set it")
    tab.click("Mark as explained")
    tab.click("Correct note 2")
    tab.click("Add a line")
    tab.type("It was, line 2", "new")
    tab.type("Joints, line 2", "1")
    tab.type("Why is it being corrected?", "Missed a joint")
    tab.click("Save correction")
    expect tab.texts(css(".depth")) == ["357 ft"]
    expect tab.count(css(".flag")) == 1 and tab.count(css(".flag.explained")) == 1
  })
}

test "a pull's totals are worded for one joint, and for a thousand" {
  play(() => {
    (ray, ann, well) = house_well()
    add_note(ray, well, pulled("2010-01-01", List.filled(5, (200, steel, :new))))
    add_note(ray, well, pulled("2020-01-01", [(1, steel, :left_out)]))
    expect ann.open_tab("/wells/{well}").texts(css(".totals")) == [
      "1 joint (21 ft) came out and 0 (0 ft) went in, with 0 put back, 1 left out and 0 new.",
      "0 joints (0 ft) came out and 1,000 (21,000 ft) went in, with 0 put back, 0 left out and 1,000 new.",
    ]
  })
}

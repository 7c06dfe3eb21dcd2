// These scenes record a whole pull in one note.
import calls { Seen }
import test_tabs { BrowserTab, css }
import server/scenarios { TestClient }
import ../share/pipe { steel }
import ../share/report { added, changed, counted, pulled }
import ./helpers { add_note, house_well }
import ./main { play }
import ./notes

with scenarios, test_tabs

// Types lines of the usual pipe over a new form's one blank line.
pub fn type_pull(tab: BrowserTab, date: Str, lines: [(Int, Str)]) {
  tab.type("Date of the work", date)
  tab.click("Pulled the whole string")
  for at, (joints, fate) in lines {
    if at > 0 { tab.click("Add a line") }
    tab.type("It was, line {at + 1}", fate)
    tab.type("Joints, line {at + 1}", "{joints}")
  }
}

pub fn second_pull() -> report.Report {
  pulled("2020-01-01", [
    (8, steel, :put_back),
    (1, steel, :left_out),
    (2, steel, :new),
    (6, steel, :put_back),
  ])
}

// As `house_well`, with a string that was set in 2010 and mended in 2020.
pub fn twice_pulled_well() -> (TestClient, TestClient, Text) {
  (ray, ann, well) = house_well()
  add_note(ray, well, pulled("2010-01-01", [(15, steel, :new)]))
  add_note(ray, well, second_pull())
  (ray, ann, well)
}

test "a repairer swaps a joint in the middle with one note, which is a full count" {
  play(() => {
    (ray, ann, well) = house_well()
    add_note(ray, well, pulled("2010-01-01", [(15, steel, :new)]))
    form = ray.open_tab("/wells/{well}/new-note")
    type_pull(form, "2020-01-01", [(8, "put back"), (1, "left out"), (2, "new"), (6, "put back")])
    expect form.is_visible("Today's depth goes from 315 ft to 336 ft.")
    form.click("Save note")
    expect ray.send(Server.notes.list(well))[1].current.report == second_pull()

    tab = ann.open_tab("/wells/{well}")
    expect tab.texts(css("#note-2 .badge, #note-2 li")) == [
      "Pulled the whole string",
      "8 × 21 ft of 1¼ in galvanized, put back",
      "1 × 21 ft of 1¼ in galvanized, left out",
      "2 × 21 ft of 1¼ in galvanized, new",
      "6 × 21 ft of 1¼ in galvanized, put back",
    ]
    expect tab.texts(css(".stats dd"))[..3] == ["336 ft", "on 16 joints", "Jan 1, 2020"]
    expect tab.count(css(".flag")) == 0 and tab.texts(css(".cutoff + .note h3")) == ["Jan 1, 2010"]
  })
}

test "a pull needs from 1 to 20 lines, and has to come from the crew" {
  play(() => {
    (ray, ann, well) = house_well()
    expect ann.send(Server.notes.add(well, second_pull())) fails e and e.kind is :forbidden

    tab = ray.open_tab("/wells/{well}/new-note")
    tab.click("Pulled the whole string")
    tab.click("Remove line 1")
    tab.click("Save note")
    expect tab.is_visible("Add a line for the pipe that came out or went in.")

    // No such pull can be built, so these are written into a good one's request.
    one_line = pulled("2020-01-01", [(1, steel, :new)])
    call = Server.notes.add(well, one_line)
    (head, rest) = call.body.cut('[')
    (line, tail) = (rest else "").cut(']')
    statuses = [0, 21, 20].map(size => {
      lines = List.filled(size, Text(line)).join(",")
      _ = ray.send(calls.ExportCall { ..call, body: "{head}[{lines}]{tail else ""}" }) catch e {
        return e.kind.name
      }

      "saved"
    })

    expect statuses == ["invalid", "invalid", "saved"]
    expect ray.send(Server.notes.list(well)).size == 1
  })
}

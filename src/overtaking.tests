// In these scenes Tom changes something while Ray has a form open on it.
import calls { Seen }
import test_tabs { BrowserTab, css }
import server/scenarios { becomes_true, TestClient }
import ../share/pipe { steel }
import ../share/report { added, changed, counted, pulled }
import ./account { sign_in_by_form, signed_in }
import ./helpers { add_note, house_well, repairer }
import ./main { play }
import ./notes
import ./wells

with scenarios, test_tabs

// Returns Ray, Tom, and the id of a well of 357 ft.
fn house() -> (TestClient, TestClient, Text) {
  (ray, _, well) = house_well()
  add_note(ray, well, pulled("2010-01-01", [(15, steel, :new)]))
  add_note(ray, well, changed("2020-01-01", [added(2, steel)]))
  (ray, repairer("tom"), well)
}

fn correct_note_2(tom: TestClient, well: Str, joints: Int, revision: Int = 1) {
  corrected = changed("2020-01-01", [added(joints, steel)])
  tom.send(Server.notes.correct(well, 2, Seen.of(revision), corrected, "Invoice"))
}

// A new password ends his other sessions.
fn end_rays_session(tab: BrowserTab) {
  signed_in("ray").send(Server.account.change_password("a-password", "another-password"))
  expect becomes_true(15s, () => tab.is_visible("Your session has ended."))
}

fn sign_ray_in(tab: BrowserTab) { sign_in_by_form(tab, "ray", "another-password") }

fn says_it_changed(tab: BrowserTab) -> Bool {
  tab.has_text(css("form"), "this has changed since you opened it")
}

fn feet_deep(reader: TestClient) -> Text {
  "{reader.send(Server.wells.list())[0].depth?.sum else 0.0}"
}

type Meanwhile = corrected | struck_out | nothing

test "after signing in again, a correction is stopped once if the note was amended meanwhile" {
  (meanwhile, depth) =
    each((Meanwhile.corrected, "420.00"), (:struck_out, "315.00"), (:nothing, "357.00"))
  play(() => {
    (ray, tom, well) = house()
    tab = ray.open_tab("/wells/{well}/notes/2")
    tab.type("Remarks", "New wire")
    tab.type("Why is it being corrected?", "Left out the wire")
    end_rays_session(tab)
    match meanwhile {
      :corrected => correct_note_2(tom, well, 5)
      :struck_out => tom.send(Server.notes.strike_out(well, 2, Seen.of(1), "Entered twice"))
      :nothing => {}
    }

    sign_ray_in(tab)
    tab.click("Save correction")
    expect feet_deep(tom) == depth
    if meanwhile is not :nothing {
      expect says_it_changed(tab) and tab.value("Why is it being corrected?") == "Left out the wire"
      tab.click("Save correction")
    }

    expect tab.texts(css(".depth")) == ["357 ft"]
    expect tom.send(Server.notes.list(well))[1].current.report.remarks == "New wire"
  })
}

test "after signing in again, a strike-out is stopped if the note was corrected meanwhile" {
  play(() => {
    (ray, tom, well) = house()
    tab = ray.open_tab("/wells/{well}")
    tab.click("Strike out note 2")
    tab.type("Why?", "Entered twice")
    end_rays_session(tab)
    correct_note_2(tom, well, 5)
    sign_ray_in(tab)
    tab.click("Strike it out")
    expect feet_deep(tom) == "420.00"
    expect says_it_changed(tab) and tab.value("Why?") == "Entered twice"
  })
}

test "after signing in again, words about 1 missing joint don't explain 8" {
  play(() => {
    (ray, tom, well) = house()
    add_note(ray, well, counted("2022-01-01", [(16, steel)]))
    tab = ray.open_tab("/wells/{well}")
    tab.click("Explain the flag on note 3")
    tab.type("What did you find?", "One joint was scrapped")
    end_rays_session(tab)
    correct_note_2(tom, well, 9)
    sign_ray_in(tab)
    tab.click("Mark as explained")
    expect tom.send(Server.wells.list())[0].open_flags == 1
    expect says_it_changed(tab) and tab.value("What did you find?") == "One joint was scrapped"
    expect tab.has_text(css(".flag"), "8 × 21 ft")
  })
}

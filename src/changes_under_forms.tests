// In these scenes Tom changes something while Ray has a form open on it.
import calls { Edit, Seen }
import test_tabs { BrowserTab, css }
import server/scenarios { becomes_true, TestClient, wait }
import ../share/logbook { Entry }
import ../share/pipe { pvc, steel }
import ../share/places { RanchDetails, WellDetails }
import ../share/report { counted }
import ./account { signed_in, sign_in_by_form }
import ./helpers {
  add_note, add_ranch, add_well, House, house_of_357_ft, house_well, lowering, manager, repairer,
}
import ./main { play }
import ./notes
import ./people
import ./ranches
import ./wells { Well }

with scenarios, test_tabs

fn correct_note_2(tom: TestClient, well: Str, joints: Int, revision: Int = 1) {
  tom.send(Server.notes.correct(well, 2, Seen.of(revision), lowering(joints), "Invoice"))
}

// Setting his password ends his other sessions.
fn end_rays_session(tab: BrowserTab) {
  signed_in("ray").send(Server.account.change_password("a-password", "a-password"))
  expect becomes_true(15s, () => tab.is_visible("Your session has ended."))
}

fn sign_ray_in(tab: BrowserTab) { sign_in_by_form(tab, "ray", "a-password") }

fn says_it_changed(tab: BrowserTab) -> Bool {
  tab.has_text(css("form"), "this has changed since you opened it")
}

fn feet_deep(reader: TestClient) -> Text {
  "{reader.send(Server.wells.list())[0].depth?.sum else 0.0}"
}

test "a repairer is shown another's correction before theirs can replace it" {
  play(() => {
    (ray, _, well) = house_well()
    add_note(ray, well, counted("2020-01-01", [(10, pvc)]))
    tab = repairer("sue").open_tab("/wells/{well}/notes/1")
    tab.type("Joints, line 1", "11")
    tab.type("Why is it being corrected?", "Miscounted")
    ray.send(
      Server.notes.correct(well, 1, Seen.of(1), counted("2020-01-01", [(12, pvc)]), "Invoice")
    )
    wait(each(0s, 15s))
    tab.click("Save correction")
    expect tab.has_text(css("body"), "changed since") and tab.value("Joints, line 1") == "11"
    expect tab.texts(css(".version li")) == ["12 × 20 ft of 1¼ in PVC"]
    tab.click("Save correction")
    expect tab.texts(css(".depth")) == ["220 ft"]
  })
}

type Meanwhile = corrected | struck_out | nothing

test "after signing in again, a correction is stopped once if the note was amended meanwhile" {
  (meanwhile, depth) =
    each((Meanwhile.corrected, "420.00"), (:struck_out, "315.00"), (:nothing, "357.00"))
  play(() => {
    House { ray, tom, house: well, .. } = house_of_357_ft()
    tab = ray.open_tab("/wells/{well}/notes/2")
    tab.type("Remarks", "New wire")
    tab.type("Why is it being corrected?", "Left out the wire")
    end_rays_session(tab)
    match meanwhile {
      :corrected => correct_note_2(tom, well, 5)
      :struck_out => tom.send(Server.notes.strike_out(well, 2, Seen.of(1), "Entered twice"))
      :nothing => {}
    }

    sign_ray_in(tab)
    tab.click("Save correction")
    expect feet_deep(tom) == depth
    if meanwhile is not :nothing {
      expect says_it_changed(tab) and tab.value("Why is it being corrected?") == "Left out the wire"
      tab.click("Save correction")
    }

    expect tab.texts(css(".depth")) == ["357 ft"]
    expect tom.send(Server.notes.list(well))[1].current.report.remarks == "New wire"
  })
}

test "after signing in again, a strike-out is stopped if the note was corrected meanwhile" {
  play(() => {
    House { ray, tom, house: well, .. } = house_of_357_ft()
    tab = ray.open_tab("/wells/{well}")
    tab.click("Strike out note 2")
    tab.type("Why?", "Entered twice")
    end_rays_session(tab)
    correct_note_2(tom, well, 5)
    sign_ray_in(tab)
    tab.click("Strike it out")
    expect feet_deep(tom) == "420.00"
    expect says_it_changed(tab) and tab.value("Why?") == "Entered twice"
  })
}

test "after signing in again, words about 1 missing joint don't explain 8" {
  play(() => {
    House { ray, tom, house: well, .. } = house_of_357_ft()
    add_note(ray, well, counted("2022-01-01", [(16, steel)]))
    tab = ray.open_tab("/wells/{well}")
    tab.click("Explain the flag on note 3")
    tab.type("What did you find?", "One joint was scrapped")
    end_rays_session(tab)
    correct_note_2(tom, well, 9)
    sign_ray_in(tab)
    tab.click("Mark as explained")
    expect tom.send(Server.wells.list())[0].open_flags == 1
    expect says_it_changed(tab) and tab.value("What did you find?") == "One joint was scrapped"
    expect tab.has_text(css(".flag"), "8 × 21 ft")
  })
}

// ## Every form that acts on something saved, however the page hears that it has changed

table Form    | opener: Str                  | field: Str                   | typed: Str | button: Str {
  correction  | "Correct note 2"             | "Why is it being corrected?" | "Misread"  | "Save correction"
  strike_out  | "Strike out note 2"          | "Why?"                       | "Twice"    | "Strike it out"
  explanation | "Explain the flag on note 3" | "What did you find?"         | "Scrapped" | "Mark as explained"
  note_move   | "Move note 2"                | "Why?"                       | "Not here" | "Move note"
  well_edit   | "Edit well"                  | "Name"                       | "Ray's"    | "Save"
  ranch_edit  | "Edit Bar K"                 | "Name"                       | "Ray's"    | "Save"
  well_move   | "Move"                       | "Ranch"                      | "Ray's Y"  | "Move well"
}

table Form.refusal(self) -> Str {
  :note_move                => "since you chose to move it"
  :well_edit or :ranch_edit => "while you were editing"
  _                         => "this has changed since you"
}

type Hearing =
  | not_yet
  | as_it_happens
  | on_signing_in
  | on_signing_in_after_a_press
  | on_signing_in_at_the_second_try
  | on_signing_in_in_another_tab
  | after_a_press_in_a_dead_spot

fn fill_in(ray: TestClient, well: Str, form: Form) -> BrowserTab {
  tab = ray.open_tab(if form is :ranch_edit { "/ranches" } else { "/wells/{well}" })
  open(tab, form)
  tab
}

fn open(tab: BrowserTab, form: Form) {
  tab.click(form.opener)
  if form is :correction { tab.type("Remarks", "New wire") }
  if form is :note_move {
    tab.type("To which well?", "Barn")
    tab.press("down")
    tab.press("enter")
  }

  tab.type(form.field, form.typed)
}

// Makes the `nth` change to what that form acts on.
fn overtake(office: TestClient, well: Str, form: Form, nth: Int) {
  Well { ranch_id, ranch, details, .. } = office.send(Server.wells.one(well))
  match form {
    :correction | :strike_out | :explanation | :note_move =>
      correct_note_2(office, well, 4 + nth, revision: nth)
    :well_edit => {
      renaming = Edit.of(details, WellDetails { name: "Tom's {nth}" })
      _ = office.send(Server.wells.update(well, renaming))
    }
    :ranch_edit => {
      renaming = Edit.of(ranch, RanchDetails { name: "Tom's {nth}" })
      _ = office.send(Server.ranches.update(ranch_id, renaming))
    }
    :well_move =>
      office.send(Server.wells.move(well, Seen.of(ranch_id), add_ranch(office, "Tom's {nth}")))
  }
}

// Makes the change, and has the page hear of it in that way.
fn interrupt(ray: TestClient, tab: BrowserTab, form: Form, hearing: Hearing, change: fn()) {
  match hearing {
    :not_yet => change()
    :as_it_happens => {
      change()
      wait(15s)
    }
    :after_a_press_in_a_dead_spot => {
      tab.set_network(:offline)
      tab.click(form.button)
      change()
      wait(2m)
      tab.set_network(:ok)
      wait(1m)
    }
    :on_signing_in_after_a_press => {
      signed_in("ray").send(Server.account.change_password("a-password", "a-password"))
      tab.click(form.button)
      change()
      sign_ray_in(tab)
    }
    :on_signing_in | :on_signing_in_at_the_second_try | :on_signing_in_in_another_tab => {
      end_rays_session(tab)
      change()
      if hearing is :on_signing_in_at_the_second_try { sign_in_by_form(tab, "ray", "a-wrong-one") }
      sign_ray_in(if hearing is :on_signing_in_in_another_tab { ray.open_tab("/") } else { tab })
      wait(15s)
    }
  }
}

fn records(reader: TestClient, well: Str) -> (Well, List<Entry>) {
  (reader.send(Server.wells.one(well)), reader.send(Server.notes.list(well)))
}

// Adds what every form needs to the 357 ft House: a flag, another well, and a manager's role for
// Ray.
fn house_for_any_form() -> (TestClient, TestClient, Text) {
  (House { ray, tom, house: well, .. }, office) = (house_of_357_ft(), manager())
  add_note(tom, well, counted("2022-01-01", [(16, steel)]))
  _ = add_well(tom, add_ranch(tom, "Ray's Y"), "Barn")
  office.send(Server.people.set_role(people.id_of(office, "ray"), :manager))
  (ray, office, well)
}

// Returns whether it saved anything.
fn press(tab: BrowserTab, form: Form, office: TestClient, well: Str) -> Bool {
  before = records(office, well)
  tab.click(form.button)
  records(office, well) != before
}

test "each change under an open form stops its next press, which says so and keeps what was typed" {
  set_time_limit(5m)
  (form, hearing) = (each(Form.all), each(Hearing.all))
  play(() => {
    (ray, office, well) = house_for_any_form()
    tab = fill_in(ray, well, form)
    typed = tab.value(form.field)
    for nth in 1..=2 {
      interrupt(ray, tab, form, hearing, () => overtake(office, well, form, nth))
      expect not press(tab, form, office, well)
      expect tab.has_text(css("form"), form.refusal()) and tab.value(form.field) == typed
    }

    // The other forms ask which name to keep, or have to be begun again.
    if form is :correction | :strike_out | :explanation | :well_move {
      expect press(tab, form, office, well)
    }
  })
}

test "after signing in again, any form saves at the first press if nothing has changed" {
  form = each(Form.all)
  play(() => {
    (ray, office, well) = house_for_any_form()
    tab = fill_in(ray, well, form)
    interrupt(ray, tab, form, :on_signing_in, () => {})
    expect press(tab, form, office, well)
  })
}

type Earlier = before_opening | before_canceling | before_a_refusal | by_ray_himself

test "a change from before a dialog was opened stops it, unless Ray made it or was told of it" {
  form = each(Form.strike_out, :explanation)
  earlier = each(Earlier.all)
  play(() => {
    (ray, office, well) = house_for_any_form()
    tab = ray.open_tab("/wells/{well}")
    if earlier is :before_canceling | :before_a_refusal { open(tab, form) }
    if earlier is :by_ray_himself {
      tab.click("Strike out note 1")
      tab.type("Why?", "Never happened")
      tab.click("Strike it out")
    } else {
      overtake(office, well, form, 1)
    }

    wait(15s)
    if earlier is :before_a_refusal { expect not press(tab, form, office, well) }
    if earlier is :before_canceling | :before_a_refusal { tab.click("Cancel") }
    open(tab, form)
    if earlier is :before_opening | :before_canceling {
      expect not press(tab, form, office, well) and says_it_changed(tab)
    }

    expect press(tab, form, office, well)
  })
}

test "a change that comes with a refusal for some other reason still stops the next press" {
  play(() => {
    House { ray, tom, house: well, .. } = house_of_357_ft()
    tab = ray.open_tab("/wells/{well}/notes/2")
    tab.type("Why is it being corrected?", "Left out the wire")
    tab.set_network(:late_reply(1s))
    tab.click("Save correction")
    correct_note_2(tom, well, 5)
    wait(15s)
    expect tab.is_visible("That's what the note says already.")
    tab.type("Remarks", "New wire")
    expect not press(tab, :correction, tom, well) and says_it_changed(tab)
  })
}

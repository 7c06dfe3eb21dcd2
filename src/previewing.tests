// These scenes read what a form says that its note will do to the depth and the flags.
import calls { Seen }
import test_tabs { BrowserTab, css }
import server/scenarios { TestClient }
import ../share/condition { Condition }
import ../share/logbook { standing_notes }
import ../share/pipe { pup, pvc, steel }
import ../share/report { added, changed, counted, removed }
import ./helpers { add_note, house_well }
import ./main { play }
import ./notes

with scenarios, test_tabs

test "the form says what a note will do, by its date" {
  play(() => {
    (ray, _, well) = house_well()
    add_note(ray, well, counted("2010-01-01", [(10, steel)]))
    add_note(ray, well, counted("2020-01-01", [(8, steel)]))
    tab = ray.open_tab("/wells/{well}/new-note")
    tab.type("Action, line 1", "removed")
    tab.type("Joints, line 1", "2")
    tab.type("End, line 1", "bottom")
    expect tab.texts(css(".effect")) == ["Today's depth goes from 168 ft to 126 ft."]

    stays = "Today's depth stays 168 ft, since there's a later full count."
    tab.type("Date of the work", "2005-01-01")
    expect tab.texts(css(".effect")) == [stays, "It puts a flag on 1 other note."]
    expect tab.is_visible("This removes pipe that the earlier notes don't have.")
    tab.type("Date of the work", "2015-01-01")
    expect tab.texts(css(".effect")) == [stays, "It clears the flag on 1 other note."]
    tab.click("Save note")
    expect tab.texts(css(".depth")) == ["168 ft"] and tab.count(css(".flag")) == 0
    expect ray.send(Server.notes.list(well))[2].current.report
      == changed("2015-01-01", [removed(2, steel, :bottom)])
  })
}

test "the form goes by the notes that stand, and draws the string with the new one" {
  play(() => {
    (ray, _, well) = house_well()
    add_note(ray, well, counted("2021-01-01", [(9, steel)]))
    add_note(ray, well, counted("2020-01-01", [(1, pup), (3, pvc)]))
    ray.send(Server.notes.strike_out(well, 1, Seen.of(1), "Wrong well"))
    tab = ray.open_tab("/wells/{well}/new-note")
    expect tab.value("Feet each, line 1") == "20.00" and tab.value("Material, line 1") == "pvc"
    tab.type("Joints, line 1", "2")
    expect tab.texts(css(".effect, .pump-depth"))
      == ["Today's depth goes from 70.5 ft to 110.5 ft.", "Pump at 110.5 ft"]
    tab.click("Left the pipe alone")
    expect tab.texts(css(".effect")) == ["Today's depth stays 70.5 ft."]
  })
}

fn explain_open_flags(crew: TestClient, well: Str) {
  entries = crew.send(Server.notes.list(well))
  for step in Condition.after(standing_notes(entries)).steps {
    if step.flag is some(flag) and entries[step.number - 1].explanation_of(flag) is none {
      crew.send(Server.notes.explain_flag(well, step.number, Seen.of(flag), "Ticket lost"))
    }
  }
}

// Returns the form for a late note, on a well whose count of an extra joint has been explained.
fn late_note_of(joints: Str) -> BrowserTab {
  (ray, _, well) = house_well()
  add_note(ray, well, counted("2010-01-01", [(15, steel)]))
  add_note(ray, well, counted("2020-01-01", [(16, steel)]))
  explain_open_flags(ray, well)
  tab = ray.open_tab("/wells/{well}/new-note")
  tab.type("Date of the work", "2015-01-01")
  tab.type("Joints, line 1", joints)
  tab
}

test "the form says when a note would reopen an explained flag, and not when it would clear it" {
  play(() => {
    tab = late_note_of("3")
    stays = "Today's depth stays 336 ft, since there's a later full count."
    expect tab.texts(css(".effect")) == [stays, "It reopens the explained flag on 1 other note."]
    tab.type("Joints, line 1", "1")
    expect tab.texts(css(".effect")) == [stays, "It clears the flag on 1 other note."]
  })
}

test "on a phone, all that a note would do is above the button that saves it" {
  is_new = each(true, false)
  play(() => {
    tab = late_note_of("3")
    tab.resize(390, 800)
    if not is_new {
      tab.click("Save note")
      tab.click("Correct note 3")
    }

    tab.click("Add a line")
    tab.type("Action, line 2", "removed")
    tab.type("Joints, line 2", "1")
    tab.type("Material, line 2", "PVC")
    button = tab.bounding_box(if is_new { "Save note" } else { "Save correction" })
    sentences = tab.bounding_boxes(css(".effect, .flag"))
    expect sentences.size == if is_new { 3 } else { 2 }
    expect sentences.all(box => box.y + box.height <= button.y)
  })
}

// With `both_ways`, the flags that one more joint in 2008 would bring are explained as well.
type Explained = not_at_all | as_they_stand | then_taken_back | both_ways

// The numbers of the notes that show such a flag.
fn notes_with(tab: BrowserTab, flag: Str) -> List<Int> {
  [1, 2, 3, 4, 5].filter(number => tab.count(css("#note-{number} {flag}")) > 0)
}

test "either form counts just the explained flags that turn out to need checking once it's saved" {
  set_time_limit(3m)
  explained = Explained.all[each(0..Explained.all.size)]
  (form, save, number) = each(
    ("new-note", "Save note", 5),
    ("notes/1", "Save correction", 1),
    ("notes/2", "Save correction", 2),
  )
  (joints, material) =
    each(("1", "galvanized"), ("2", "galvanized"), ("4", "galvanized"), ("1", "PVC"))
  play(() => {
    (ray, _, well) = house_well()
    add_note(ray, well, changed("2005-01-01", [added(1, steel)]))
    add_note(ray, well, changed("2012-01-01", [removed(3, steel)]))
    add_note(ray, well, counted("2020-01-01", [(2, steel)]))
    if explained is not :not_at_all { explain_open_flags(ray, well) }
    add_note(ray, well, changed("2008-01-01", [added(1, steel)]))
    if explained is :both_ways { explain_open_flags(ray, well) }
    ray.send(Server.notes.strike_out(well, 4, Seen.of(1), "Wrong well"))
    if explained is :then_taken_back {
      id = copy ray.send(Server.notes.list(well))[1].explanations[0].id
      ray.send(Server.notes.take_back_explanation(well, 2, id, "A guess"))
    }

    tab = ray.open_tab("/wells/{well}")
    were_explained = notes_with(tab, ".flag.explained")
    tab.visit("/wells/{well}/{form}")
    tab.type("Date of the work", "2008-01-01")
    tab.type("Joints, line 1", joints)
    tab.type("Material, line 1", material)
    if form != "new-note" { tab.type("Why is it being corrected?", "Misread") }
    said = tab.texts(css(".effect")).filter(text => text.contains("reopens"))
    tab.click(save)

    expect tab.address() == "/wells/{well}"
    reopened =
      notes_with(tab, ".flag:not(.explained)").count(it => it != number and were_explained.has(it))
    expect said == match reopened {
      0 => List<Text>()
      1 => ["It reopens the explained flag on 1 other note."]
      else => ["It reopens the explained flag on {reopened} other notes."]
    }
  })
}

// These scenes read what a form says that its note will do to the flags.
import calls { Seen }
import test_tabs { BrowserTab, css }
import server/scenarios { TestClient }
import ../share/condition { Condition }
import ../share/logbook { standing_notes }
import ../share/pipe { steel }
import ../share/report { counted }
import ./helpers { add_note, house_well }
import ./main { play }
import ./notes

with scenarios, test_tabs

fn explain_open_flags(crew: TestClient, well: Str) {
  entries = crew.send(Server.notes.list(well))
  for step in Condition.after(standing_notes(entries)).steps {
    if step.flag is some(flag) and entries[step.number - 1].explanation_of(flag) is none {
      crew.send(Server.notes.explain_flag(well, step.number, Seen.of(flag), "Ticket lost"))
    }
  }
}

// Returns the form for a late note, on a well whose count of an extra joint has been explained.
fn late_note_of(joints: Str) -> BrowserTab {
  (ray, _, well) = house_well()
  add_note(ray, well, counted("2010-01-01", [(15, steel)]))
  add_note(ray, well, counted("2020-01-01", [(16, steel)]))
  explain_open_flags(ray, well)
  tab = ray.open_tab("/wells/{well}/new-note")
  tab.type("Date of the work", "2015-01-01")
  tab.type("Joints, line 1", joints)
  tab
}

test "the form says when a note would reopen an explained flag, and not when it would clear it" {
  play(() => {
    tab = late_note_of("3")
    stays = "Today's depth stays 336 ft, since there's a later full count."
    expect tab.texts(css(".effect")) == [stays, "It reopens the explained flag on 1 other note."]
    tab.type("Joints, line 1", "1")
    expect tab.texts(css(".effect")) == [stays, "It clears the flag on 1 other note."]
  })
}

// The screens for entering a note, and for correcting one.
import calls
import drafts
import editing { Draft }
import locale
import router
import time { Date }
import widgets/toasts
import ../../share/logbook { Entry, Reason, standing_notes }
import ../../share/pipe { Pipe, pipe_of, runs_of }
import ../../share/replay { Note }
import ../../share/report { Report }
import ../../src/account
import ../../src/notes
import ../../src/wells { Well }
import ./guarding { change_guard }
import ./history { MoveLink, VersionText }
import ./layout { Field, Shell }
import ./note_preview { Effects, note_preview, PreviewDrawing }
import ./sheet { Sheet }
import ./sheet_fields { add_row, SheetFields }

view NewNoteScreen(id: Text) at "/wells/{id}/new-note" in Shell {
  live well = await Server.wells.one(id)
  live entries = await Server.notes.list(id)
  live rights = await Server.account.my_rights()

  <Heading title="New note" well={@well}/>
  if @rights.is_crew {
    <NewNote well={@well} entries={@entries}/>
  } else {
    <p class="empty">"Only the repair crew can enter notes."</p>
  }
}

view NewNote(well: Well, entries: [Entry]) {
  var opened_on = today()
  var draft = Draft<Sheet>.blank().preset((edit new) => {
    new.date.set(@opened_on)
    add_row(edit new.lines.rows, 0, usual_pipe(entries))
  })

  fn save(sheet: Sheet) {
    saved = await Server.notes.add(well.id, checked(sheet))
    toasts.show("Note {saved} is saved.", kind: :success)
  }

  <NoteForm
    well={well}
    entries={entries}
    number={entries.size + 1}
    sheet={edit @draft}
    save="Save note"
    edits={edit @draft}
    key={well.id}
    on.submit={
      await save(form)
      form.reset()
      return_to(well)
    }
  >
    <drafts.Autosave name="new note"/>
  </NoteForm>
}

view CorrectionScreen(id: Text, number: Int) at "/wells/{id}/notes/{number}" in Shell {
  live well = await Server.wells.one(id)
  live entries = await Server.notes.list(id)
  live rights = await Server.account.my_rights()

  <Heading title="Correct note {number}" well={@well}/>
  if not @rights.is_crew {
    <p class="empty">"Only the repair crew can correct notes."</p>
  } else if @entries.first_where(it => it.number == number) is some(entry) {
    if entry.was_moved_away() {
      <p>"This note was moved to another well, so it can't be corrected or put back here."</p>
      if entry.current.link is some(link) { <MoveLink link={link}/> }
    } else {
      <Correction key={number} well={@well} entries={@entries} entry={entry}/>
    }
  } else {
    <p class="empty">"There's no such note."</p>
  }
}

data Amendment { sheet: Sheet, reason: Reason }

// Someone else's correction shows above the form and stops the next save. It isn't merged into the
// form, since half of one count and half of another would be a count that nobody made. So a kept
// draft only goes back on the revision that it began from, and is otherwise listed to copy.
view Correction(well: Well, entries: [Entry], entry: Entry) {
  var as_opened = Sheet.of(entry.current.report)
  var opened_revision = entry.revision()
  var draft = Draft<Amendment>.blank().preset((edit new) => new.sheet.set(@as_opened))
  live guard = change_guard(entry.revision())

  fn save(amendment: Amendment) {
    Amendment { sheet, reason } = amendment
    report = checked(sheet)
    await @guard.send(
      seen => await Server.notes.correct(well.id, entry.number, seen, report, reason)
    )
    toasts.show("Note {entry.number} is corrected.", kind: :success)
  }

  <NoteForm
    well={well}
    entries={entries}
    number={entry.number}
    sheet={edit @draft.sheet}
    save="Save correction"
    edits={edit @draft}
    key={entry.number}
    on.submit={
      await save(form)
      form.reset()
      return_to(well)
    }
  >
    view above() {
      <div>
        <p class="muted">
          "This is how it reads now. It will stay readable under your correction."
        </p>
        <VersionText version={entry.current}/>
      </div>
    }
    <Field label="Why is it being corrected?" value={edit @draft.reason} required/>
    <drafts.Autosave name="correction of version {@opened_revision}"/>
  </NoteForm>
}

// The form for the note with that number, beside its preview. Each caller has its own draft and
// Autosave, since the drafts that devices have kept are of two types. It has its own `on.submit`
// too, since Stet only lets the handler that reads a draft of a known type go on to reset it.
view NoteForm(
  well: Well,
  entries: [Entry],
  number: Int,
  edit sheet: Draft<Sheet>,
  save: Str,
  above: view(),
  children: view(),
  ...form,
) {
  live preview = note_preview(entries, as_note(@sheet, number), well.details.drilled_depth)

  <div class="with-preview">
    <form ...>
      above()
      <SheetFields
        sheet={edit @sheet}
        number={number}
        standing={@preview.standing}
        usual={usual_pipe(entries)}
      />
      children()
      <Effects preview={@preview}/>
      <footer>
        <button class="primary">{save}</button>
        <button
          type="button"
          on.click={
            form.reset()
            return_to(well)
          }
        >
          "Cancel"
        </button>
      </footer>
    </form>
    <PreviewDrawing preview={@preview}/>
  </div>
}

fn return_to(well: Well) { router.push("/wells/{well.id}") }

view Heading(title: Str, well: Well) {
  <title>"{title}: {well.details.name}"</title>
  <hgroup>
    <h1>{title}</h1>
    <p><a href="/wells/{well.id}">{well.details.name}</a>" · {well.ranch.name}"</p>
  </hgroup>
}

fn today() -> Date { locale.local_date(Clock.now()) else time.date(Clock.now()) }

// The server allows for every time zone, so this can catch tomorrow's date where it can't.
fn checked(sheet: Sheet) -> Report {
  if sheet.date > today() {
    fail calls.invalid("The date of the work can't be in the future.")
  }

  wanted = if sheet.kind is :pull { "came out or went in" } else { "was added or removed" }
  sheet.report() else fail calls.invalid("Add a line for the pipe that {wanted}.")
}

fn as_note(draft: Draft<Sheet>, number: Int) -> Note? {
  Note { number, report: try (try draft.value()).report() }
}

fn usual_pipe(entries: [Entry]) -> Pipe {
  runs_of(pipe_of(replay.replay(standing_notes(entries)).joints)).max_by(run => run.count)?.pipe
    else Pipe { length: 21.0, diameter: :one_and_a_quarter, material: :galvanized }
}

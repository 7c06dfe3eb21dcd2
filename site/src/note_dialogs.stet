// The dialogs that a note in the history opens.
import text_search
import widgets/combobox { Option }
import ../../share/flags { Flag }
import ../../share/logbook { Explanation, Reason }
import ../../src/notes
import ../../src/wells { ListedWell }
import ./form_dialog { FormButtons, FormDialog }
import ./guarding { change_guard, pinned }
import ./layout { Field }
import ./wording { well_and_ranch }

pub view StrikeOut(well_id: Str, number: Int, guard: change_guard<Int>, on.close) {
  fn save(reason: Reason) {
    await guard.send(seen => await Server.notes.strike_out(well_id, number, seen, reason))
  }

  <FormDialog title="Strike out note {number}?" on.close={on.close()}>
    <form
      on.submit={
        await save(form)
        on.close()
      }
    >
      <p class="muted">
        "It will stay readable, but won't count toward the depth. It can be put back."
      </p>
      <Field label="Why?" name="reason" placeholder="Entered twice" required/>
      <FormButtons save="Strike it out" on.cancel={on.close()}/>
    </form>
  </FormDialog>
}

pub view MoveNote(well_id: Str, number: Int, revision: Int, on.close) {
  live listed = Server.wells.list()
  var seen = pinned(revision)
  var search = ""

  <FormDialog title="Move note {number} to another well" on.close={on.close()}>
    <form
      on.submit={
        _ = await Server.notes.move(well_id, number, @seen, form)
        on.close()
      }
    >
      <p class="muted">
        "It will be struck out here, and entered there in your name. That well's owners will see the note, and this one's will see your reason."
      </p>
      <div class="well-choice">
        <label>
          "To which well?"
          <combobox.SearchableSelect
            name="to_id"
            options={@listed.map(all => other_wells(all, well_id, @search))}
            no_options="No other well matches."
            placeholder="Search by well or ranch"
            required
            on.search={@search = value}
          />
        </label>
      </div>
      <Field label="Why?" name="reason" placeholder="Entered on the wrong well" required/>
      <FormButtons save="Move note" on.cancel={on.close()}/>
    </form>
  </FormDialog>
}

// Those that have every word of the search in their name or their ranch's, a ranch at a time.
fn other_wells(all: [ListedWell], own_id: Str, search: Str) -> List<Option> {
  words = search.replace(",", " ").split(' ').list()
  all
    .filter(well => well.id != own_id)
    .sorted_by(well => (text_search.fold(well.ranch), text_search.fold(well.name)))
    .map(well => Option { value: well.id, label: well_and_ranch(well.name, well.ranch) })
    .filter(option => words.all(word => text_search.contains(option.label, word)))
}

pub view ExplainFlag(well_id: Str, number: Int, guard: change_guard<Flag>, on.close) {
  fn save(reason: Reason) {
    await guard.send(seen => await Server.notes.explain_flag(well_id, number, seen, reason))
  }

  <FormDialog title="Why doesn't note {number} add up?" on.close={on.close()}>
    <form
      on.submit={
        await save(form)
        on.close()
      }
    >
      <p class="muted">
        "If a note is missing or wrong, enter or correct it, and the flag will clear. If that can't be done, say what you found."
      </p>
      <Field label="What did you find?" name="reason" required/>
      <FormButtons save="Mark as explained" on.cancel={on.close()}/>
    </form>
  </FormDialog>
}

pub view TakeBack(well_id: Str, number: Int, explanation: Explanation, on.close) {
  <FormDialog title="Take back this explanation?" on.close={on.close()}>
    <form
      on.submit={
        await Server.notes.take_back_explanation(well_id, number, explanation.id, form)
        on.close()
      }
    >
      <p class="explanation">"{explanation.author}: {explanation.reason}"</p>
      <p class="muted">
        "It will stay readable, and the flag on note {number} will need checking again."
      </p>
      <Field label="Why?" name="reason" placeholder="Written about another well" required/>
      <FormButtons save="Take it back" on.cancel={on.close()}/>
    </form>
  </FormDialog>
}

// The dialogs that a note in the history opens.
import calls { Seen }
import ../../share/flags { Flag }
import ../../share/logbook { Explanation }
import ../../src/notes
import ./form_dialog { FormButtons, FormDialog }
import ./layout { Field }

pub view StrikeOut(well_id: Str, number: Int, revision: Seen<Int>, on.close) {
  <FormDialog title="Strike out note {number}?" on.close={on.close()}>
    <form
      on.submit={
        await Server.notes.strike_out(well_id, number, revision, form)
        on.close()
      }
    >
      <p class="muted">
        "It will stay readable, but won't count toward the depth. It can be put back."
      </p>
      <Field label="Why?" name="reason" placeholder="Entered on the wrong well" required/>
      <FormButtons save="Strike it out" on.cancel={on.close()}/>
    </form>
  </FormDialog>
}

pub view ExplainFlag(well_id: Str, number: Int, flag: Seen<Flag>, on.close) {
  <FormDialog title="Why doesn't note {number} add up?" on.close={on.close()}>
    <form
      on.submit={
        await Server.notes.explain_flag(well_id, number, flag, form)
        on.close()
      }
    >
      <p class="muted">
        "If a note is missing or wrong, enter or correct it, and the flag will clear. If that can't be done, say what you found."
      </p>
      <Field label="What did you find?" name="reason" required/>
      <FormButtons save="Mark as explained" on.cancel={on.close()}/>
    </form>
  </FormDialog>
}

pub view TakeBack(well_id: Str, number: Int, explanation: Explanation, on.close) {
  <FormDialog title="Take back this explanation?" on.close={on.close()}>
    <form
      on.submit={
        await Server.notes.take_back_explanation(well_id, number, explanation.id, form)
        on.close()
      }
    >
      <p class="explanation">"{explanation.author}: {explanation.reason}"</p>
      <p class="muted">
        "It will stay readable, and the flag on note {number} will need checking again."
      </p>
      <Field label="Why?" name="reason" placeholder="Written about another well" required/>
      <FormButtons save="Take it back" on.cancel={on.close()}/>
    </form>
  </FormDialog>
}

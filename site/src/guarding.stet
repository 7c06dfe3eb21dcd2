// Stops a form's save if what it acts on has changed. Every form gets its `Seen` from here.
import calls { CallError, Seen }

const changed =
  "That wasn't saved, because this has changed since you opened it. Please check it and try again."

// Stops one save for each change to `shown`, and says why. For a dialog, declare it in the view
// that shows the value, so that it also notices a change from before the dialog was opened.
//
// `calls.deciding_on` takes whatever comes with a mutation's result for the person's own change,
// even if they only signed in. So once the form is open, this holds on to the value that they know
// of, and the server refuses their save if that's out of date.
pub helper change_guard<T: Owned + Copy + Equal>(shown: T, is_form_open: Bool = true) {
  var known: T? = if is_form_open { shown } else { none }
  var was_just_told = false
  live decision = calls.deciding_on(@known else shown)

  // A change that they haven't been told of still stops them if they close it and open it again.
  task follow_form {
    restart on is_form_open

    if is_form_open {
      if @known is none { @known = shown }
    } else if @known == shown {
      @known = none
    }
  }

  // The change may have come with the refusal, and then `shown` doesn't have it until it's drawn.
  task catch_up {
    run while @was_just_told

    @known = if is_form_open { shown } else { none }
    @was_just_told = false
  }

  // Gives the mutation its Seen. If that's refused, this fails, and their next press can save.
  pub fn send(mutation: fn(Seen<T>) fails CallError) {
    await mutation(@decision.seen) catch error {
      if error.code != "changed_elsewhere" { fail error }
      @was_just_told = true
      fail CallError { ..error, message: changed }
    }

    @known = none  // What they've just changed themselves mustn't stop them later.
  }
}

// This is stricter, for a dialog that hides what it acts on. Keep it in a var, and after any change
// the server refuses every save until the dialog is opened again.
pub fn pinned<T: Copy>(shown: T) -> Seen<T> {
  // allow(unchecked-edit): only a change after the dialog opens is to stop it.
  Seen.of(shown)
}

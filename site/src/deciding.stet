// Stops a form's save if what it acts on has changed, until its user has been told.
import calls { CallError, Seen }

const changed =
  "That wasn't saved, because this has changed since you opened it. Please check it and try again."

// `calls.deciding_on` takes whatever comes with a mutation's result for the person's own change,
// even if they only signed in. So once the form is open, this holds on to the value that they know
// of, and the server refuses their save if that's out of date.
pub helper deciding<T: Owned + Copy + Equal>(shown: T, starts_open: Bool = false) {
  var was_opened = starts_open
  var known: T? = if starts_open { shown } else { none }
  var was_just_told = false
  live decision = calls.deciding_on(@known else shown)
  pub live is_open = @was_opened
  pub live seen: Seen<T> = @decision.seen

  // The change may have come with the refusal, and then `shown` doesn't have it until it's drawn.
  task catch_up {
    run while @was_just_told

    @known = if @is_open { shown } else { none }
    @was_just_told = false
  }

  pub fn open() {
    @was_opened = true
    if @known is none { @known = shown }
  }

  // A change that they haven't been told of still stops them if they open it again.
  pub fn close() {
    @was_opened = false
    if @known == shown { @known = none }
  }

  // Give this the save's error, and fail with what it returns. Their next press can then save.
  pub fn tell(error: CallError) -> CallError {
    if error.code != "changed_elsewhere" { return error }
    @was_just_told = true
    CallError { ..error, message: changed }
  }
}

// Shows what a note would do, while it's being written.
import ../../share/condition { Condition }
import ../../share/logbook { Entry, standing_notes }
import ../../share/pipe { Feet }
import ../../share/replay { flag_on, Note }
import ./age_table { AgeTable }
import ./bottom { BottomWarning }
import ./report_text { FlagText }
import ./well_drawing { WellDrawing }
import ./wording { depth_in_words, totals_of }

// `typed` takes the place of any standing note with its number. It's none until it's complete.
pub helper note_preview(entries: [Entry], typed: Note?, drilled_depth: Feet?) {
  pub live drilled = drilled_depth
  pub live standing = standing_notes(entries)
  pub live note = typed
  pub live before = Condition.after(@standing)

  pub live after = if typed is some(new) {
    Condition.after(@standing.filter(other => other.number != new.number) + [new])
  } else {
    @before
  }

  pub live reopened =
    entries.count(it => it.number != typed?.number and is_reopened(it, @before, @after))
}

pub view PreviewDrawing(preview: note_preview) {
  <aside class="stack preview">
    <h2>
      if preview.note is none { "In the well today" } else { "With this note" }
    </h2>
    <WellDrawing condition={preview.after} drilled={preview.drilled}/>
    <AgeTable joints={preview.after.joints}/>
  </aside>
}

// This goes above the form's button, so that it's read before the note is saved.
pub view Effects(preview: note_preview) {
  note = preview.note else return
  (before, after) = (preview.before, preview.after)

  if note.report.work is :pull(pull) { <p class="effect">{totals_of(pull)}</p> }
  <p class="effect" role="status">{effect_on_depth(note, before, after)}</p>
  <BottomWarning depth={after.depth} drilled={preview.drilled}/>
  if flag_on(note.number, after.steps) is some(flag) {
    <div class="flag"><FlagText flag={flag} work={note.report.work}/></div>
  }

  (were, will_be) = (others_flagged(before, note), others_flagged(after, note))
  raised = will_be.count(number => not were.has(number))
  cleared = were.count(number => not will_be.has(number))

  if raised > 0 {
    <p class="effect">"It puts a flag on {raised.with_noun("other note", "other notes")}."</p>
  }
  if preview.reopened > 0 {
    <p class="effect">
      "It reopens the explained flag on {preview.reopened.with_noun("other note", "other notes")}."
    </p>
  }
  if cleared > 0 {
    <p class="effect">"It clears the flag on {cleared.with_noun("other note", "other notes")}."</p>
  }
}

fn others_flagged(condition: Condition, note: Note) -> List<Int> {
  condition.steps
    .filter(step => step.flag is not none and step.number != note.number)
    .map(step => step.number)
}

fn is_reopened(entry: Entry, before: Condition, after: Condition) -> Bool {
  not entry.explanations.is_empty()
    and flag_on(entry.number, before.steps) is some(was)
    and entry.explanation_of(was) is not none
    and flag_on(entry.number, after.steps) is some(will_be)
    and entry.explanation_of(will_be) is none
}

fn effect_on_depth(note: Note, before: Condition, after: Condition) -> Text {
  depth = depth_in_words(after.depth) else return "The pump's depth is not known."
  was = depth_in_words(before.depth) else return "Today's depth will be {depth}."
  if depth != was { return "Today's depth goes from {was} to {depth}." }
  if after.last_counted is some(counted) and note.report.date < counted {
    return "Today's depth stays {depth}, since there's a later full count."
  }

  "Today's depth stays {depth}."
}

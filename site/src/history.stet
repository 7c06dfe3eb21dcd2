// A well's notes, with the latest work first.
import icons { Icon }
import locale
import ../../share/flags { Flag }
import ../../share/logbook { Entry, Explanation, Link, Version }
import ../../share/replay { applies_before, PumpDepth, Step }
import ./guarding
import ./note_dialogs { ExplainFlag, MoveNote, StrikeOut, TakeBack }
import ./report_text { FlagText, ReportText }
import ./wording { depth_in_words, move_in_words, title_of }

pub view History(well_id: Str, may_write: Bool, entries: [Entry], steps: [Step], on.draw: Int) {
  live listed = latest_first(entries)
  live latest_count = @listed.find_where(entry => {
    entry.current.report.work.is_full_count() and not entry.current.is_struck
  })

  if entries.is_empty() {
    <p class="empty">"There are no notes about this well yet."</p>
  }
  <div class="history">
    for i, entry in @listed {
      if @latest_count is some(at) and at + 1 == i {
        <p class="cutoff">
          "The notes below come before the latest full count, so they don't change today's depth."
        </p>
      }
      <NoteCard
        well_id={well_id}
        may_write={may_write}
        on.draw={on.draw(entry.number)}
        entry={entry}
        step={copy steps.first_where(step => step.number == entry.number)}
      />
    }
  </div>
}

fn latest_first(entries: [Entry]) -> List<Entry> {
  var ordered = entries.list()
  ordered.sort_with((a, b) => applies_before(b.note(), a.note()))
  ordered
}

// `step` is none if the note is struck out.
view NoteCard(well_id: Str, may_write: Bool, entry: Entry, step: Step?, on.draw) {
  live report = entry.current.report

  <article
    id="note-{entry.number}"
    class="note"
    class.count={@report.work.is_full_count()}
    class.struck={entry.current.is_struck}
  >
    <header>
      <h3>{locale.date(@report.date)}</h3>
      <span class="badge kind" class.primary={@report.work.is_full_count()}>
        {title_of(@report.work)}
      </span>
      if step is some(applied) {
        if @report.work is not :visit {
          <DepthAfter number={entry.number} depth={applied.depth} on.draw={on.draw()}/>
        }
      } else {
        <span class="badge danger">"Struck out"</span>
      }
    </header>
    <div class="current"><ReportText report={@report}/></div>
    if step is some(applied) and applied.flag is some(flag) {
      <NoteFlag well_id={well_id} may_write={may_write} entry={entry} flag={flag}/>
    }
    for explanation in entry.explanations {
      if explanation.taken_back is some(retraction) {
        <div class="taken-back">
          <p class="explanation muted">"Explained {what_was_found(explanation)}"</p>
          <p>
            <strong>"Taken back"</strong>
            " {signed_by(retraction.author, retraction.entered)}: {retraction.reason}"
          </p>
        </div>
      } else if explanation.flag != step?.flag {
        <p class="explanation muted">
          "An earlier flag was explained {what_was_found(explanation)}"
        </p>
      }
    }
    for link in entry.links() key link.direction { <MoveLink link={link}/> }
    <footer>
      <p class="byline">"Note {entry.number} · {byline(entry.current)}"</p>
      if may_write { <NoteButtons well_id={well_id} entry={entry}/> }
    </footer>
    if not entry.earlier.is_empty() { <EarlierVersions versions={entry.earlier}/> }
  </article>
}

pub view MoveLink(link: Link) {
  <p class="moved"><a href="/wells/{link.well_id}#note-{link.number}">{move_in_words(link)}</a></p>
}

view DepthAfter(number: Int, depth: PumpDepth, on.draw) {
  words = depth_in_words(depth) else "Not known"
  label = if depth.is_exact {
    "Draw the {words} after note {number}"
  } else {
    "Draw the string after note {number}: {words}"
  }

  <button
    class="small depth-after"
    aria-label={label}
    data-tip="Draw the string as this note left it"
    on.click={on.draw()}
  >
    <Icon name={icons.arrow_down_to_line}/>{words}
  </button>
}

view NoteFlag(well_id: Str, may_write: Bool, entry: Entry, flag: Flag) {
  live explanation = entry.explanation_of(flag)
  var is_explaining = false
  live guard = guarding.change_guard(flag, is_form_open: @is_explaining)

  // This stays the one that was chosen, even if another takes its place while the dialog is open.
  var taking_back: Explanation? = none

  <div class="flag" class.explained={@explanation is not none}>
    <FlagText flag={flag} work={entry.current.report.work}/>
    if @explanation is some(explanation) {
      <p class="explanation">"Explained {what_was_found(explanation)}"</p>
      if may_write {
        <button
          class="small"
          aria-label="Take back the explanation on note {entry.number}"
          on.click={@taking_back = explanation}
        >
          "Take back"
        </button>
      }
    } else if may_write {
      <button
        class="small"
        aria-label="Explain the flag on note {entry.number}"
        on.click={@is_explaining = true}
      >
        "Explain"
      </button>
    }
  </div>
  if @is_explaining {
    <ExplainFlag
      well_id={well_id}
      number={entry.number}
      guard={@guard}
      on.close={@is_explaining = false}
    />
  }
  if @taking_back is some(chosen) {
    <TakeBack
      well_id={well_id}
      number={entry.number}
      explanation={chosen}
      on.close={@taking_back = none}
    />
  }
}

view NoteButtons(well_id: Str, entry: Entry) {
  var is_striking = false
  var is_moving = false
  live guard = guarding.change_guard(entry.revision(), is_form_open: @is_striking)
  live verb = if entry.current.is_struck { "Put back" } else { "Correct" }

  <div class="note-buttons">
    if not entry.was_moved_away() {
      <a
        class="button ghost small"
        href="/wells/{well_id}/notes/{entry.number}"
        aria-label="{@verb} note {entry.number}"
      >
        {@verb}
      </a>
    }
    if not entry.current.is_struck {
      <button
        class="ghost small"
        aria-label="Strike out note {entry.number}"
        on.click={@is_striking = true}
      >
        "Strike out"
      </button>
      <button
        class="ghost small"
        aria-label="Move note {entry.number}"
        on.click={@is_moving = true}
      >
        "Move"
      </button>
    }
  </div>
  if @is_striking {
    <StrikeOut
      well_id={well_id}
      number={entry.number}
      guard={@guard}
      on.close={@is_striking = false}
    />
  }
  if @is_moving {
    <MoveNote
      well_id={well_id}
      number={entry.number}
      revision={entry.revision()}
      on.close={@is_moving = false}
    />
  }
}

view EarlierVersions(versions: [Version]) {
  <details>
    <summary>
      if versions.size == 1 { "Read the original" } else { "Read the original and each correction" }
    </summary>
    for i, version in versions key i { <VersionText version={version}/> }
  </details>
}

pub view VersionText(version: Version) {
  <div class="version" class.struck={version.is_struck}>
    <h4>"{locale.date(version.report.date)} · {title_of(version.report.work)}"</h4>
    <ReportText report={version.report}/>
    <p class="byline">{byline(version)}</p>
  </div>
}

fn byline(version: Version) -> Text {
  signed = signed_by(version.author, version.entered)
  if version.reason.is_empty() { return "Entered {signed}" }
  "{if version.is_struck { "Struck out" } else { "Corrected" }} {signed}: {version.reason}"
}

fn what_was_found(explanation: Explanation) -> Text {
  "{signed_by(explanation.author, explanation.entered)}: {explanation.reason}"
}

fn signed_by(author: Str, entered: Moment) -> Text {
  "by {author} on {locale.moment_date(entered)}"
}

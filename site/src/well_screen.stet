// One well: what hangs in it, and the notes that say so.
import icons { Icon }
import locale
import ../../share/condition { Condition }
import ../../share/logbook { standing_notes }
import ../../share/replay { in_work_order, Note }
import ../../src/account { Rights }
import ../../src/notes
import ../../src/wells { Well }
import ./age_table { AgeTable }
import ./bottom { BottomWarning }
import ./history { History }
import ./layout { Shell }
import ./well_dialogs { EditWell, MoveWell }
import ./well_drawing { WellDrawing }
import ./wording { depth_in_words, feet }

view WellScreen(id: Text, edit after: Int? = none) at "/wells/{id}" in Shell {
  live well = await Server.wells.one(id)
  live entries = await Server.notes.list(id)
  live rights = await Server.account.my_rights()
  live today = Condition.after(standing_notes(@entries))

  <title>"{@well.details.name}, {@well.ranch.name}"</title>
  <Heading well={@well} rights={@rights}/>
  <Figures today={@today}/>
  <Warnings well={@well} today={@today}/>
  <div class="with-drawing">
    <StringPicture well={@well} standing={standing_notes(@entries)} after={edit @after}/>
    <div class="stack">
      <h2>"Service notes"</h2>
      <History
        well_id={id}
        may_write={@rights.is_crew}
        entries={@entries}
        steps={@today.steps}
        on.draw={
          @after = value
          Window.focus("string")
        }
      />
    </div>
  </div>
}

// Draws the string as the note numbered `after` left it, or else as it is today.
view StringPicture(well: Well, standing: [Note], edit after: Int?) {
  live ordered = in_work_order(standing)
  live last = @ordered.find_where(note => note.number == @after)
  live shown = Condition.after(@ordered[..@last.map(at => at + 1) else @ordered.size])

  <aside id="string" class="stack" tabindex="-1">
    if @last is some(at) {
      <div class="row">
        <h2>"As of {locale.date(@ordered[at].report.date)}"</h2>
        <button class="small end" on.click={@after = none}>"Show today"</button>
      </div>
    } else {
      <h2>"In the well today"</h2>
    }
    <WellDrawing condition={@shown} drilled={well.details.drilled_depth}/>
    if not @shown.pump.is_empty() { <p class="muted">"Last pump noted: {@shown.pump}"</p> }
    <AgeTable joints={@shown.joints}/>
  </aside>
}

view Heading(well: Well, rights: Rights) {
  var is_editing = false
  var is_moving = false
  live whereabouts = [well.ranch.name[..], well.ranch.directions[..], well.details.directions[..]]
    .filter(part => not part.is_blank())
    .join(" · ")

  <header>
    <hgroup><h1>{well.details.name}</h1><p>{@whereabouts}</p></hgroup>
    <div class="row actions">
      if rights.is_manager {
        <button class="ghost" on.click={@is_moving = true}>"Move"</button>
      }
      if rights.is_crew {
        <button class="ghost" on.click={@is_editing = true}>
          <Icon name={icons.pencil}/>"Edit well"
        </button>
        <a class="button primary" href="/wells/{well.id}/new-note">
          <Icon name={icons.plus}/>"New note"
        </a>
      }
    </div>
  </header>
  if @is_editing { <EditWell well={well} on.close={@is_editing = false}/> }
  if @is_moving { <MoveWell well={well} on.close={@is_moving = false}/> }
}

view Figures(today: Condition) {
  live depth = depth_in_words(today.depth)
  live is_exact = today.has_exact_depth()

  <dl class="stats">
    <div>
      <dt>"Pump depth today"</dt>
      <dd class="depth">{@depth else "Not known"}</dd>
      if @depth is not none {
        joints = today.joints.size.with_noun("joint", "joints")
        <dd>
          if @is_exact { "on {joints}" } else { "on at least {joints}" }
        </dd>
      }
    </div>
    <div>
      <dt>"Last full count"</dt>
      <dd>{today.last_counted.map(day => locale.date(day)) else "Never"}</dd>
    </div>
    <div>
      <dt>"Water level"</dt>
      <dd>{today.water.map(water => feet(water.depth)) else "Not known"}</dd>
      if today.water is some(water) { <dd>"measured {locale.date(water.date)}"</dd> }
    </div>
  </dl>
  if not @is_exact {
    <p class="muted caveat">
      "There may be more pipe than the notes show. A full count will settle it."
    </p>
  }
}

view Warnings(well: Well, today: Condition) {
  depth = today.depth else return

  <BottomWarning depth={depth} drilled={well.details.drilled_depth}/>
  if today.water is some(water)
      and depth.is_exact
      and depth.sum <= water.depth
      and not today.joints.is_empty() {
    <p class="alert danger">"The pump isn't under the last water level that was measured."</p>
  }
}

// The dialogs that add a well, edit one, and move one to another ranch.
import editing { Draft }
import router
import ../../share/places { WellDetails }
import ../../src/ranches { ListedRanch }
import ../../src/wells { Well }
import ./form_dialog { FormButtons, FormDialog }
import ./guarding { change_guard }
import ./layout { Field }

pub view NewWell(on.close) {
  live choices = Server.ranches.list()
  var draft = Draft<WellDetails>.blank()

  <FormDialog title="Add a well" on.close={on.close()}>
    <form
      edits={edit @draft}
      key={1}
      on.submit={
        id = await Server.wells.add(form)
        router.push("/wells/{id}")
      }
    >
      if @choices is some(choices) { <RanchField name="ranch_id" choices={choices}/> }
      <WellFields details={edit @draft}/>
      <FormButtons save="Add well" on.cancel={on.close()}/>
    </form>
  </FormDialog>
}

pub view EditWell(well: Well, on.close) {
  var draft = Draft.of(well.details)

  <FormDialog title="Edit this well" on.close={on.close()}>
    <form
      edits={edit @draft}
      key={well.id}
      on.submit={
        await Server.wells.update(well.id, form)
        on.close()
      }
    >
      <WellFields details={edit @draft}/>
      <FormButtons save="Save" on.cancel={on.close()}/>
    </form>
  </FormDialog>
}

pub view MoveWell(well: Well, on.close) {
  live choices = Server.ranches.list()
  live guard = change_guard(well.ranch_id)

  fn save(ranch_id: Text) {
    await @guard.send(seen => await Server.wells.move(well.id, seen, ranch_id))
  }

  <FormDialog title="Move this well from {well.ranch.name}" on.close={on.close()}>
    <form
      on.submit={
        await save(form)
        on.close()
      }
    >
      <p class="muted">
        "The new ranch's owners will see it and all its notes, and the old ones won't."
      </p>
      if @choices is some(choices) {
        <RanchField name="ranch_id" choices={choices.filter(it => it.id != well.ranch_id)}/>
      }
      <FormButtons save="Move well" on.cancel={on.close()}/>
    </form>
  </FormDialog>
}

// No ranch is chosen at first, since the wrong one would show the well to a stranger.
view RanchField(choices: [ListedRanch], ...select) {
  <div>
    <label>
      "Ranch"
      <select required ...>
        <option value="">"Choose a ranch"</option>
        for ranch in choices { <option value={ranch.id}>{ranch.details.name}</option> }
      </select>
    </label>
    if choices.is_empty() { <a href="/ranches">"Add a ranch first"</a> }
  </div>
}

view WellFields(edit details: Draft<WellDetails>) {
  <Field label="Name" value={edit @details.name} placeholder="North pasture" required/>
  <Field
    label="Drilled depth in feet, if known"
    value={edit @details.drilled_depth}
    inputmode="decimal"
  />
  <div><label>"Where it is" <textarea value={edit @details.directions}></textarea></label></div>
}

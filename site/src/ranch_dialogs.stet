// The dialogs that add a ranch, edit one, and say who owns it.
import calls
import editing { Draft }
import unicode
import widgets/combobox { Option }
import ../../share/places { RanchDetails }
import ../../src/people
import ../../src/ranches { ListedRanch }
import ./account_picker { AccountPicker }
import ./form_dialog { FormButtons, FormDialog }
import ./layout { Field }
import ./wording { owner_in_words }

pub view NewRanch(on.close) {
  var draft = Draft<RanchDetails>.blank()

  <FormDialog title="Add a ranch" on.close={on.close()}>
    <form
      edits={edit @draft}
      key={1}
      on.submit={
        _ = await Server.ranches.add(form)
        on.close()
      }
    >
      <RanchFields details={edit @draft}/>
      <FormButtons save="Add ranch" on.cancel={on.close()}/>
    </form>
  </FormDialog>
}

pub view EditRanch(ranch: ListedRanch, on.close) {
  var draft = Draft.of(ranch.details)

  <FormDialog title="Edit this ranch" on.close={on.close()}>
    <form
      edits={edit @draft}
      key={ranch.id}
      on.submit={
        await Server.ranches.update(ranch.id, form)
        on.close()
      }
    >
      <RanchFields details={edit @draft}/>
      <FormButtons save="Save" on.cancel={on.close()}/>
    </form>
  </FormDialog>
}

view RanchFields(edit details: Draft<RanchDetails>) {
  <Field label="Name" value={edit @details.name} required/>
  <div>
    <label>"How to get there" <textarea value={edit @details.directions}></textarea></label>
  </div>
}

pub view ChooseOwners(ranch: ListedRanch, on.close) {
  live everyone = Server.people.list()
  var ids_at_first = ranch.owners.map(owner => owner.id)
  var chosen = ranch.owners.map(owner => Option { value: owner.id, label: owner_in_words(owner) })
  var typed = ""
  live ids = @chosen.map(option => option.value)
  live added = @ids.filter(id => not @ids_at_first.has(id))
  live removed = @ids_at_first.filter(id => not @ids.has(id))

  <FormDialog title="Who owns {ranch.details.name}?" on.close={on.close()}>
    <form
      on.submit={
        if not unicode.trim(@typed).is_empty() {
          fail calls.invalid("Pick someone from the list, or clear the field.")
        }

        await Server.ranches.change_owners(ranch.id, @added, @removed)
        on.close()
      }
    >
      <p class="muted">
        "Owners can read every well and note on this ranch. Go by the email address, since anyone can sign up under any name."
      </p>
      <AccountPicker
        label="Owners"
        accounts={@everyone else []}
        chosen={edit @chosen}
        typed={edit @typed}
      />
      <FormButtons save="Save" on.cancel={on.close()}/>
    </form>
  </FormDialog>
}

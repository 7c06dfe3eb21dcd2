// The ranches, and who owns each.
import icons { Icon }
import locale
import ../../src/account { Rights }
import ../../src/ranches { ListedRanch }
import ../../src/wells { ListedWell }
import ./layout { Shell }
import ./ranch_dialogs { ChooseOwners, EditRanch, NewRanch }
import ./wording { owner_in_words }

view RanchesScreen() at "/ranches" in Shell {
  live listed = await Server.ranches.list()
  live all_wells = await Server.wells.list()
  live rights = await Server.account.my_rights()
  var is_adding = false

  <title>"Ranches"</title>
  <header>
    <h1>"Ranches"</h1>
    if @rights.is_crew {
      <button class="primary" on.click={@is_adding = true}>
        <Icon name={icons.plus}/>"New ranch"
      </button>
    }
  </header>
  if @listed.is_empty() { <p class="empty">"There are no ranches yet."</p> }
  <div class="ranches">
    for ranch in @listed {
      <RanchCard
        ranch={ranch}
        its_wells={@all_wells.filter(well => well.ranch_id == ranch.id)}
        rights={@rights}
      />
    }
  </div>
  if @is_adding { <NewRanch on.close={@is_adding = false}/> }
}

view RanchCard(ranch: ListedRanch, its_wells: [ListedWell], rights: Rights) {
  live name = ranch.details.name
  var is_editing = false
  var is_choosing_owners = false

  <article class="card stack">
    <h2>{@name}</h2>
    if not ranch.details.directions.is_blank() { <p class="muted">{ranch.details.directions}</p> }
    if ranch.owners.is_empty() {
      <p class="owners status warning">"No owner can see it yet"</p>
    } else if rights.is_crew {
      // Each has a line, so that one owner's name can't garble or pass for the next one's address.
      <div class="owners">
        "Owned by "
        <ul>
          for owner in ranch.owners { <li>{owner_in_words(owner)}</li> }
        </ul>
      </div>
    } else {
      <p class="owners">"Owned by {locale.list(ranch.owners.map(owner => owner.name))}"</p>
    }
    <div class="row">
      for well in its_wells { <a href="/wells/{well.id}">{well.name}</a> }
      if its_wells.is_empty() { <span class="muted">"No wells yet"</span> }
    </div>
    <footer class="row">
      if rights.is_crew {
        <button class="small" aria-label="Edit {@name}" on.click={@is_editing = true}>
          "Edit"
        </button>
      }
      if rights.is_manager {
        <button
          class="small"
          aria-label="Choose owners of {@name}"
          on.click={@is_choosing_owners = true}
        >
          "Choose owners"
        </button>
      }
    </footer>
  </article>
  if @is_editing {
    <EditRanch ranch={ranch} on.close={@is_editing = false}/>
  }
  if @is_choosing_owners {
    <ChooseOwners ranch={ranch} on.close={@is_choosing_owners = false}/>
  }
}

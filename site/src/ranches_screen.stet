// The ranches, and who owns each.
import icons { Icon }
import ../../src/account
import ../../src/ranches { ListedRanch }
import ./form_dialog { FormButtons, FormDialog }
import ./layout { Field, Shell }

view RanchesScreen() at "/" in Shell {
  live listed = await Server.ranches.list()
  live rights = await Server.account.my_rights()
  var is_adding = false

  <title>"Ranches"</title>
  <header>
    <h1>"Ranches"</h1>
    if @rights.is_crew {
      <button class="primary" on.click={@is_adding = true}>
        <Icon name={icons.plus}/>"New ranch"
      </button>
    }
  </header>
  if @listed.is_empty() { <p class="empty">"There are no ranches yet."</p> }
  <div class="ranches">
    for ranch in @listed { <RanchCard ranch={ranch}/> }
  </div>
  if @is_adding { <NewRanch on.close={@is_adding = false}/> }
}

view RanchCard(ranch: ListedRanch) {
  <article class="card stack">
    <h2>{ranch.details.name}</h2>
    <p class="muted">{ranch.details.directions}</p>
  </article>
}

view NewRanch(on.close) {
  <FormDialog title="Add a ranch" on.close={on.close()}>
    <form
      on.submit={
        _ = await Server.ranches.add(form)
        on.close()
      }
    >
      <Field label="Name" name="name" required/>
      <Field label="How to get there" name="directions"/>
      <FormButtons save="Add ranch" on.cancel={on.close()}/>
    </form>
  </FormDialog>
}

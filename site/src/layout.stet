// What the screens share.
import drafts
import icons { Icon }
import router
import widgets/toasts
import widgets/tooltips
import ../../src/account
import ./sign_in { SignInAgain }

// Goes around every screen.
pub view Layout(children: view()) {
  <title>"What's Down the Well"</title>
  if Server.session_ended { <SignInAgain/> }

  // An invisible screen keeps its typing and its scroll position.
  <div class.signed-out={Server.session_ended}>children()</div>

  // The last title wins, and the screen's may be private.
  if Server.session_ended { <title>"Sign in again"</title> }
}

// Goes around the screens that a visitor may open.
pub view VisitorLayout(children: view()) in Layout { <main class="flow narrow">children()</main> }

// Goes around the screens that need an account.
pub view Shell(children: view()) in Layout {
  live name = await Server.account.my_name()
  live rights = await Server.account.my_rights()
  live section: Text = router.segments().first() else "wells"

  task live { await Server.follow_changes() }

  <div class="shell">
    <header>
      <a class="brand" href="/"><Icon name={icons.droplet}/>"What's Down the Well"</a>
      <nav>
        <a href="/" aria-current={if @section == "wells" { "page" }}>
          <Icon name={icons.arrow_down_to_line}/>"Wells"
        </a>
        if @rights.is_crew {
          <a href="/ranches" aria-current={if @section == "ranches" { "page" }}>
            <Icon name={icons.fence}/>"Ranches"
          </a>
          <a href="/people" aria-current={if @section == "people" { "page" }}>
            <Icon name={icons.users}/>"People"
          </a>
        }
        <a href="/account" aria-current={if @section == "account" { "page" }}>
          <Icon name={icons.circle_user}/>"Account"
        </a>
      </nav>
      <div class="row">
        <span class="muted wide-only">{@name}</span>
        <button class="ghost small" on.click={Server.sign_out("/")}>"Sign out"</button>
      </div>
    </header>
    <main class="flow">
      children()
      <drafts.UnsavedDrafts/>
    </main>
  </div>
  <toasts.ToastList/>
  <tooltips.Tooltips/>
}

// An input and its label. If what's typed is refused, Stet puts the reason after the label, inside
// the div.
pub view Field(label: Str, ...input) {<div><label>{label} <input .../></label></div>}

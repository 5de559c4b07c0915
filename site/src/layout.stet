// The frames that go around the screens.
import avatar { Avatar }
import drafts
import icons { Icon }
import router
import widgets/dialog
import widgets/toasts
import ../../src/account
import ./almanac { Picture }
import ./sign_in { SignInAgain }

// Goes around every screen.
pub view Layout(children: view()) {
  <title>"Swap Table"</title>
  if Server.session_ended { <SignInAgain/> }

  // An invisible screen keeps its typing and its scroll position.
  <div class.signed-out={Server.session_ended}>children()</div>
  <dialog.ConfirmDialog/>
  <toasts.ToastList/>

  // The last title wins, and the screen's may be private.
  if Server.session_ended { <title>"Sign in again"</title> }
}

// Goes around the screens that a visitor can see.
pub view Porch(children: view()) in Layout { <Welcome>children()</Welcome> }

pub view Welcome(children: view()) {
  <main class="flow narrow porch">
    <hgroup>
      <div class="garland">
        for name in ["beet", "kale", "carrot", "tomato", "leek", "eggplant"] {
          <Picture name={name}/>
        }
      </div>
      <a class="brand" href="/">"Swap Table"</a>
      <p>"Leave what you won't eat. Take what you will."</p>
    </hgroup>
    children()
  </main>
}

// Goes around the screens that need an account.
pub view Shell(children: view()) in Layout {
  live me = await Server.account.me()

  // Shows what everyone else has done meanwhile.
  task live { await Server.follow_changes() }

  <div class="shell">
    <header>
      <a class="brand" href="/"><Picture name="radish"/>"Swap Table"</a>
      <nav>
        <NavLink section="" href="/"><Icon name={icons.shopping_basket}/>"My box"</NavLink>
        if @me.may_pack {
          <NavLink section="packing" href="/packing"><Icon name={icons.package}/>"Packing"</NavLink>
        }
        if @me.may_farm {
          <NavLink section="weeks" href="/weeks"><Icon name={icons.sprout}/>"Weeks"</NavLink>
          <NavLink section="people" href="/people"><Icon name={icons.users}/>"People"</NavLink>
        }
      </nav>
      <a class="row account-link" href="/account" aria-label="Your account">
        <Avatar name={@me.name}/>
        <span class="wide-only">{@me.name}</span>
      </a>
    </header>
    <main class="flow">
      children()
      <drafts.UnsavedDrafts/>
    </main>
  </div>
}

view NavLink(section: Str, children: view(), ...a) {
  live is_current = (router.segments().first() else "") == section

  <a aria-current={if @is_current { "page" }} ...>
    children()
  </a>
}

// An input and its label. If what's typed is refused, Stet puts the reason after the label, inside
// the div.
pub view Field(label: Str, ...input) {<div><label>{label} <input .../></label></div>}

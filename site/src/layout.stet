// What the screens share.
import icons { Icon }
import router
import widgets/dialog
import widgets/toasts
import ../../src/account
import ./sign_in { SignInAgain }

view Layout(children: view()) {
  <title>"Goalball Standings"</title>
  if Server.session_ended { <SignInAgain/> }

  // An invisible screen keeps its typing and its scroll position.
  <div class.signed-out={Server.session_ended}>children()</div>
  <dialog.ConfirmDialog/>
  <toasts.ToastList/>

  // The last title wins, and the screen's may be private.
  if Server.session_ended { <title>"Sign in again"</title> }
}

// Goes around every screen, and keeps it up to date with other people's changes.
pub view Shell(children: view()) in Layout {
  live viewer = await Server.account.viewer()

  task live { await Server.follow_changes() }

  <a class="skip-link" href="#content">"Skip to the content"</a>
  <div class="shell">
    <header>
      <a class="brand" href="/"><Icon name={icons.volleyball}/>"Goalball Standings"</a>
      <nav aria-label="Site">
        <NavLink to="/"><Icon name={icons.trophy}/>"Tournaments"</NavLink>
        if @viewer.may_direct {
          <NavLink to="/people"><Icon name={icons.users}/>"People"</NavLink>
        }
      </nav>
      <div class="row">
        if @viewer.name is some(name) {
          <a class="button ghost" href="/account" aria-label="{name}, your account">
            <Icon name={icons.circle_user}/>
            <span class="wide-only">{name}</span>
          </a>
        } else {
          <a class="button" href="/sign-in">"Sign in"</a>
        }
      </div>
    </header>
    <main id="content" class="flow" tabindex="-1">children()</main>
  </div>
}

// A link that says when it leads to the screen that's open, or to the list that the screen is from.
pub view NavLink(to: Href, is_list: Bool = false, children: view()) {
  live path: Text = "/{router.segments().join("/")}"
  live is_current = @path == "{to}" or (is_list and @path.starts_with("{to}/"))

  <a href={to} aria-current={if @is_current { "page" }}>
    children()
  </a>
}

// An input and its label. If what's typed is refused, Stet puts the reason after the label, inside
// the div.
pub view Field(label: Str, ...input) {<div><label>{label} <input .../></label></div>}

pub fn confirm_removal(question: Str, detail: Str) -> Bool {
  await dialog.confirm(question, detail: detail, accept: "Remove", is_destructive: true)
}

// What the screens share.
import avatar { Avatar }
import drafts
import icons { Icon }
import router
import widgets/dialog
import widgets/toasts
import ../../src/account
import ../../src/inbox
import ./away_views { AwayBanner }
import ./sign_in { SignInAgain }

// Goes around every screen.
pub view Layout(children: view()) {
  <title>"Ripple"</title>
  if Server.session_ended { <SignInAgain/> }

  // An invisible screen keeps its typing and its scroll position.
  <div class.signed-out={Server.session_ended}>children()</div>

  // The last title wins, and the screen's may be private.
  if Server.session_ended { <title>"Sign in again"</title> }
}

// The frame for someone who has signed in.
pub view Shell(children: view()) in Layout {
  live me = await Server.account.me()
  live mine = await Server.inbox.mine()
  live held = @mine.questions.size

  task live { await Server.follow_changes() }

  <div class="shell side">
    <header>
      <a class="brand" href="/"><Icon name={icons.radar}/>"Ripple"</a>
      <nav>
        <NavLink section="">
          <Icon name={icons.inbox}/>
          "Inbox"
          if @held > 0 { <span class="badge primary end">"{@held}"</span> }
        </NavLink>
        <NavLink section="ask"><Icon name={icons.circle_plus}/>"Ask"</NavLink>
        <NavLink section="questions"><Icon name={icons.messages_square}/>"Questions"</NavLink>
        <NavLink section="topics"><Icon name={icons.tags}/>"Topics"</NavLink>
        if @me.is_admin {
          <NavLink section="people"><Icon name={icons.users}/>"People"</NavLink>
        }
      </nav>
      <div class="row whoami">
        <a href="/account" aria-label="Your account">
          <Avatar name={@me.name}/>
          <span class="wide-only">{@me.name}</span>
        </a>
        <button class="ghost small" on.click={Server.sign_out("/")}>"Sign out"</button>
      </div>
    </header>
    <main class="flow">
      <AwayBanner absence={@mine.away}/>
      children()
      <drafts.UnsavedDrafts/>
    </main>
    <dialog.ConfirmDialog/>
    <toasts.ToastList/>
  </div>
}

view NavLink(section: Str, children: view()) {
  live is_current = (router.segments().first() else "") == section

  <a href={Href.on_this_site("/{section}")} aria-current={if @is_current { "page" }}>
    children()
  </a>
}

// The frame for someone who can't sign in yet.
pub view Doorstep(children: view()) in Layout { <main class="flow narrow">children()</main> }

// An input and its label. If what's typed is refused, Stet puts the reason after the label, inside
// the div.
pub view Field(label: Str, ...input) {<div><label>{label} <input .../></label></div>}

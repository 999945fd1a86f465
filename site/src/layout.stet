// What the screens share.
import icons { Icon }
import router
import widgets/dialog
import ../../src/account
import ./display
import ./keys
import ./sign_in { SignInAgain }

// Goes around every screen, including the sign-in form.
pub view Layout(children: view()) {
  <title>"Read Back to Me"</title>
  if Server.session_ended { <SignInAgain/> }

  // An invisible screen keeps its typing and its scroll position.
  <div
    class="page size-{display.text_size.value.name} colors-{display.colors.value.name}"
    class.light={display.colors.value is :paper}
    class.dark={display.colors.value is not :paper}
    class.signed-out={Server.session_ended}
    on.mousedown={keys.keep_focus_on_double_click(event)}
  >
    <header class="masthead">
      <a href="/"><Icon name={icons.speech}/>"Read Back to Me"</a>
      <display.DisplayControls/>
    </header>
    children()
  </div>

  // The last title wins, and the screen's may be private.
  if Server.session_ended { <title>"Sign in again"</title> }
}

// Goes around the screens that need a sign-in.
pub view Shell(children: view()) in Layout {
  live me = await Server.account.me()

  task live { await Server.follow_changes() }

  <nav class="sections" aria-label="Sections">
    <SectionLink section="" label="Home"/>
    if @me.may_visit { <SectionLink section="visits" label="Visits"/> }
    if @me.may_organize {
      <SectionLink section="follow-up" label="Follow-up"/>
      <SectionLink section="rounds" label="Rounds"/>
      <SectionLink section="questions" label="Questions"/>
      <SectionLink section="people" label="People"/>
    }
    <SectionLink section="results" label="Results"/>
  </nav>
  <main class="flow">children()</main>
  <footer class="row">
    <p>"Signed in as " <strong>{@me.name}</strong></p>
    <div class="row">
      <a class="button" href="/account">"Your account"</a>
      <button on.click={Server.sign_out("/")}>"Sign out"</button>
    </div>
  </footer>
  <dialog.ConfirmDialog/>
}

view SectionLink(section: Str, label: Str) {
  live is_current = (router.segments().first() else "") == section

  // An address with an empty hole in its path leads nowhere.
  address: Href = if section.is_empty() { "/" } else { "/{section}" }

  <a href={address} aria-current={if @is_current { "page" }}>
    {label}
  </a>
}

// Goes around the screens that a visitor can open.
pub view Lobby(children: view()) in Layout { <main class="flow narrow">children()</main> }

// An input and its label. If what's typed is refused, Stet puts the reason after the label, inside
// the div.
pub view Field(label: Str, ...input) {<div><label>{label} <input .../></label></div>}

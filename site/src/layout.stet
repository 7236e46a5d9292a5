// What the screens share.
import avatar { Avatar }
import icons { Icon }
import router
import widgets/dialog
import widgets/menus
import widgets/toasts
import ../../src/account
import ./sign_in { SignInAgain }

// Goes around every screen.
pub view Layout(children: view()) {
  <title>"Joining the Passages"</title>
  if Server.session_ended { <SignInAgain/> }

  // An invisible screen keeps its typing and its scroll position.
  <div class.signed-out={Server.session_ended}>
    children()
    <dialog.ConfirmDialog/>
    <toasts.ToastList/>
  </div>

  // The last title wins, and the screen's may be private.
  if Server.session_ended { <title>"Sign in again"</title> }
}

// Goes around the screens that need an account.
pub view Shell(children: view()) in Layout {
  live me = await Server.account.me()

  task live { await Server.follow_changes() }

  <div class="shell">
    <header>
      <a class="brand" href="/"><Mark/>"Joining the Passages"</a>
      if @me.role is not :student { <ListenerLinks me={@me}/> }
      <AccountMenu name={@me.name}/>
    </header>
    <main class="flow">children()</main>
  </div>
}

view ListenerLinks(me: account.Me) {
  live section = match router.segments() {
    ["students", id, ..] if id == me.id => "mine"
    [first, ..] => first
    [] => "students"
  }

  <nav>
    <a href="/" aria-current={if @section == "students" { "page" }}>
      <Icon name={icons.users}/>"Students"
    </a>
    <a href="/register" aria-current={if @section == "register" { "page" }}>
      <Icon name={icons.scroll_text}/>"Register"
    </a>
    if me.role is :teacher {
      <a href="/chapters" aria-current={if @section == "chapters" { "page" }}>
        <Icon name={icons.book_open}/>"Chapters"
      </a>
      <a href="/people" aria-current={if @section == "people" { "page" }}>
        <Icon name={icons.user_cog}/>"People"
      </a>
    } else {
      <a href="/students/{me.id}" aria-current={if @section == "mine" { "page" }}>
        <Icon name={icons.book_open}/>"My record"
      </a>
    }
  </nav>
}

view AccountMenu(name: Str) {
  <div class="row end">
    <menus.Menu class="ghost" aria-label="Your account">
      view label() {
        <Avatar name={name}/>
        <span class="my-name wide-only">{name}</span>
      }
      <menus.MenuLink href="/account">"Your password"</menus.MenuLink>
      <menus.MenuItem on.click={Server.sign_out("/")}>"Sign out"</menus.MenuItem>
    </menus.Menu>
  </div>
}

// Goes around the forms for someone who isn't signed in.
pub view Entrance(children: view()) {
  <main class="entrance">
    <div class="stack">
      <Mark/>
      <h1>"Joining the Passages"</h1>
      <p class="muted">
        "You can know two passages well, and still stumble between them. This is the school's record of every verse heard from memory, and of every join."
      </p>
    </div>
    children()
  </main>
}

// Two beads, and the thread that joins them.
view Mark() {
  <svg viewBox="0 0 44 20" aria-hidden="true">
    <path d="M10 10H34" stroke="var(--open-join)" stroke-width="3"/>
    <circle cx="9" cy="10" r="8" fill="var(--heard)"/>
    <circle cx="35" cy="10" r="8" fill="var(--heard)"/>
  </svg>
}

// An input and its label. If what's typed is refused, Stet puts the reason after the label, inside
// the div.
pub view Field(label: Str, ...input) {<div><label>{label} <input .../></label></div>}

// What the screens share.
import avatar { Avatar }
import icons { Icon }
import router
import widgets/dialog
import widgets/toasts
import ../../src/account
import ../../src/copies
import ./braille { Braille }
import ./sign_in { SignInAgain }

// Goes around every screen.
pub view Layout(children: view()) {
  <title>"One Place"</title>
  if Server.session_ended { <SignInAgain/> }

  // An invisible screen keeps its typing and its scroll position.
  <div class.signed-out={Server.session_ended}>
    children()
    <dialog.ConfirmDialog/>
    <toasts.ToastList/>
  </div>

  // The last title wins, and the screen's may be private.
  if Server.session_ended { <title>"Sign in again"</title> }
}

// The frame of a screen that a visitor can see.
pub view Entrance(children: view()) {
  <main class="flow narrow entrance">
    <p class="wordmark"><Braille text="one place"/>"One Place per Braille Book"</p>
    children()
  </main>
}

pub view VisitorLayout(children: view()) in Layout { <Entrance>children()</Entrance> }

// Goes around the screens that need an account.
pub view Shell(children: view()) in Layout {
  live me = await Server.account.me()

  // The line moves whenever anyone reserves, withdraws or finishes a chapter.
  task live { await Server.follow_changes() }

  <div class="shell">
    <header>
      <a class="brand" href="/"><Braille text="op"/>"One Place"</a>
      <nav aria-label="Main">
        <NavLink href="/" icon={icons.list_ordered}>"The line"</NavLink>
        if @me.has_own_list {
          <NavLink href="/mine" icon={icons.bookmark}>"My chapters"</NavLink>
        }
        <NavLink href="/books" icon={icons.library}>"Books"</NavLink>
        if @me.is_transcriber {
          <NavLink href="/copies" icon={icons.send}><CopiesLabel/></NavLink>
          <NavLink href="/pace" icon={icons.calendar_days}>"Pace"</NavLink>
          <NavLink href="/people" icon={icons.users}>"People"</NavLink>
        }
      </nav>
      <div class="row">
        <a class="account" href="/account" aria-label="Your account, {@me.name}">
          <Avatar name={@me.name}/>
          <span class="wide-only">{@me.name}</span>
        </a>
        <button class="ghost small" on.click={Server.sign_out("/")}>"Sign out"</button>
      </div>
    </header>
    <main class="flow">children()</main>
  </div>
}

view NavLink(href: Href, icon: icons.Drawing, children: view()) {
  live is_current = "/{router.segments().first() else ""}" == "{href}"

  <a href={href} aria-current={if @is_current { "page" }}>
    <Icon name={icon}/>children()
  </a>
}

view CopiesLabel() {
  live unsent = Server.copies.unsent_count()

  <span>
    "Copies "
    if @unsent is some(count) and count > 0 { <span class="badge primary">"{count}"</span> }
  </span>
}

// An input and its label. If what's typed is refused, Stet puts the reason after the label, inside
// the div.
pub view Field(label: Str, ...input) {<div><label>{label} <input .../></label></div>}

pub view DialogButtons(accept: Str, on.cancel) {
  <footer>
    <button type="button" on.click={on.cancel()}>"Cancel"</button>
    <button class="primary">{accept}</button>
  </footer>
}

pub view IconButton(label: Str, icon: icons.Drawing, ...button) {
  <button class="ghost icon small" aria-label={label} title={label} ...><Icon name={icon}/></button>
}

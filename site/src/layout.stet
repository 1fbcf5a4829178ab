// The frames that go around the screens.
import avatar { Avatar }
import icons { Icon }
import router
import widgets/dialog
import widgets/toasts
import ../../src/account
import ./sign_in { SignInAgain }

// Goes around every screen.
pub view Layout(children: view()) {
  <title>"Speaking for a Resident"</title>
  if Server.session_ended { <SignInAgain/> }

  // An invisible screen keeps its typing and its scroll position.
  <div class.signed-out={Server.session_ended}>
    children()
    <dialog.ConfirmDialog/>
    <toasts.ToastList/>
  </div>

  // The last title wins, and the screen's may be private.
  if Server.session_ended { <title>"Sign in again"</title> }
}

// Goes around the screens that need an account.
pub view Shell(children: view()) in Layout {
  live me = await Server.account.me()

  // This is what puts a question on someone's screen, and takes it off, without a reload.
  task live { await Server.follow_changes() }

  // Residents and their families get larger text than staff, who need to see more at once.
  <div class="shell" class.large-text={not @me.is_staff}>
    <header>
      <a class="brand" href="/" aria-label="Speaking for a Resident">
        <Icon name={icons.heart_handshake}/>
        <span class="brand-name">"Speaking for a Resident"</span>
      </a>
      <nav>
        <NavLink href="/" section="">
          <Icon name={icons.message_circle_question_mark}/>
          if @me.is_staff { "Board" } else { "Questions" }
        </NavLink>
        <NavLink href="/decisions" section="decisions">
          <Icon name={icons.receipt_text}/>"Decisions"
        </NavLink>
        if @me.is_resident {
          <NavLink href="/residents/{@me.id}" section="residents">
            <Icon name={icons.users}/>"My deputies"
          </NavLink>
        }
        if @me.is_staff {
          <NavLink href="/residents" section="residents">
            <Icon name={icons.house}/>"Residents"
          </NavLink>
          <NavLink href="/people" section="people"><Icon name={icons.users}/>"People"</NavLink>
        }
      </nav>
      <div class="row">
        <a class="own-account" href="/account" aria-label="Your account">
          <Avatar name={@me.name}/>
          <span class="own-name">{@me.name}</span>
        </a>
        <button class="ghost small" on.click={Server.sign_out("/")}>"Sign out"</button>
      </div>
    </header>
    <main class="flow">children()</main>
  </div>
}

// `section` is the first part of the addresses at which this link is the current one.
view NavLink(section: Str, children: view(), ...a) {
  live is_current = section_of(router.segments().first() else "") == section

  <a aria-current={if @is_current { "page" }} ...>
    children()
  </a>
}

fn section_of(first_segment: Str) -> Str {
  if first_segment is "ask" | "notes" | "questions" { "" } else { first_segment }
}

// Goes around the screens for someone who isn't signed in.
pub view Porch(children: view()) in Layout { <Welcome>children()</Welcome> }

pub view Welcome(children: view()) {
  <main class="welcome large-text">
    <div class="welcome-words">
      <Icon name={icons.heart_handshake}/>
      <p class="welcome-name">"Speaking for a Resident"</p>
      <p>
        "Residents decide for themselves whenever they can. When they can't, we ask the people they chose, in the order they chose."
      </p>
    </div>
    <div class="card stack">children()</div>
  </main>
}

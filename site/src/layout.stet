// The frames that go around the screens.
import avatar { Avatar }
import form_state
import icons { Icon }
import router
import widgets/dialog
import widgets/toasts
import widgets/tooltips
import ../../src/account
import ./lost_edits { WarnWithoutQuoting }
import ./sign_in { SignInAgain }
import ./wording

// Goes around every screen, including the sign-in form.
pub view Layout(children: view()) {
  <title>"Conflict Walls"</title>
  if Server.session_ended { <SignInAgain/> }

  // An invisible screen keeps its typing and its scroll position. Nearly all that's typed here is a
  // client's business, so none of it is stored on the device. This only stops the page from storing
  // it. To stop the browser too, PrivateForm and each search say `autocomplete="off"`.
  <div class.signed-out={Server.session_ended} data-never-store="">children()</div>
  <WarnWithoutQuoting/>

  // The last title wins, and the screen's may be private.
  if Server.session_ended { <title>"Sign in again"</title> }
}

// Goes around the screens that need an account.
pub view Shell(children: view()) in Layout {
  live me = await Server.account.me()

  task live { await Server.follow_changes() }

  <div class="shell side">
    <header>
      <a class="brand" href="/"><Icon name={icons.brick_wall}/>"Conflict Walls"</a>
      <nav>
        if @me.role is :lawyer {
          <a href="/" aria-current={current("") else current("desk")}>
            <Icon name={icons.briefcase}/>"My matters"
          </a>
        } else {
          <a href="/" aria-current={current("")}><Icon name={icons.scale}/>"Overview"</a>
          <a href="/matters" aria-current={current("matters")}>
            <Icon name={icons.briefcase}/>"Matters"
          </a>
          <a href="/walls" aria-current={current("walls")}>
            <Icon name={icons.brick_wall}/>"Walls"
          </a>
          <a href="/people" aria-current={current("people")}><Icon name={icons.users}/>"People"</a>
          <a href="/trail" aria-current={current("trail")}>
            <Icon name={icons.scroll_text}/>"Audit trail"
          </a>
        }
      </nav>
      <div class="row account">
        <a href="/account" aria-label="Your account">
          <Avatar name={@me.name}/>
          <span class="wide-only">{@me.name} <small>{wording.role(@me.role)}</small></span>
        </a>
        <button
          class="ghost icon"
          aria-label="Sign out"
          data-tip="Sign out"
          on.click={Server.sign_out("/")}
        >
          <Icon name={icons.log_out}/>
        </button>
      </div>
    </header>
    <main class="flow">children()</main>
  </div>
  <dialog.ConfirmDialog/>
  <toasts.ToastList/>
  <tooltips.Tooltips/>
}

fn current(section: Str) -> Literal? {
  if (router.segments().first() else "") == section { "page" } else { none }
}

// Goes around what a visitor sees.
pub view Lobby(children: view()) {
  <main class="lobby">
    <hgroup>
      <Icon name={icons.brick_wall}/>
      <strong>"Conflict Walls"</strong>
      <p>"Whoever knows one side's secrets stays away from the other side's work."</p>
    </hgroup>
    children()
  </main>
}

// Each form for the firm's business is one of these. Neither the page nor the browser keeps what's
// typed in it, so it asks before that's left behind.
pub view PrivateForm(id: HtmlName, children: view(), ...form) {
  task ask {
    run while form_state.is_dirty(id)

    await router.ask_before_leaving("Leave without saving what you've typed?")
  }

  <form id={id} autocomplete="off" ...>children()</form>
}

// An input and its label. If what's typed is refused, Stet puts the reason after the label, inside
// the div.
pub view Field(label: Str, ...input) {<div><label>{label} <input .../></label></div>}

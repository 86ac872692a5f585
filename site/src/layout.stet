// What the screens share.
import avatar { Avatar }
import icons { Icon }
import router
import widgets/dialog
import widgets/toasts
import widgets/tooltips
import ../../src/account
import ./sign_in { SignInAgain }

// Goes around every screen.
pub view Layout(children: view()) {
  <title>"Handover"</title>
  if Server.session_ended { <SignInAgain/> }

  // An invisible screen keeps its typing and its scroll position.
  <div class.signed-out={Server.session_ended}>children()</div>

  // The last title wins, and the screen's may be private.
  if Server.session_ended { <title>"Sign in again"</title> }
}

// The frame of a screen that needs no account.
pub view Doorway(children: view()) {
  <main class="flow narrow doorway">
    <p class="brand"><Icon name={icons.hard_hat}/>"Handover"</p>
    children()
  </main>
}

// Goes around the screens for resetting a password.
pub view Outside(children: view()) in Layout { <Doorway>children()</Doorway> }

// Goes around the screens of someone who is signed in.
pub view Shell(children: view()) in Layout {
  live me = await Server.account.me()

  task live { await Server.follow_changes() }

  // Every outlook depends on today's date, which changes with nothing being saved.
  task follow_the_date {
    loop {
      await sleep(15m)
      Server.refresh()
    }
  }

  <div class="shell">
    <header>
      <a class="brand" href="/"><Icon name={icons.hard_hat}/>"Handover"</a>
      <nav>
        if @me.has_handover {
          <NavLink to="/handovers/{@me.id}"><Icon name={icons.chart_gantt}/>"My handover"</NavLink>
        } else if @me.is_staff {
          <NavLink to="/start"><Icon name={icons.chart_gantt}/>"My handover"</NavLink>
        }
        if @me.is_learner or not @me.is_staff {
          <NavLink to="/dates"><Icon name={icons.calendar_days}/>"My dates"</NavLink>
        }
        if @me.is_admin {
          <NavLink to="/handovers"><Icon name={icons.factory}/>"All handovers"</NavLink>
        }
        <NavLink to="/away"><Icon name={icons.calendar_off}/>"Days away"</NavLink>
        if @me.is_staff {
          <NavLink to="/people"><Icon name={icons.contact}/>"People"</NavLink>
        }
      </nav>
      <div class="row">
        <a class="account" href="/account" aria-label="Your account">
          <Avatar name={@me.name}/>
          <span class="wide-only">{@me.name}</span>
        </a>
        <button class="ghost" on.click={Server.sign_out("/")}>"Sign out"</button>
      </div>
    </header>
    <main class="flow">children()</main>
  </div>
  <dialog.ConfirmDialog/>
  <toasts.ToastList/>
  <tooltips.Tooltips/>
}

view NavLink(to: Href, children: view()) {
  <a href={to} aria-current={if "/{router.segments().join("/")}" == "{to}" { "page" }}>
    children()
  </a>
}

// Says why a handover's tasks all fall short.
pub view EngineerGone(name: Str) {
  <div class="alert danger gone">
    "{name} can no longer sign off, so no date can be counted on."
  </div>
}

// An input and its label. If what's typed is refused, Stet puts the reason after the label, inside
// the div.
pub view Field(label: Str, ...input) {<div><label>{label} <input .../></label></div>}

// A dialog with a heading, which holds a form. A plain Dialog would close at a click outside it,
// and lose what was typed.
pub view FormDialog(title: Str, on.close, children: view()) {
  <dialog.AlertDialog class="form-dialog" aria-label={title} on.close={on.close()}>
    <h2>{title}</h2>
    children()
  </dialog.AlertDialog>
}

// The buttons at the end of a dialog's form.
pub view FormButtons(submit: Str, on.cancel) {
  <footer>
    <button type="button" on.click={on.cancel()}>"Cancel"</button>
    <button class="primary">{submit}</button>
  </footer>
}

// The frames and fields that the screens share.
import drafts
import icons { Icon }
import router
import time
import widgets/dialog
import widgets/toasts
import ../../src/access { Action }
import ../../src/account
import ./links { link }
import ./out_of_date { OutOfDate }
import ./sign_in { SignInAgain }

// Goes around every screen.
view Layout(children: view()) {
  <title>"What Still Runs"</title>
  if Server.session_ended { <SignInAgain/> }

  // An invisible screen keeps its typing and its scroll position.
  <div class.signed-out={Server.session_ended}>children()</div>
  <dialog.ConfirmDialog/>
  <toasts.ToastList/>

  // The last title wins, and the screen's may be private.
  if Server.session_ended { <title>"Sign in again"</title> }
}

// The bar along the top. Each screen draws its own <main> under it.
pub view Shell(children: view()) in Layout {
  live viewer = await Server.account.viewer()
  live allowed: List<Action> = @viewer?.allowed else []
  live area: Text = router.segments().first() else ""
  live forecast_for = time.parse(router.query("at") else "")

  // Someone waiting at a stop shouldn't have to reload to see that the track has reopened.
  task live { await Server.follow_changes() }

  <div class="shell">
    <header>
      <a class="brand" href={link(:board, @forecast_for)}>
        <Icon name={icons.tram_front}/>"What Still Runs"
      </a>
      <nav>
        <NavLink href={link(:board, @forecast_for)} is_current={@area is "" | "lines" | "stops"}>
          <Icon name={icons.route}/>
          "Service"
        </NavLink>
        if @allowed.has(:see_reports) {
          <NavLink href="/control" is_current={@area == "control"}>
            <Icon name={icons.radio_tower}/>
            "Control"
          </NavLink>
          <NavLink href="/history" is_current={@area == "history"}>
            <Icon name={icons.history}/>
            "History"
          </NavLink>
        }
        if @allowed.has(:plan) {
          <NavLink href="/planning" is_current={@area == "planning"}>
            <Icon name={icons.pencil_ruler}/>
            "Planning"
          </NavLink>
        }
        if @allowed.has(:manage_people) {
          <NavLink href="/people" is_current={@area == "people"}>
            <Icon name={icons.users}/>
            "People"
          </NavLink>
        }
      </nav>
      if @viewer is some(viewer) {
        <a class="button ghost account" href="/account" aria-label="Your account">
          <Icon name={icons.circle_user}/>
          <span class="wide-only">{viewer.name}</span>
        </a>
      } else if @area != "sign-in" {
        <a class="button ghost account" href={link(:sign_in(none), @forecast_for)}>"Sign in"</a>
      }
    </header>
    <OutOfDate/>
    children()
  </div>
}

view NavLink(is_current: Bool, children: view(), ...a) {
  <a aria-current={if is_current { "page" }} ...>
    children()
  </a>
}

// For a screen that's just a form or a message.
pub view FormLayout(children: view()) in Shell {
  <main class="flow narrow">
    children()
    <drafts.UnsavedDrafts/>
  </main>
}

// Takes a screen's place when its address is of a stop or a line that isn't there.
pub view Missing(what: Str, forecast_for: Moment?) {
  <main class="flow narrow">
    <h1>{what}</h1><a href={link(:board, forecast_for)}>"See what runs"</a>
  </main>
}

// An input and its label. If what's typed is refused, Stet puts the reason after the label, inside
// the div.
pub view Field(label: Str, ...input) {<div><label>{label} <input .../></label></div>}

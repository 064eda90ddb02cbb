// What the screens share.
import avatar { Avatar }
import icons { Icon }
import router
import widgets/dialog
import widgets/toasts
import widgets/tooltips
import ../../src/account
import ./entered_trip
import ./sign_in { SignInAgain }
import ./thanks { UndoOffers }

// Goes around every screen.
pub view Layout(children: view()) {
  <title>"When the Lot Fills"</title>
  if Server.session_ended { <SignInAgain/> }

  // An invisible screen keeps its typing and its scroll position.
  <div class.signed-out={Server.session_ended}>children()</div>
  <UndoOffers/>

  // The last title wins, and the screen's may be private.
  if Server.session_ended { <title>"Sign in again"</title> }
}

// Goes around the screens that a visitor uses to get in.
pub view Doorway(children: view()) in Layout { <main class="flow narrow">children()</main> }

// Goes around the screens that need an account.
pub view Shell(children: view()) in Layout {
  live name = await Server.account.my_name()
  live is_operator = await Server.account.is_operator()

  task live { await Server.follow_changes() }

  <div class="shell">
    <header>
      <a class="brand" href={entered_trip.kept_link} aria-label="When the Lot Fills">
        <Logo/><span class.crowded={@is_operator}>"When the Lot Fills"</span>
      </a>
      <nav>
        <NavLink href={entered_trip.kept_link} section="" label="Plan">
          <Icon name={icons.truck}/>
        </NavLink>
        <NavLink href="/lots" section="lots" label="Lots">
          <Icon name={icons.chart_column}/>
        </NavLink>
        <NavLink href="/report" section="report" label="Report">
          <Icon name={icons.megaphone}/>
        </NavLink>
        if @is_operator {
          <NavLink href="/setup" section="setup" label="Highway">
            <Icon name={icons.signpost}/>
          </NavLink>
          <NavLink href="/review" section="review" label="Review">
            <Icon name={icons.list_checks}/>
          </NavLink>
          <NavLink href="/people" section="people" label="People">
            <Icon name={icons.users}/>
          </NavLink>
        }
      </nav>
      <div class="row">
        <a href="/account" aria-label="Your account" data-tip={@name}><Avatar name={@name}/></a>
        <button
          class="ghost icon"
          aria-label="Sign out"
          data-tip="Sign out"
          on.click={Server.sign_out("/")}
        >
          <Icon name={icons.log_out}/>
        </button>
      </div>
    </header>
    <main class="flow">children()</main>
  </div>
  <dialog.ConfirmDialog/>
  <toasts.ToastList/>
  <tooltips.Tooltips/>
}

// `section` is the first part of the addresses that it stands for.
view NavLink(section: Str, label: Str, children: view(), ...a) {
  <a aria-current={if (router.segments().first() else "") == section { "page" }} ...>
    children()
    {label}
  </a>
}

// Stands in for a screen that needs lots, until there are some.
pub view NoLots() {
  live is_operator = Server.account.is_operator()

  <div class="empty">
    <p>"No lots have been listed on this highway yet."</p>
    if @is_operator == true {
      <a class="button primary" href="/setup">"Set up the highway"</a>
    }
  </div>
}

pub view Logo() { <span class="logo" aria-hidden="true">"P"</span> }

// An input and its label. If what's typed is refused, Stet puts the reason after the label, inside
// the div.
pub view Field(label: Str, ...input) {<div><label>{label} <input .../></label></div>}

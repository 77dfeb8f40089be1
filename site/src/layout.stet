// What the screens share.
import avatar { Avatar }
import drafts
import icons { Icon }
import router
import widgets/dialog
import widgets/toasts
import widgets/tooltips
import ../../src/account
import ../../src/calendar
import ../../src/notices
import ../../src/overview
import ./names { Name }
import ./overdue_warning { OverdueWarning }
import ./sign_in { SignInAgain }
import ./site_clock

// Goes around every screen, including those for visitors.
pub view Layout(children: view()) {
  <title>"Time Inside the Tomb"</title>
  if Server.session_ended { <SignInAgain/> }

  // An invisible screen keeps its typing and its scroll position.
  <div class.signed-out={Server.session_ended}>children()</div>

  // The last title wins, and the screen's may be private.
  if Server.session_ended { <title>"Sign in again"</title> }
}

// Goes around the screens that need an account.
pub view Shell(children: view()) in Layout {
  live name = await Server.account.my_name()
  live is_staff = await Server.account.is_staff()
  live my_notices = await Server.notices.mine()
  live overdue = await Server.overview.overdue()
  live server_time = await Server.calendar.server_time()
  live section = router.segments().first() else "tombs"

  task live { await Server.follow_changes() }

  task set_the_clock {
    restart on @server_time

    site_clock.set(@server_time)
  }

  <div class="shell">
    <header>
      <a class="brand" href="/"><Icon name={icons.pyramid}/>"Time Inside the Tomb"</a>
      <nav>
        <a href="/" aria-current={if @section == "tombs" { "page" }}>
          <Icon name={icons.network}/>"Tombs"
        </a>
        if @is_staff {
          <a href="/people" aria-current={if @section == "people" { "page" }}>
            <Icon name={icons.users}/>"People"
          </a>
        }
      </nav>
      <div class="row">
        <a class="button ghost" href="/account" aria-label="Your account">
          <Avatar name={@name}/><span class="wide-only"><Name text={@name}/></span>
        </a>
        <button
          class="ghost icon"
          aria-label="Sign out"
          data-tip="Sign out"
          on.click={Server.sign_out("/")}
        >
          <Icon name={icons.log_out}/>
        </button>
      </div>
    </header>
    <OverdueWarning crews={@overdue}/>
    for notice in @my_notices {
      <div class="alert warning row notice" role="status">
        <p>{notice.text}</p>
        <button class="small end" on.click={await Server.notices.dismiss(notice.id)}>
          "Dismiss"
        </button>
      </div>
    }
    <div class="alert notice unsaved"><drafts.UnsavedDrafts/></div>
    children()
  </div>
  <dialog.ConfirmDialog/>
  <toasts.ToastList/>
  <tooltips.Tooltips/>
}

// An input and its label. If what's typed is refused, Stet puts the reason after the label, inside
// the div.
pub view Field(label: Str, ...input) {<div><label>{label} <input .../></label></div>}

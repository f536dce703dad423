// What the screens share.
import avatar { Avatar }
import drafts
import icons { Icon }
import router
import widgets/dialog
import widgets/menus
import widgets/toasts
import widgets/tooltips
import ../../src/account
import ../../src/news
import ./sign_in { SignInAgain }

// Goes around every screen.
pub view Layout(children: view()) {
  <title>"Rides by the Stretch"</title>
  if Server.session_ended { <SignInAgain/> }

  // An invisible screen keeps its typing and its scroll position.
  <div class.signed-out={Server.session_ended}>children()</div>

  // The last title wins, and the screen's may be private.
  if Server.session_ended { <title>"Sign in again"</title> }
}

// Goes around the screens that need an account.
pub view Shell(children: view()) in Layout {
  live name = await Server.account.my_name()
  live latest = await Server.news.latest()
  live unread = @latest.count(item => not item.is_read)

  // Seats and shares change as other people ask, accept and drop out.
  task live { await Server.follow_changes() }

  <div class="shell">
    <header>
      <a class="brand" href="/"><Icon name={icons.route}/>"Rides by the Stretch"</a>
      <nav>
        <NavLink section=""><Icon name={icons.search}/>"Find a ride"</NavLink>
        <NavLink section="post"><Icon name={icons.circle_plus}/>"Post a trip"</NavLink>
        <NavLink section="mine"><Icon name={icons.car_front}/>"My trips"</NavLink>
        <NavLink section="news">
          <Icon name={icons.bell}/>
          "News"
          if @unread > 0 { <span class="unread">"{@unread}"</span> }
        </NavLink>
      </nav>
      <AccountMenu name={@name}/>
    </header>
    children()
  </div>
  <dialog.ConfirmDialog/>
  <drafts.UnsavedDrafts/>
  <toasts.ToastList/>
  <tooltips.Tooltips/>
}

view NavLink(section: Str, children: view()) {
  live is_current = (router.segments().first() else "") == section

  <a href={if section == "" { "/" } else { "/{section}" }} aria-current={if @is_current { "page" }}>
    children()
  </a>
}

view AccountMenu(name: Str) {
  <div class="row">
    <menus.Menu aria-label="Account menu" class="ghost">
      view label() {
        <Avatar name={name}/> <span class="own-name">{name}</span>
      }
      <menus.MenuLink href="/account">"Your account"</menus.MenuLink>
      <menus.MenuItem on.click={Server.sign_out("/")}>"Sign out"</menus.MenuItem>
    </menus.Menu>
  </div>
}

// An input and its label. If what's typed is refused, Stet puts the reason after the label, inside
// the div.
pub view Field(label: Str, ...input) {<div><label>{label} <input .../></label></div>}

// What the screens share.
import avatar { Avatar }
import icons { Icon }
import router
import widgets/dialog
import widgets/menus
import widgets/toasts
import ../../src/account { Me }
import ../../src/rulings
import ./sign_in { SignInAgain }

// Goes around every screen.
pub view Layout(children: view()) {
  <title>"Transfer Credit Book"</title>
  if Server.session_ended { <SignInAgain/> }

  // An invisible screen keeps its typing and its scroll position.
  <div class.signed-out={Server.session_ended}>children()</div>
  <dialog.ConfirmDialog/>
  <toasts.ToastList/>

  // The last title wins, and the screen's may be private.
  if Server.session_ended { <title>"Sign in again"</title> }
}

// The bar along the top, which offers each person the screens that they may use.
pub view Shell(children: view()) in Layout {
  live me = await Server.account.me()

  task live { await Server.follow_changes() }

  <div class="shell">
    <header>
      <a class="brand" href="/"><Icon name={icons.book_marked}/>"Transfer Credit Book"</a>
      <nav>
        <NavLink to="" label="Check" icon={icons.list_checks}/>
        <NavLink to="book" label="The book" icon={icons.book_open}/>
        if @me is some(me) and me.role is not :visitor {
          <NavLink to="rulings" label="Rulings" icon={icons.stamp}>
            if me.role is :registrar { <WaitingCount/> }
          </NavLink>
        }
        if @me?.role == :registrar {
          <NavLink to="priority" label="Priority" icon={icons.list_ordered}/>
        }
        <NavLink to="catalog" label="Catalog" icon={icons.library}/>
        if @me?.role == :visitor { <NavLink to="saved" label="Saved" icon={icons.bookmark}/> }
      </nav>
      <div class="row">
        if @me is some(me) {
          <AccountMenu me={me}/>
        } else {
          <a href="/sign-in">"Sign in or join"</a>
        }
      </div>
    </header>
    <main class="flow">children()</main>
  </div>
}

// `to` is the first part of the screen's path.
view NavLink(to: Str, label: Str, icon: icons.Drawing, children: view()) {
  live is_current = (router.segments().first() else "") == to

  <a href={if to.is_empty() { "/" } else { "/{to}" }} aria-current={if @is_current { "page" }}>
    <Icon name={icon}/>{label} children()
  </a>
}

view WaitingCount() {
  live waiting = Server.rulings.waiting_count()

  if @waiting is some(waiting) and waiting > 0 {
    <span class="count" title="Waiting for a decision">"{waiting}"</span>
  }
}

view AccountMenu(me: Me) {
  <menus.Menu class="ghost" aria-label="Your menu">
    view label() {
      <Avatar name={me.name}/>
      <span class="wide-only">{me.name}</span>
    }
    if me.role is :registrar { <menus.MenuLink href="/people">"People"</menus.MenuLink> }
    <menus.MenuLink href="/saved">"Your saved lists"</menus.MenuLink>
    <menus.MenuLink href="/account">"Your account"</menus.MenuLink>
    <menus.MenuItem on.click={Server.sign_out("/")}>"Sign out"</menus.MenuItem>
  </menus.Menu>
}

// An input and its label. If what's typed is refused, Stet puts the reason after the label, inside
// the div.
pub view Field(label: Str, ...input) {<div><label>{label} <input .../></label></div>}

pub view FormButtons(accept: Str, on.cancel) {
  <footer>
    <button type="button" on.click={on.cancel()}>"Cancel"</button>
    <button class="primary">{accept}</button>
  </footer>
}

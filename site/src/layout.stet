// What the screens share.
import avatar { Avatar }
import drafts
import icons { Icon }
import router
import widgets/dialog
import widgets/menus
import widgets/toasts
import widgets/tooltips
import ../../src/account
import ../../src/claims
import ../../src/reports
import ./sign_in { SignInAgain }

// Goes around every screen.
pub view Layout(children: view()) {
  <title>"Test Kitchens Wanted"</title>
  if Server.session_ended { <SignInAgain/> }

  // An invisible screen keeps its typing and its scroll position.
  <div class.signed-out={Server.session_ended}>children()</div>
  <dialog.ConfirmDialog/>
  <toasts.ToastList/>
  <tooltips.Tooltips/>

  // The last title wins, and the screen's may be private.
  if Server.session_ended { <title>"Sign in again"</title> }
}

// Goes around the forms that a visitor can use.
pub view Lobby(children: view()) in Layout { <main class="flow narrow">children()</main> }

// Goes around the screens that need an account.
pub view Shell(children: view()) in Layout {
  live name = await Server.account.my_name()
  live is_editor = await Server.account.is_editor()

  task live { await Server.follow_changes() }

  <div class="shell">
    <header>
      <a class="brand" href="/" aria-label="Test Kitchens Wanted">
        <Icon name={icons.cooking_pot}/>
        <span class="bar-words">"Test Kitchens Wanted"</span>
      </a>
      <nav>
        <NavLink to="/" icon={icons.layout_grid}>"Board"</NavLink>
        if @is_editor {
          <EditorLinks/>
        } else {
          <TesterLinks/>
        }
      </nav>
      <div class="row"><AccountMenu name={@name}/></div>
    </header>
    <main class="flow">children()<drafts.UnsavedDrafts/></main>
  </div>
}

view TesterLinks() {
  live mine = Server.claims.mine()
  live to_do = @mine?.count(card => card.assignment.stage.is_testers_turn()) else 0

  <NavLink to="/my-tests" icon={icons.clipboard_list} count={@to_do}>"My tests"</NavLink>
  <NavLink to="/kitchen" icon={icons.chef_hat}>"My kitchen"</NavLink>
}

view EditorLinks() {
  live mine = Server.claims.mine()
  live unread = Server.reports.unread()

  <NavLink to="/desk" icon={icons.book_open}>"Recipes"</NavLink>
  <NavLink to="/reports" icon={icons.inbox} count={@unread?.size else 0}>"Reports"</NavLink>
  <NavLink to="/payments" icon={icons.banknote}>"Payments"</NavLink>
  <NavLink to="/people" icon={icons.users}>"People"</NavLink>

  // They may have been a tester before.
  if @mine?.is_empty() == false {
    <NavLink to="/my-tests" icon={icons.clipboard_list}>"My tests"</NavLink>
  }
}

// `count` is how many things are waiting there.
view NavLink(to: Href, icon: icons.Drawing, count: Int = 0, children: view()) {
  live is_current = "{to}" == "/{router.segments().first() else ""}"

  <a href={to} aria-current={if @is_current { "page" }}>
    <Icon name={icon}/>
    children()
    if count > 0 { <span class="badge primary">"{count}"</span> }
  </a>
}

view AccountMenu(name: Str) {
  <menus.Menu class="ghost" aria-label="Account menu">
    view label() {
      <Avatar name={name}/>
      <span class="bar-words wide-only">{name}</span>
    }
    <menus.MenuLink href="/account">"Change password"</menus.MenuLink>
    <menus.MenuItem on.click={Server.sign_out("/")}>"Sign out"</menus.MenuItem>
  </menus.Menu>
}

// An input and its label. If what's typed is refused, Stet puts the reason after the label, inside
// the div.
pub view Field(label: Str, ...input) {<div><label>{label} <input .../></label></div>}

pub view TextBox(label: Str, ...textarea) {
  <div><label>{label} <textarea ...></textarea></label></div>
}

// One figure in a `<dl class="stats">`.
pub view Stat(label: Str, children: view()) { <div><dt>{label}</dt><dd>children()</dd></div> }

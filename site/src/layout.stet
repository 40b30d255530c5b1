// What the screens share.
import avatar { Avatar }
import icons { Icon }
import router
import widgets/dialog
import widgets/menus
import widgets/toasts
import widgets/tooltips
import ./opening_notice { OpeningNotice }
import ../../src/reading
import ../../src/account { Profile }
import ./sign_in { SignInAgain }

// Goes around every screen.
pub view Layout(children: view()) {
  <title>"Building Rules as Amended"</title>
  if Server.session_ended { <SignInAgain/> }

  // An invisible screen keeps its typing and its scroll position.
  <div class.signed-out={Server.session_ended}>children()</div>
  <dialog.ConfirmDialog/>
  <toasts.ToastList/>
  <tooltips.Tooltips/>

  // The last title wins, and the screen's may be private.
  if Server.session_ended { <title>"Sign in again"</title> }
}

pub view VisitorPage(children: view()) in Layout { <main class="flow narrow">children()</main> }

// Goes around the screens that need an account.
pub view Shell(children: view()) in Layout {
  live me = await Server.account.me()
  live is_open = await Server.reading.is_open()

  task live { await Server.follow_changes() }

  <div class="shell">
    <header>
      <a class="brand" href="/"><span class="seal" aria-hidden="true">"§"</span>"Building Rules"</a>
      <nav>
        <a href="/" aria-current={current_if("")}><Icon name={icons.book_open}/>"Rulebook"</a>
        <a href="/compare" aria-current={current_if("compare")}>
          <Icon name={icons.git_compare_arrows}/>"Compare"
        </a>
        <a href="/amendments" aria-current={current_if("amendments")}>
          <Icon name={icons.scroll_text}/>"Amendments"
        </a>
        if @me.may_read_drafts {
          <a href="/drafts" aria-current={current_if("drafts")}>
            <Icon name={icons.file_pen_line}/>"Drafts"
          </a>
        }
        if @me.role is :admin {
          <a href="/people" aria-current={current_if("people")}>
            <Icon name={icons.users}/>"People"
          </a>
        }
      </nav>
      <div class="row"><AccountMenu me={@me}/></div>
    </header>
    <div>
      if @me.may_read_drafts and not @is_open { <OpeningNotice may_open={@me.may_decide}/> }
      children()
    </div>
  </div>
}

fn current_if(area: Str) -> Literal? {
  if (router.segments().first() else "") == area { "page" } else { none }
}

view AccountMenu(me: Profile) {
  <menus.Menu class="ghost" aria-label="Account">
    view label() {
      <Avatar name={me.name}/>
      <span class="wide-only">{me.name}<span class="muted">" · {me.role.label}"</span></span>
    }
    <menus.MenuLink href="/account">"Your account"</menus.MenuLink>
    <menus.MenuItem on.click={Server.sign_out("/")}>"Sign out"</menus.MenuItem>
  </menus.Menu>
}

// An input and its label. If what's typed is refused, Stet puts the reason after the label, inside
// the div.
pub view Field(label: Str, ...input) {<div><label>{label} <input .../></label></div>}

pub view FormButtons(accept: Str, is_ready: Bool = true, on.cancel) {
  <footer>
    <button type="button" on.click={on.cancel()}>"Cancel"</button>
    <button class="primary" disabled={not is_ready}>{accept}</button>
  </footer>
}

pub view ReasonField(hint: Str) {
  <div>
    <label>"Reason" <textarea name="reason" rows="2" placeholder={hint} required></textarea></label>
  </div>
}

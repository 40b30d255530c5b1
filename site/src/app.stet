// The page. Each screen is a view with an address. To add one, write it in a file of its own and
// import that file here.
import calls { CallError }
import site
import widgets/dialog
import ./draft_screen
import ./drafts_screen
import ./form_dialog
import ./compare_screen
import ./section_screen
import ./amendment_screen
import ./rulebook_screen
import ./layout { Layout }
import ./account_screen
import ./amendments_screen
import ./people_screen
import ./reset_screens
import ./together_screen
import ./sign_in { Welcome }

// So that Escape can't lose the typing in a dialog that's added later. Only admins send
// invitations.
claim never uses dialog.AlertDialog except [form_dialog.FormDialog, dialog.ConfirmDialog]
claim never uses dialog.Dialog except [people_screen.InviteDialog]

// The page's settings, which an ordinary app leaves as they are.
const config = site.Config {}

// This takes a screen's place if there's no such address, or if a query that the screen awaits is
// refused.
view ErrorPage(error: CallError) at else in Layout {
  // If a session has just ended, the layout is already offering a sign-in.
  if error.kind is :signed_out and not Server.session_ended {
    <Welcome/>
  } else {
    <main class="flow narrow">
      <h1>{error.message}</h1>
      <a href="/">"Go to the rulebook"</a>
    </main>
  }
}

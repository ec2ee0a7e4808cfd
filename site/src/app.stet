// Broken Nights Log. The rules are in rules/, the saved diary in store.stet, and each screen has a
// folder of its own.
import widgets/dialog
import widgets/toasts
import ./burden/screen as burden_screen
import ./calendar/screen as calendar_screen
import ./causes/screen as causes_screen
import ./layout { Layout }
import ./night/screen as night_screen
import ./policy/screen as policy_screen
import ./questions
import ./store
import ./team/screen as team_screen
import ./time_off/screen as time_off_screen
import ./time_off/statement

// Only a downloaded file can bring an erased diary back.
claim before store.erase() { dialog.confirm returned true }

// Later terms are said to be agreed to only after a yes.
claim before store.set_policy(_, _, agreed) { agreed.is_empty() or dialog.confirm returned true }

// No screen asks by itself, so none can miss that the sample came or went before the answer.
claim never uses dialog.confirm except [questions.confirm]
claim never uses toasts.show_with_button except [questions.offer_undo]

// Nothing is announced as done unless it was saved, or was copied.
claim before toasts.show(_, kind, _) {
  kind != :success or store.is_saved() returned true or Clipboard.write returned true
}

view NotFound() at else in Layout {
  <title>"Not found · Broken Nights Log"</title>
  <div class="empty">
    <h1>"There's nothing at this address"</h1>
    <a href="/">"Go to the latest night"</a>
  </div>
}

// A depot's record of wheel wear. The rules are in rules/, the state is in depot.stet and
// saving.stet, and each screen is in screens/.
import widgets/dialog
import ./saving
import ./screens/car
import ./screens/files
import ./screens/fleet
import ./screens/frame { Frame }
import ./screens/limits
import ./screens/spares

// The text of a book that couldn't be read is only discarded once staff have said yes.
claim before saving.discard_unread(_) { dialog.confirm returned true }

view NotFound() at else in Frame {
  <title>"Not found"</title>
  <div class="empty">
    <h1>"There's nothing at this address"</h1>
    <a class="button" href="/">"Back to the fleet"</a>
  </div>
}

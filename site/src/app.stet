// A depot's record of wheel wear. The rules are in rules/, the state is in depot.stet, and each
// screen is in screens/.
import ./screens/car
import ./screens/files
import ./screens/fleet
import ./screens/frame { Frame }
import ./screens/limits
import ./screens/spares

view NotFound() at else in Frame {
  <title>"Not found"</title>
  <div class="empty">
    <h1>"There's nothing at this address"</h1>
    <a class="button" href="/">"Back to the fleet"</a>
  </div>
}

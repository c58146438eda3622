// The choices that are picked out on the board, in any tab.
import ./planning
import ./reading
import ./selection
import ./tracing

// Escape does this, and so does opening another diagram. What's chosen in a form stays.
pub fn clear() {
  selection.clear()
  reading.close()
  tracing.choose(none, none)
  planning.open_route.close()
}

// Telling a press that's meant from the second half of a double click or tap.

const double_tap_ms = 500.0

var last_tap_ms: F64? = none

// A browser counts a mouse's clicks, but may report each of two quick taps as the first. So those
// go by the time since the last tap that was accepted.
pub fn accept(event: PointerEvent) -> Bool {
  if event.click_count > 1 { return false }
  if not (event.touch or event.pen) { return true }
  if @last_tap_ms is some(last) and event.time_stamp - last < double_tap_ms { return false }
  @last_tap_ms = event.time_stamp
  true
}

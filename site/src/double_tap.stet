// A tap that closes a dialog or opens a branch puts something else under the finger. The second
// half of a double tap wasn't meant for that, so it's dropped. A click counts as a tap here.
import browser
import ./point { Point }

const longest_pause_ms = 500.0

// How many pixels a finger may stray, and still mean the same place.
const widest_miss = 24.0

// `ms` is when it happened, which on a busy page can be well before it's handled.
data Tap { place: Point, ms: F64 }

// The latest tap, unless a key has been pressed since.
var latest: Tap? = none

// The latest tap that put something else in its place.
var first_half: Tap? = none

// Whether the press that's under way is its second half.
var is_dropping = false

// For a handler that takes away what was tapped. A key that runs that handler has no second half.
pub fn drop_second_half() { @first_half = @latest }

// Clicks are dropped for the whole page, but a handler of `on.pointerdown` has to ask this.
pub fn is_second_half(press: PointerEvent) -> Bool {
  first = @first_half else return false
  second = tap_of(press)
  second.ms - first.ms <= longest_pause_ms and second.place.distance(first.place) <= widest_miss
}

fn tap_of(event: PointerEvent) -> Tap {
  Tap { place: Point { x: event.client_x, y: event.client_y }, ms: event.time_stamp }
}

pub fn go_down(event: PointerEvent) { @is_dropping = is_second_half(event) }
pub fn go_up(event: PointerEvent) { @latest = tap_of(event) }

// These listeners capture, so they hear each event before anything in the page does.
pub fn listen() {
  window.on_keydown(_ => @latest = none, capture: true)
  window.on_mousedown(event => drop_if_second(event), capture: true)
  window.on_click(event => drop_if_second(event), capture: true)
}

// A mousedown would move the focus or select a word. A key's click has a `detail` of zero.
fn drop_if_second(event: MouseEvent) {
  if not @is_dropping or event.detail == 0 { return }
  event.prevent_default()
  event.stop_propagation()
  if event.type == "click" { @is_dropping = false }
}

// Touches of two or more fingers, anywhere on the page. It listens for touches and not pointers,
// since a finger's pointer is canceled as soon as the browser scrolls or zooms.
import browser

// The fingers that are still down, of a touch that has had two at once.
var pinch = List<Touch>()

// Calls back whenever a finger lands beside another, for as long as the caller's task lasts.
pub fn watch(on_pinch: later nonblocking fn()) {
  document.on_touchstart(event => {
    @pinch = if event.touches.size > 1 { event.touches } else { [] }
    if not @pinch.is_empty() { on_pinch() }
  })

  document.on_touchend(event => hear_lift(event))
  document.on_touchcancel(event => hear_lift(event))
}

fn hear_lift(event: TouchEvent) {
  if not @pinch.is_empty() { @pinch = event.touches }
}

// A finger doesn't count once what it landed on has left the page, since it won't be heard to lift.
pub fn are_pinching() -> Bool { @pinch.any(it => it.target.as<Node>()?.is_connected == true) }

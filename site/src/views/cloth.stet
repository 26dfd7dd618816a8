// The cloth on the printing table.
import browser
import ../paint/scenes { Scene }
import ../rules/layout { full_height, full_width }
import ../state/hand
import ../state/press
import ../state/workshop
import ./picture { Picture }
import ./report { Report }

// The canvas's width on the screen, in the device's own pixels.
var pixels = 0.0

fn watch_width(spread: HTMLElement) {
  ResizeObserver(_ => @pixels = F64(spread.client_width) * window.device_pixel_ratio)
    .observe(spread)
}

// This is none until the canvas has been measured.
fn scene() -> Scene? {
  if @pixels == 0.0 { return none }
  match press.print {
    some(print) => Scene.print(print, press.beat, @pixels)
    none => Scene.bench(hand.preview, @pixels)
  }
}

pub view Spread() {
  cloth = workshop.cloth

  <div
    class="spread"
    style.--ratio="{full_width(cloth) / full_height(cloth)}"
    style.--units="{full_width(cloth)}"
    on.mount={watch_width(element)}
  >
    <Picture
      scene={scene()}
      id="cloth"
      role="img"
      aria-label="{cloth.label}, {cloth.width} by {cloth.height}"
      // Unless it hears the mouse too, a browser gives its taps to any button near the finger.
      on.mousedown={}
      on.pointerdown={hand.press_cloth(event)}
      on.pointermove={hand.move(:cloth, event)}
      on.pointerup={hand.release(event)}
      on.pointercancel={hand.cancel()}
    />
    if press.print is none { <Report bench={hand.preview}/> }
  </div>
}

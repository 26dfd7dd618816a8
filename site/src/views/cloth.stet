// The cloth on the printing table.
import browser
import ../paint/scenes
import ../rules/layout { full_height, full_width }
import ../state/hand
import ../state/press
import ../state/workshop
import ./report { Report }

// The canvas's width on the screen, in the device's own pixels.
var pixels = 0.0

fn watch_width(canvas: HTMLCanvasElement) {
  ResizeObserver(_ => @pixels = F64(canvas.client_width) * window.device_pixel_ratio)
    .observe(canvas)
}

task repaint {
  run while @pixels > 0.0
  restart on @pixels, hand.preview, press.print, press.beat

  canvas = document.element("canvas#cloth")
  match press.print {
    some(print) => scenes.paint_print(canvas, @pixels, print, press.beat)
    none => scenes.paint_bench(canvas, @pixels, hand.preview)
  }
}

pub view Spread() {
  cloth = workshop.cloth

  <div
    class="spread"
    style.--ratio="{full_width(cloth) / full_height(cloth)}"
    style.--units="{full_width(cloth)}"
  >
    <canvas
      id="cloth"
      role="img"
      aria-label="{cloth.label}, {cloth.width} by {cloth.height}"
      on.mount={watch_width(element)}
      // Unless it hears the mouse too, a browser gives its taps to any button near the finger.
      on.mousedown={}
      on.pointerdown={hand.press_cloth(event)}
      on.pointermove={hand.move_from_cloth(event)}
      on.pointerup={hand.release(event)}
      on.pointercancel={hand.cancel()}
    ></canvas>
    if press.print is none { <Report bench={hand.preview}/> }
  </div>
}

// The cloth on the printing table.
import browser
import ../paint/scenes
import ../rules/layout { full_height, full_width }
import ../state/workshop
import ./report { Report }

// The canvas's width on the screen, in the device's own pixels.
var pixels = 0.0

fn watch_width(canvas: HTMLCanvasElement) {
  ResizeObserver(_ => @pixels = F64(canvas.client_width) * window.device_pixel_ratio)
    .observe(canvas)
}

task repaint {
  run while @pixels > 0.0
  restart on @pixels, workshop.bench

  scenes.paint(document.element("canvas#cloth"), @pixels, workshop.bench)
}

fn choose(event: PointerEvent) {
  scale = full_width(workshop.cloth) / event.width
  spot = layout.locate(workshop.cloth, event.x * scale, event.y * scale)
  workshop.move_to(workshop.bench.choose_at(spot.side, spot.along.floor().to_int_clamped(-99, 99)))
}

pub view Spread() {
  cloth = workshop.cloth

  <div
    class="spread"
    style.--ratio="{full_width(cloth) / full_height(cloth)}"
    style.--units="{full_width(cloth)}"
  >
    <canvas
      id="cloth"
      role="img"
      aria-label="{cloth.label}, {cloth.width} by {cloth.height}"
      on.mount={watch_width(element)}
      on.pointerdown={choose(event)}
    ></canvas>
    <Report bench={workshop.bench}/>
  </div>
}

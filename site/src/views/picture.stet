// Every canvas on the page is a Picture.
import browser
import ../paint/scenes { Scene }

// It's painted again whenever its scene changes, and when the browser has restarted its graphics,
// which wipes every canvas.
pub view Picture(scene: Scene?, ...canvas) {
  var canvas: HTMLCanvasElement? = none
  var restarts = 0

  task repaint {
    restart on scene, @canvas, @restarts

    scenes.paint(@canvas else return, scene else return)
  }

  <canvas
    on.mount={
      @canvas = element
      element.on_contextrestored(_ => @restarts += 1)
    }
    ...
  ></canvas>
}

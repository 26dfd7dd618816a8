import browser
import ./paint/scenes
import ./rules/borders { known_border }

view Page() {
  <main>
    <canvas
      id="cloth"
      role="img"
      aria-label="The cloth"
      on.mount={scenes.paint(element, 960.0, known_border(:tray))}
    ></canvas>
  </main>
}

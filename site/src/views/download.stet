// Saving a print as a PNG file.
import browser
import codec
import widgets/toasts
import ../paint/scenes
import ../rules/prints { Print }

const picture_pixels = 2400.0

pub fn save_picture(print: Print) {
  canvas = document.create_element("canvas")
  scenes.paint(canvas, :print(print, print.last_beat(), picture_pixels))
  picture =
    to_png(canvas) else return toasts.show("This browser couldn't make the picture.", kind: :error)
  Files.download(Files.from_bytes("{print.border.cloth.name}-cloth.png", "image/png", picture))
}

// Chromium only encodes a blob in its idle time, which can take many seconds on a busy machine. A
// data address is made at once, and a link gives its text.
fn to_png(canvas: HTMLCanvasElement) -> List<u8>? {
  link = document.create_element("a")
  link.href = canvas.to_data_url("image/png")
  address = link.href
  codec.from_base64(try address.strip_prefix("data:image/png;base64,"))
}

// Stamping the cloth. The border can't be changed for as long as there's a print on the table.
import ../rules/prints { Print }

const beat_ms = 220.0

pub var print: Print? = none
pub var beat = 0.0

pub live is_stamping = @print is some(print) and @beat < print.beats()

pub fn start(take next: Print) {
  @print = next
  @beat = 0.0
  if Window.matches_media("(prefers-reduced-motion: reduce)") { finish() }
}

pub fn finish() { @beat = @print?.beats() else 0.0 }

pub fn put_away() { @print = none }

task stamp {
  run while @is_stamping

  var last_frame = await Window.next_frame()
  loop {
    now = await Window.next_frame()

    // A hidden tab gets no frames, and no block should be skipped when it's shown again.
    @beat = min(@beat + min((now - last_frame) / beat_ms, 1.0), @print?.beats() else 0.0)
    last_frame = now
  }
}

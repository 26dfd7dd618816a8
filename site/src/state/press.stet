// Stamping the cloth. The border can't be changed for as long as there's a print on the table.
import ../rules/borders { Border }
import ../rules/prints { Print }
import ./sound

const beat_ms = 220.0

pub var print: Print? = none
pub var beat = 0.0

pub live is_stamping = @print is some(print) and @beat < print.last_beat()

pub fn start(take next: Print) {
  @print = next
  @beat = 0.0
  if Window.matches_media("(prefers-reduced-motion: reduce)") { finish() }
}

// Lays out a print that has already been stamped.
pub fn show(take finished: Print) {
  start(finished)
  finish()
}

pub fn finish() { @beat = @print?.last_beat() else 0.0 }

// Keeps any print, and its stamping, when the cloth's blocks are changed under this border.
pub fn carry_over(border: Border) {
  if @print is not none { @print = Print.of(border) }
}

pub fn put_away() { @print = none }

task stamp {
  run while @is_stamping

  var last_frame = await Window.next_frame()
  loop {
    now = await Window.next_frame()

    // A hidden tab gets no frames, and no block should be skipped when it's shown again.
    advance(min((now - last_frame) / beat_ms, 1.0))
    last_frame = now
  }
}

fn advance(beats: F64) {
  current = @print else return
  count_before = current.stamped_by(@beat).size
  @beat = min(@beat + beats, current.last_beat())
  if current.stamped_by(@beat).get(count_before) is some(fresh) {
    sound.thud(fresh.laid.block.length)
  }
}

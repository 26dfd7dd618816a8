// The thud of a block on the padded table.
import browser
import storage

live muting = storage.slot("muted", false)
pub live is_on = not @muting.value

// A browser allows sound only after a click or a key press, so this is made when it's first needed.
var audio: AudioContext? = none

pub fn toggle() { @muting.set(@is_on) }

// A longer block makes a deeper sound.
pub fn thud(block_length: Int) {
  if not @is_on { return }
  if @audio is none and window.supports("AudioContext") { @audio = AudioContext() }
  context = @audio else return
  (start, end) = (context.current_time, context.current_time + 0.16)

  tone = OscillatorNode(context, type: :triangle)
  tone.frequency.set_value_at_time(260 - 18 * block_length, start)
  tone.frequency.exponential_ramp_to_value_at_time(50, end)
  volume = GainNode(context)
  volume.gain.set_value_at_time(0.35, start)
  volume.gain.exponential_ramp_to_value_at_time(0.001, end)

  tone.connect(volume)
  volume.connect(context.destination)
  tone.start(start)
  tone.stop(end)
}

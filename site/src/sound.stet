// The page's few sounds, which are all sine waves.
import browser
import storage

live preference = storage.slot("sound", true)
pub live is_on = @preference.value

// A browser allows sound only after a click or a key press, so this is made for the first note.
var audio: AudioContext? = none

pub fn toggle() { @preference.set(not @is_on) }

// A shorter film pops at a higher pitch.
pub fn pop(film_length: F64) {
  pitch = 300.0 / (film_length + 0.3)
  play_note(pitch, 0.12, glide: 2.4)
}

// A soft note for each puff, up to a handful.
pub fn trickle(puffs: Int) {
  for i, pitch in [1046.5, 1174.7, 1318.5, 1568.0, 1760.0] {
    if i < puffs {
      play_note(pitch, 0.2, loudness: 0.025, delay: 0.15 + 0.06 * F64(i))
    }
  }
}

pub fn fanfare() {
  for i, pitch in [523.3, 659.3, 784.0, 1046.5] {
    play_note(pitch, 1.2, loudness: 0.09, delay: 0.11 * F64(i))
  }
}

fn play_note(pitch: F64, seconds: F64, glide: F64 = 1.0, loudness: F64 = 0.22, delay: F64 = 0.0) {
  if not @is_on { return }
  if @audio is none and window.supports("AudioContext") { @audio = AudioContext() }
  context = @audio else return

  start = context.current_time + delay
  tone = OscillatorNode(context)
  tone.frequency.set_value_at_time(pitch, start)
  tone.frequency.exponential_ramp_to_value_at_time(pitch * glide, start + seconds)

  volume = GainNode(context)
  volume.gain.set_value_at_time(loudness, start)
  volume.gain.exponential_ramp_to_value_at_time(0.001, start + seconds)

  tone.connect(volume)
  volume.connect(context.destination)
  tone.start(start)
  tone.stop(start + seconds)
}

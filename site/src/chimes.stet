// The game's sounds. Each strain has its own note, so a good dance plays a tune.
import browser
import storage
import ./rules/news { News }
import ./rules/water { Strain }

live muting = storage.slot("muted", false)
pub live is_muted = @muting.value

var audio: AudioContext? = none

// These are in hertz, on a pentatonic scale.
table note_of(strain: Strain) -> F64 {
  :seafoam   => 392.0
  :brimstone => 523.25
  :blush     => 440.0
  :rust      => 659.25
  :lagoon    => 587.33
  :orchid    => 880.0
}

// Some browsers allow sound only if it's set up during a press.
pub fn wake() {
  if @audio is none and window.supports("AudioContext") { @audio = AudioContext() }
}

pub fn toggle() { @muting.set(not @is_muted) }

// Only the first few items are played, one after another, so that a burst isn't loud.
pub fn ring_out(news: [News]) {
  for i, item in news[..min(news.size, 4)] {
    delay = 0.08 * F64(i)
    match item {
      :grew(strain, _) => ring(note_of(strain), note_of(strain), 0.9, delay)
      :eaten(strain, _) => ring(note_of(strain) / 2.0, note_of(strain), 0.12, delay)
      :burned(_) => ring(190.0, 70.0, 0.3, delay)
      :slipped => ring(700.0, 110.0, 1.2, delay)
    }
  }
}

fn ring(from: F64, to: F64, seconds: F64, delay: F64) {
  if @is_muted { return }
  Speaker.sound(from, to, seconds, delay)
}

// It's a port so that a test can listen.
pub port Speaker {
  // Plays a tone that slides from one pitch to another as it fades.
  sound(from: F64, to: F64, seconds: F64, delay: F64)
}

pub data WebAudio {}

pub WebAudio is Speaker {
  fn sound(self, from: F64, to: F64, seconds: F64, delay: F64) {
    start_tone(from, to, seconds, delay)
  }
}

fn start_tone(from: F64, to: F64, seconds: F64, delay: F64) {
  context = @audio else return
  start = context.current_time + delay
  tone = OscillatorNode(context, type: :triangle)
  tone.frequency.set_value_at_time(from, start)
  tone.frequency.exponential_ramp_to_value_at_time(to, start + seconds)
  volume = GainNode(context)
  volume.gain.set_value_at_time(0.001, start)
  volume.gain.exponential_ramp_to_value_at_time(0.07, start + 0.015)
  volume.gain.exponential_ramp_to_value_at_time(0.001, start + seconds)
  tone.connect(volume)
  volume.connect(context.destination)
  tone.start(start)
  tone.stop(start + seconds)
}

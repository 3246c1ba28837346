// The game's noises, which are all made from plain tones.
import browser
import ./saved

// A browser allows sound only after a click or a key press, so this is made for the first noise.
var audio: AudioContext? = none

// A tone slides from one pitch to another as it dies away.
data Tone {
  from: F64,
  to: F64,
  seconds: F64,
  volume: F64,
  delay: F64 = 0.0,
  is_rough: Bool = false,
}

fn play(tone: Tone) {
  if saved.is_muted or not window.supports("AudioContext") { return }
  if @audio is none { @audio = AudioContext() }
  context = @audio else return
  start = context.current_time + tone.delay
  end = start + tone.seconds

  voice = OscillatorNode(context, type: if tone.is_rough { :sawtooth } else { :triangle })
  voice.frequency.set_value_at_time(tone.from, start)
  voice.frequency.exponential_ramp_to_value_at_time(tone.to, end)
  loudness = GainNode(context)
  loudness.gain.set_value_at_time(tone.volume, start)
  loudness.gain.exponential_ramp_to_value_at_time(0.001, end)
  voice.connect(loudness)
  loudness.connect(context.destination)
  voice.start(start)
  voice.stop(end)
}

fn tune(pitches: [F64]) {
  for i, pitch in pitches {
    play(Tone { from: pitch, to: pitch, seconds: 0.45, volume: 0.12, delay: F64(i) * 0.1 })
  }
}

pub fn flick() {
  play(Tone { from: 420.0, to: 110.0, seconds: 0.16, volume: 0.25 })
}

pub fn bump(speed: F64) {
  play(Tone { from: 820.0, to: 260.0, seconds: 0.06, volume: min(0.35, 0.04 + speed / 1500.0) })
}

pub fn landing(is_hidden: Bool) {
  tune(if is_hidden { [659.3, 987.8] } else { [233.1, 196.0] })
}

pub fn fooled() { tune([523.3, 659.3, 784.0]) }

// Voices that are a little out of tune beat against each other, which makes the growl.
pub fn roar() {
  for pitch in [96.0, 113.0, 131.0, 197.0] {
    play(Tone { from: pitch, to: pitch * 0.55, seconds: 1.5, volume: 0.09, is_rough: true })
  }
}

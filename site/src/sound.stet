// A few notes for each cue, made by the browser's synthesizer.
import browser
import icons { Icon }
import storage
import ./rules/cues { Cue }

// The pitches are in hertz, and each note lasts `seconds`.
data Tune { pitches: List<F64>, seconds: F64 }

table tune(cue: Cue) -> Tune {
  :turning   => Tune { pitches: [294.0, 392.0], seconds: 0.12 }
  :good_clue => Tune { pitches: [523.0, 659.0, 784.0], seconds: 0.09 }
  :bad_clue  => Tune { pitches: [233.0, 220.0], seconds: 0.18 }
  :caught    => Tune { pitches: [311.0, 294.0, 277.0, 196.0], seconds: 0.3 }
  :bedtime   => Tune { pitches: [659.0, 523.0, 587.0, 392.0], seconds: 0.4 }
}

live muted = storage.slot("who-ate-the-cake-muted", false)
var audio: AudioContext? = none

// A browser only allows sound to begin in a click or a key press, so call this from one.
pub fn switch_on() {
  if @muted.value { return }
  if @audio is none and window.supports("AudioContext") { @audio = AudioContext() }
}

pub fn play(cue: Cue) {
  if not @muted.value { Speaker.play(cue) }
}

// It's a port so that a test can hear what the page plays.
pub port Speaker {
  play(cue: Cue)
}

pub data Synthesizer {}

pub Synthesizer is Speaker {
  fn play(self, cue: Cue) { synthesize(cue) }
}

fn synthesize(cue: Cue) {
  context = @audio else return
  Tune { pitches, seconds } = tune(cue)
  for i, pitch in pitches {
    ring(context, pitch, context.current_time + F64(i) * seconds, 2.5 * seconds)
  }
}

fn ring(context: AudioContext, pitch: F64, start: F64, seconds: F64) {
  tone = OscillatorNode(context, frequency: pitch, type: :triangle)
  volume = GainNode(context)
  volume.gain.set_value_at_time(0.18, start)
  volume.gain.exponential_ramp_to_value_at_time(0.001, start + seconds)
  tone.connect(volume)
  volume.connect(context.destination)
  tone.start(start)
  tone.stop(start + seconds)
}

fn toggle() {
  @muted.set(not @muted.value)
  switch_on()
}

pub view SoundButton() {
  <button
    class="ghost icon"
    aria-label={if @muted.value { "Turn sound on" } else { "Turn sound off" }}
    on.click={toggle()}
  >
    <Icon name={if @muted.value { icons.volume_x } else { icons.volume_2 }}/>
  </button>
}

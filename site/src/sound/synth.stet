// The speaker that the page really uses, which is made of Web Audio oscillators.
import browser
import ../rules/note { Note }
import ../rules/voices
import ./courtyard { Courtyard }
import ./speaker { Ensemble, Speaker }

const voice_loudness = 0.085
const release_seconds = 0.16

data Voice { volume: GainNode, oscillators: List<OscillatorNode> }

var opened: Courtyard? = none
var held = Map<Note, Voice>()

pub data Synth {}

pub Synth is Speaker {
  fn start(self, sung: Note, slide: Int, ensemble: Ensemble) { start_voice(sung, slide, ensemble) }

  fn stop(self, sung: Note) { stop_voice(sung) }

  fn chime(self, rung: Note) { ring_bell(rung) }
}

// A browser allows sound only after a click or a key press, so this waits for the first note.
// If it has no sound to give, the page plays in silence, and the next note tries again.
fn open() -> Courtyard? {
  if @opened is none and window.supports("AudioContext") {
    context = AudioContext() catch _ { return none }
    @opened = Courtyard(context)
  }

  yard = try @opened
  if yard.context.state != :running { wake(yard.context) }
  yard
}

// A phone suspends the sound for a call. If it won't resume yet, the next note tries again.
action wake(context: AudioContext) {
  overlap if running

  await context.resume() catch _ { return }
}

fn start_voice(sung: Note, slide: Int, ensemble: Ensemble) {
  yard = open() else return
  context = yard.context
  now = context.current_time
  volume = GainNode(context, gain: 0)
  volume.gain.set_target_at_time(voice_loudness, now, ensemble.attack)
  volume
    .connect(
      BiquadFilterNode(context, type: :peaking, frequency: ensemble.resonance, q: 1.5, gain: 5)
    )
    .connect(BiquadFilterNode(context, type: :lowpass, frequency: ensemble.brightness))
    .connect(StereoPannerNode(context, pan: F64(sung * 5 % 12) / 11.0 - 0.5))
    .connect(yard.entrance)

  // No two residents waver at quite the same rate.
  waver = OscillatorNode(context, frequency: 4.6 + 0.09 * F64(sung))
  vibrato = waver.connect(GainNode(context, gain: ensemble.vibrato))
  var oscillators = tones(context, sung, ensemble, volume)
  for tone in oscillators {
    vibrato.connect(tone.detune)
    tone.detune.set_value_at_time(-100 * slide, now)
    tone.detune.set_target_at_time(0, now + 0.03, 0.05)
  }

  oscillators.push(waver)
  for oscillator in oscillators { oscillator.start(now) }
  @held[sung] = Voice { volume, oscillators }
}

// Each octave has a true tone, and two fainter ones just off it, which make it sound like a group.
fn tones(
  context: AudioContext,
  sung: Note,
  ensemble: Ensemble,
  output: GainNode,
) -> List<OscillatorNode> {
  wave = PeriodicWave(context, imag: [0.0] + ensemble.harmonics(), disable_normalization: true)
  var made = List<OscillatorNode>()
  for octave in voices.octaves(sung) {
    for (offset, share) in [(0.0, 1.0), (1.0, 0.35), (-1.3, 0.3)] {
      frequency = voices.hertz(octave.key) * 2.0.pow(offset * ensemble.spread / 1200.0)
      tone = OscillatorNode(context, frequency: frequency, periodic_wave: wave)
      tone.connect(GainNode(context, gain: octave.loudness * share)).connect(output)
      made.push(tone)
    }
  }

  made
}

fn stop_voice(sung: Note) {
  voice = @held.swap_remove(sung) else return
  now = voice.volume.context.current_time
  voice.volume.gain.set_target_at_time(0, now, release_seconds)
  for oscillator in voice.oscillators { oscillator.stop(now + 7.0 * release_seconds) }
}

// A bell like a celesta's, whose high partials die away first.
fn ring_bell(rung: Note) {
  yard = open() else return
  now = yard.context.current_time
  for (multiple, loudness, fade) in [(1.0, 0.16, 0.45), (2.0, 0.05, 0.25), (4.0, 0.025, 0.08)] {
    tone = OscillatorNode(yard.context, frequency: voices.hertz(72 + rung) * multiple)
    volume = GainNode(yard.context, gain: 0)
    volume.gain.set_target_at_time(loudness, now, 0.003)
    volume.gain.set_target_at_time(0, now + 0.02, fade)
    tone.connect(volume).connect(yard.entrance)
    tone.start(now)
    tone.stop(now + 7.0 * fade)
  }
}

// Plays notes with Web Audio. It's behind a port, so that a test can listen.
import browser
import random
import ./notes { Note, Vowel }

pub port Speaker {
  play(notes: [Note])

  // Cuts off all that's playing, or waiting to.
  hush()

  // While the browser has the sound suspended, its clock stands still. Notes that are played
  // meanwhile wait, and all start together when it wakes.
  is_asleep() -> Bool
}

pub data WebSpeaker {}

pub WebSpeaker is Speaker {
  fn play(self, notes: [Note]) { play_notes(notes) }
  fn hush(self) { replace_mixer() }
  fn is_asleep(self) -> Bool { is_suspended() }
}

data Rig { context: AudioContext, mixer: GainNode, noise: AudioBuffer }

// A browser allows sound only after a click or a key press, so this is made for the first note.
var rig: Rig? = none

fn play_notes(notes: [Note]) {
  if @rig is none and window.supports("AudioContext") {
    context = AudioContext()
    @rig = Rig { context, mixer: new_mixer(context), noise: white_noise() }
  }

  if @rig is some(rig) {
    if is_suspended() { wake(rig.context) }
    now = rig.context.current_time + 0.02
    for note in notes { play_note(rig, note, now + note.at) }
  }
}

fn is_suspended() -> Bool { @rig is some(rig) and rig.context.state != :running }

// A phone suspends the sound when it's locked. If it won't resume, the next note asks again.
action wake(context: AudioContext) {
  overlap if running

  await context.resume() catch _ { return }
}

fn replace_mixer() {
  if edit @rig is some(rig) {
    rig.mixer.disconnect()
    rig.mixer = new_mixer(rig.context)
  }
}

fn new_mixer(context: AudioContext) -> GainNode {
  mixer = GainNode(context, gain: 1.3)
  mixer.connect(context.destination)
  mixer
}

fn white_noise() -> AudioBuffer {
  buffer = AudioBuffer(length: 4410, sample_rate: 44_100)
  var generator = random.new(7)
  buffer.copy_to_channel(List.filled_by(buffer.length, _ => F32(generator.float() * 2.0 - 1.0)), 0)
  buffer
}

fn play_note(rig: Rig, note: Note, start: F64) {
  context = rig.context
  end = start + note.length
  output = envelope(context, note, start)
  output.connect(rig.mixer)

  match note.timbre {
    :tone(frequency) => oscillator(context, :sine, frequency, start, end).connect(output)
    :chime(frequency) => oscillator(context, :triangle, frequency, start, end).connect(output)
    :vowel(vowel) => throat(context, vowel, start, end).connect(output)
    :hiss(frequency) => {
      source = AudioBufferSourceNode(context, buffer: rig.noise)
      source.start(start)
      band_pass(context, source, frequency, 1.5).connect(output)
    }
  }
}

// Every note fades in and out, or it would click.
fn envelope(context: AudioContext, note: Note, start: F64) -> GainNode {
  node = GainNode(context, gain: 0)
  end = start + note.length
  fade = if note.timbre is :vowel(_) { 0.03 } else { 0.005 }
  node.gain.set_value_at_time(0, start)
  node.gain.linear_ramp_to_value_at_time(note.volume, start + fade)
  if note.timbre is :chime(_) {
    node.gain.exponential_ramp_to_value_at_time(0.001, end)
  } else {
    node.gain.set_value_at_time(note.volume, end - 2.0 * fade)
    node.gain.linear_ramp_to_value_at_time(0, end)
  }

  node
}

fn oscillator(
  context: AudioContext,
  wave: OscillatorType,
  frequency: F64,
  start: F64,
  end: F64,
) -> OscillatorNode {
  node = OscillatorNode(context, frequency: frequency, type: wave)
  node.start(start)
  node.stop(end)
  node
}

fn throat(context: AudioContext, vowel: Vowel, start: F64, end: F64) -> BiquadFilterNode {
  buzz = oscillator(context, :sawtooth, vowel.pitch, start, end)
  buzz.frequency.set_value_at_time(vowel.pitch, start)
  buzz.frequency.linear_ramp_to_value_at_time(vowel.end_pitch, end)

  // A telephone has no bass.
  mouth =
    BiquadFilterNode(context, type: :highpass, frequency: if vowel.is_on_phone { 480 } else { 70 })
  for formant in [vowel.formants.0, vowel.formants.1] {
    // Sliding up to each resonance sounds like a mouth that's opening.
    resonance = band_pass(context, buzz, formant * 0.7, 4.0)
    resonance.frequency.set_target_at_time(formant, start, 0.025)
    resonance.connect(mouth)
  }

  mouth
}

fn band_pass(
  context: AudioContext,
  source: AudioNode,
  frequency: F64,
  sharpness: F64,
) -> BiquadFilterNode {
  filter = BiquadFilterNode(context, type: :bandpass, frequency: frequency, q: sharpness)
  source.connect(filter)
  filter
}

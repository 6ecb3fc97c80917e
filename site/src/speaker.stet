// Synthesizes the bells with Web Audio. Each stroke is a handful of sine waves that die away.
import browser
import random
import ./chime { Chime }
import ./pitch

pub port Speaker {
  ring(chimes: [Chime])

  // Fades out whatever is sounding, and drops whatever is still to come.
  hush()

  // The speaker's own clock, in seconds. It stands still while the browser holds the sound up, and
  // for good if there's no sound.
  time() -> F64
}

// `ratio` is a multiple of the note's frequency, and `fade` is the time constant of its decay.
data Partial { ratio: F64, level: F64, fade: F64 }

// The first two are slightly apart, so that they beat as cast bronze does. The last ones are brief
// and out of tune, and make the knock of the mallet.
const center_partials: List<Partial> = [
  Partial { ratio: 1.0, level: 0.8, fade: 0.48 },
  Partial { ratio: 1.004, level: 0.16, fade: 0.55 },
  Partial { ratio: 2.0, level: 0.2, fade: 0.35 },
  Partial { ratio: 2.76, level: 0.26, fade: 0.2 },
  Partial { ratio: 4.07, level: 0.12, fade: 0.12 },
  Partial { ratio: 5.4, level: 0.1, fade: 0.04 },
]

// A stroke near the edge is brighter, and doesn't last as long.
const edge_partials: List<Partial> = [
  Partial { ratio: 1.0, level: 0.78, fade: 0.42 },
  Partial { ratio: 1.005, level: 0.15, fade: 0.5 },
  Partial { ratio: 2.0, level: 0.14, fade: 0.3 },
  Partial { ratio: 3.01, level: 0.26, fade: 0.22 },
  Partial { ratio: 4.6, level: 0.15, fade: 0.1 },
  Partial { ratio: 6.8, level: 0.1, fade: 0.035 },
]

const loudness = 0.24
const attack_seconds = 0.004
const damping_fade = 0.04
const echo_seconds = 1.2
const echo_level = 0.3

// After this many time constants, a partial is too faint to hear.
const fades_until_silent = 7.0

// A browser allows sound only after a click or a key press, so the hall is made for the first note.
data Hall { context: AudioContext, entrance: GainNode }

var hall: Hall? = none

// Everything since the last hush goes through this, so that the next one can fade it all.
var fader: GainNode? = none

// The speaker's time when it was last given chimes.
var rung_at = 0.0

pub data WebAudio {}

pub WebAudio is Speaker {
  fn ring(self, chimes: [Chime]) { play(chimes) }

  fn hush(self) { fade_out() }

  fn time(self) -> F64 { current_time() }
}

fn current_time() -> F64 {
  room = @hall else return 0.0
  room.context.current_time
}

fn play(chimes: [Chime]) {
  if not window.supports("AudioContext") { return }
  room = @hall else build_hall()
  output = @fader else GainNode(room.context)
  output.connect(room.entrance)
  (@hall, @fader) = (room, output)
  wake(room.context)

  @rung_at = room.context.current_time
  for chime in chimes { strike(room.context, output, chime, @rung_at) }
}

fn fade_out() {
  output = @fader else return
  @fader = none

  // If the sound is standing still, a fade would wait for it, and let the first strokes through.
  now = output.context.current_time
  if now == @rung_at {
    output.disconnect()
  } else {
    output.gain.set_target_at_time(0, now, damping_fade)
    unplug(output)
  }
}

// Otherwise the browser would go on working out the rest of a tune that nobody can hear.
action unplug(output: GainNode) {
  overlap if running

  await sleep(1s)
  output.disconnect()
}

// A phone suspends a page's sound when it's locked, or takes a call.
action wake(context: AudioContext) {
  overlap if running

  await context.resume()
}

fn build_hall() -> Hall {
  context = AudioContext()
  entrance = GainNode(context, gain: loudness)
  echo = ConvolverNode(context, buffer: echo_of_a_clap(context))
  echo_volume = GainNode(context, gain: echo_level)
  limiter = DynamicsCompressorNode(context, threshold: -8, knee: 6, ratio: 12)
  entrance.connect(limiter)
  entrance.connect(echo)
  echo.connect(echo_volume)
  echo_volume.connect(limiter)
  limiter.connect(context.destination)
  Hall { context, entrance }
}

// Noise that dies away, and is different in each ear, sounds like a large room.
fn echo_of_a_clap(context: AudioContext) -> AudioBuffer {
  length = (context.sample_rate * echo_seconds).round().to_int() else panic("no sample rate")
  buffer = context.create_buffer(2, length, context.sample_rate)
  for channel in 0..2 {
    var noise = random.new(channel), samples = List<F32>()
    for at in 0..length {
      remaining = 1.0 - F64(at) / F64(length)
      samples.push(F32((noise.float() * 2.0 - 1.0) * remaining.pow(4.0)))
    }

    buffer.copy_to_channel(samples, channel)
  }

  buffer
}

fn strike(context: AudioContext, output: GainNode, chime: Chime, now: F64) {
  damper = GainNode(context)
  if chime.damped_at is some(time) { damper.gain.set_target_at_time(0, now + time, damping_fade) }
  panner = StereoPannerNode(context, pan: chime.pan)
  damper.connect(panner)
  panner.connect(output)

  start = now + chime.start
  for partial in if chime.is_center { center_partials } else { edge_partials } {
    tone = OscillatorNode(context, frequency: pitch.hertz(chime.pitch) * partial.ratio)
    envelope = GainNode(context, gain: 0)
    envelope.gain.set_value_at_time(0, start)
    envelope.gain.linear_ramp_to_value_at_time(partial.level, start + attack_seconds)
    envelope.gain.set_target_at_time(0, start + attack_seconds, partial.fade)
    tone.connect(envelope)
    envelope.connect(damper)
    tone.start(start)
    tone.stop(start + partial.fade * fades_until_silent)
  }
}

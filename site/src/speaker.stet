// Synthesizes the bells with Web Audio. Each stroke is a handful of sine waves that die away.
import browser
import random
import ./chime { Chime }
import ./pitch

// Every time is in seconds, by the speaker's own clock.
pub port Speaker {
  // Gets ready to sound, as each press that plays something has to. Returns the time.
  wake() -> F64

  // Sounds chimes that are no part of a performance.
  ring(chimes: [Chime])

  // Adds a round to the performance. What's still ringing from the round before is damped at
  // `first_silence`.
  add_round(start: F64, chimes: [Chime], first_silence: F64?)

  // Takes back each round that would start after that time, and its damping too.
  drop_rounds(after: F64)

  // Fades out whatever is sounding, and drops whatever is still to come.
  hush()

  // The clock stands still while the browser holds the sound up, and for good if there's no sound.
  time() -> F64
}

// Silences the speaker when the view that has this goes.
pub helper hush_on_leaving() {
  task wait_to_leave {
    _leaving = on_exit(() => Speaker.hush())
    await until false
  }
}

// `ratio` is a multiple of the note's frequency, and `fade` is the time constant of its decay.
data Partial { ratio: F64, level: F64, fade: F64 }

// The first two are slightly apart, so that they beat as cast bronze does. The last ones are brief
// and out of tune, and make the knock of the mallet.
const center_partials: List<Partial> = [
  Partial { ratio: 1.0, level: 0.8, fade: 0.48 },
  Partial { ratio: 1.004, level: 0.16, fade: 0.55 },
  Partial { ratio: 2.0, level: 0.2, fade: 0.35 },
  Partial { ratio: 2.76, level: 0.26, fade: 0.2 },
  Partial { ratio: 4.07, level: 0.12, fade: 0.12 },
  Partial { ratio: 5.4, level: 0.1, fade: 0.04 },
]

// A stroke near the edge is brighter, and doesn't last as long.
const edge_partials: List<Partial> = [
  Partial { ratio: 1.0, level: 0.78, fade: 0.42 },
  Partial { ratio: 1.005, level: 0.15, fade: 0.5 },
  Partial { ratio: 2.0, level: 0.14, fade: 0.3 },
  Partial { ratio: 3.01, level: 0.26, fade: 0.22 },
  Partial { ratio: 4.6, level: 0.15, fade: 0.1 },
  Partial { ratio: 6.8, level: 0.1, fade: 0.035 },
]

const loudness = 0.24
const attack_seconds = 0.004
const damping_fade = 0.04
const echo_seconds = 1.2
const echo_level = 0.3

// After this many time constants, a partial is too faint to hear.
const fades_until_silent = 7.0

// No partial rings for this long.
const longest_ring_seconds = 5.0

// A round's chimes share a volume, so that they can be damped or dropped together.
data Peal { start: F64, volume: GainNode }

data Hall {
  context: AudioContext,
  entrance: GainNode,
  woken_at: F64 = 0.0,
  // Everything since the last hush goes through this, so that the next one can fade it all.
  fader: GainNode? = none,
  // The rounds that are sounding or still to come, in order.
  rounds: List<Peal> = [],
}

// A browser allows sound only after a click or a key press, so this is made for the first note.
var hall: Hall? = none

pub data WebAudio {}

pub WebAudio is Speaker {
  fn wake(self) -> F64 {
    if speaker.hall is none and window.supports("AudioContext") { speaker.hall = build_hall() }
    edit room = speaker.hall else return 0.0
    resume(room.context)
    room.woken_at = room.context.current_time
    room.woken_at
  }

  fn ring(self, chimes: [Chime]) {
    edit room = speaker.hall else return
    _ = room.play(chimes)
  }

  fn add_round(self, start: F64, chimes: [Chime], first_silence: F64?) {
    edit room = speaker.hall else return
    if room.rounds.last() is some(before) and first_silence is some(time) {
      before.volume.gain.set_target_at_time(0, time, damping_fade)
    }

    volume = room.play(chimes)
    room.rounds.push(Peal { start, volume })

    // A performance may go on for hours, so the rounds that have died away are let go.
    now = room.context.current_time
    while room.rounds.size > 1 and room.rounds[1].start + longest_ring_seconds < now {
      room.rounds.remove(0).volume.disconnect()
    }
  }

  fn drop_rounds(self, after: F64) {
    edit room = speaker.hall else return
    for round in room.rounds {
      if round.start > after { round.volume.disconnect() }
    }

    room.rounds.retain(round => round.start <= after)
    if room.rounds.last() is some(last) { last.volume.gain.cancel_scheduled_values(0) }
  }

  fn hush(self) {
    edit room = speaker.hall else return
    output = room.fader.take() else return
    room.rounds.clear()

    // If the sound is standing still, a fade would wait for it, and let the first strokes through.
    now = room.context.current_time
    if now == room.woken_at {
      output.disconnect()
    } else {
      output.gain.set_target_at_time(0, now, damping_fade)
      unplug(output)
    }
  }

  fn time(self) -> F64 { speaker.hall?.context.current_time else 0.0 }
}

// Returns the volume that these chimes share.
fn Hall.play(edit self, chimes: [Chime]) -> GainNode {
  output = @fader else GainNode(@context)
  output.connect(@entrance)
  @fader = output
  volume = GainNode(@context)
  volume.connect(output)
  for chime in chimes { strike(@context, volume, chime) }
  volume
}

// Otherwise the browser would go on working out the rest of a tune that nobody can hear.
action unplug(output: GainNode) {
  overlap if running

  await sleep(1s)
  output.disconnect()
}

// A phone suspends a page's sound when it's locked, or takes a call.
action resume(context: AudioContext) {
  overlap if running

  await context.resume()
}

fn build_hall() -> Hall {
  context = AudioContext()
  entrance = GainNode(context, gain: loudness)
  echo = ConvolverNode(context, buffer: echo_of_a_clap(context))
  echo_volume = GainNode(context, gain: echo_level)
  limiter = DynamicsCompressorNode(context, threshold: -8, knee: 6, ratio: 12)
  entrance.connect(limiter)
  entrance.connect(echo)
  echo.connect(echo_volume)
  echo_volume.connect(limiter)
  limiter.connect(context.destination)
  Hall { context, entrance }
}

// Noise that dies away, and is different in each ear, sounds like a large room.
fn echo_of_a_clap(context: AudioContext) -> AudioBuffer {
  length = (context.sample_rate * echo_seconds).round().to_int() else panic("no sample rate")
  buffer = context.create_buffer(2, length, context.sample_rate)
  for channel in 0..2 {
    var noise = random.new(channel), samples = List<F32>()
    for at in 0..length {
      remaining = 1.0 - F64(at) / F64(length)
      samples.push(F32((noise.float() * 2.0 - 1.0) * remaining.pow(4.0)))
    }

    buffer.copy_to_channel(samples, channel)
  }

  buffer
}

fn strike(context: AudioContext, output: GainNode, chime: Chime) {
  damper = GainNode(context)
  if chime.damped_at is some(time) { damper.gain.set_target_at_time(0, time, damping_fade) }
  panner = StereoPannerNode(context, pan: chime.pan)
  damper.connect(panner)
  panner.connect(output)

  start = chime.start
  for partial in if chime.is_center { center_partials } else { edge_partials } {
    tone = OscillatorNode(context, frequency: pitch.hertz(chime.pitch) * partial.ratio)
    envelope = GainNode(context, gain: 0)
    envelope.gain.set_value_at_time(0, start)
    envelope.gain.linear_ramp_to_value_at_time(partial.level, start + attack_seconds)
    envelope.gain.set_target_at_time(0, start + attack_seconds, partial.fade)
    tone.connect(envelope)
    envelope.connect(damper)
    tone.start(start)
    tone.stop(start + partial.fade * fades_until_silent)
  }
}

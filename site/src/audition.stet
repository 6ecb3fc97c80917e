// Hear it, which plays the tune that's being written.
import ./chime
import ./draft { Draft }
import ./speaker { Speaker, hush_on_leaving }
import ./tune

const lead_in = 100ms

// How long the bells are given to die away, once the last note has had its length.
const ring_out = 1900ms

pub helper audition() {
  live _hushes = hush_on_leaving()
  pub live is_playing = play_for.running

  // It stops what was playing, even if this draft is refused.
  pub fn play(draft: Draft) {
    stop()
    (melody, tempo) = (draft.tune(), draft.beats_a_minute())
    start = Speaker.wake() + lead_in.float_seconds()
    Speaker.ring(chime.of_tune(melody, tune.seconds_per_tick(tempo), start))

    length = 1m * melody.ticks.size / (tempo * tune.ticks_per_beat)
    play_for(lead_in + length + ring_out)
  }

  pub fn stop() {
    play_for.stop()
    Speaker.hush()
  }

  action play_for(time: Duration) {
    restart if running

    await sleep(time)
  }
}

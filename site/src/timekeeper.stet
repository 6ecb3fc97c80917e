// How far a performance has got, by the speaker's clock once there's sound. The page can't know
// whether there ever will be, so the ringers wait a little for it, and then go by the page's clock.

const longest_wait = 2s

// `head_start` is how far the ringers are ahead of the speaker's clock, for having gone on alone.
pub type Phase = waiting | alone | with_sound(head_start: Duration)

// What has to be done about the sound: drop it all, or play the rest from where the ringers are.
pub type Signal = give_up | join_in

pub type Timekeeper { pub readonly phase: Phase, pub readonly elapsed: Duration }
  claim @elapsed >= 0s and if @phase is :waiting { @elapsed == 0s }
  // Whatever the clocks say, a performance never goes backward.
  claim every method { @elapsed >= (old self).elapsed }

pub fn Timekeeper.new() -> Timekeeper {
  claim result.phase is :waiting

  Timekeeper { phase: :waiting, elapsed: 0s }
}

// `passed` and `heard` are how far the page's clock and the speaker's have gone since the press.
pub fn Timekeeper.advance(edit self, passed: Duration, heard: Duration) -> Signal? {
  // The ringers wait for two seconds, and no longer. Sound that has started by then loses nothing.
  claim if old @phase is :waiting {
    @phase
      == if heard > 0s { Phase.with_sound(0s) } else if passed < 2s { :waiting } else { :alone }
  }

  claim if old @phase is :alone { (@phase is :with_sound(_)) == (heard > 0s) }
  claim if old @phase is not :waiting { @phase is not :waiting }
  claim if @phase is :alone or result is some(:join_in) {
    @elapsed == max(old @elapsed, passed - 2s)
  }

  // Once there's sound they keep in step with it, and so wait whenever it does.
  claim if old @phase is :with_sound(_) { @phase == old @phase }
  claim if @phase is :with_sound(head_start) { @elapsed == max(old @elapsed, head_start + heard) }

  // Sound that the ringers have left behind is always dropped, and given afresh when it comes.
  claim (result is some(:give_up)) == (old @phase is :waiting and @phase is :alone)
  claim (result is some(:join_in)) == (old @phase is :alone and @phase is :with_sound(_))

  match @phase {
    :with_sound(head_start) => @elapsed = max(@elapsed, head_start + heard)
    :waiting if heard > 0s => (@phase, @elapsed) = (:with_sound(0s), heard)
    :waiting => {
      if passed < longest_wait { return none }
      (@phase, @elapsed) = (:alone, passed - longest_wait)
      return :give_up
    }
    :alone => {
      @elapsed = max(@elapsed, passed - longest_wait)
      if heard > 0s {
        @phase = :with_sound(@elapsed - heard)
        return :join_in
      }
    }
  }

  none
}

// The speaker that page tests have, and what they should hear of Twinkle.
import test_tabs { wait }
import ./chime { Chime }
import ./pitch
import ./speaker { Speaker }

with Speaker = FakeSpeaker {}

// `round` is when its round starts, if it's part of a performance.
pub data Stroke { chime: Chime, round: F64? = none, silenced_at: F64? = none }

// Its clock stands still until a test moves it, as in a browser that has no sound. `strokes` has
// all that has been heard, or is still to be.
pub shared type FakeSpeaker { pub clock: Duration = 7s, pub strokes: List<Stroke> = [] }

pub FakeSpeaker is Speaker {
  fn wake(self) -> F64 { @time() }

  fn ring(edit self, chimes: [Chime]) {
    expect chimes.all(chime => chime.start >= @time())
    for chime in chimes { @strokes.push(Stroke { chime }) }
  }

  fn add_round(edit self, start: F64, chimes: [Chime], first_silence: F64?) {
    expect chimes.all(chime => chime.start > @time() - 0.000001)
    if @strokes.filter_map(stroke => stroke.round).last() is some(before) {
      for edit stroke in @strokes {
        if stroke.round == before { stroke.silenced_at = first_silence }
      }
    }

    for chime in chimes { @strokes.push(Stroke { chime, round: start }) }
  }

  fn drop_rounds(edit self, after: F64) {
    now = @time()
    @strokes.retain(stroke => {
      stroke.round is not some(start) or start <= after or stroke.chime.start <= now
    })
  }

  fn hush(edit self) {
    now = @time()
    @strokes.retain(stroke => stroke.chime.start <= now)
  }

  fn time(self) -> F64 { @clock.float_seconds() }
}

const longest_step = 500ms

// Lets time pass, with the sound running.
pub fn listen(time: Duration) {
  var left = time
  while left > 0s {
    step = min(left, longest_step)
    Speaker.clock += step
    wait(step)
    left -= step
  }
}

pub fn chimes_heard() -> List<Chime> {
  now = Speaker.time()
  Speaker.strokes.map(stroke => stroke.chime).filter(chime => chime.start <= now)
}

pub fn has_more_to_come() -> Bool { chimes_heard().size < Speaker.strokes.size }

pub fn names_of(chimes: [Chime]) -> Text { chimes.map(chime => pitch.name(chime.pitch)).join(" ") }

// Twinkle's notes, each after its beat, which is counted from 1 as it is in the score. The tune has
// 16 beats, and 104 to the minute. Its first rack leaves out three notes.
pub const whole_tune = "1:C4 2:C4 3:G4 4:G4 5:A4 6:A4 7:G4 9:F4 10:F4 11:E4 12:E4 13:D4 14:D4 15:C4"
pub const in_reach = "1:C4 2:C4 5:A4 6:A4 7:G4 9:F4 10:F4 11:E4 12:E4 13:D4 14:D4"

// How many beats after the first note one of those comes.
pub fn beats_before(note: Str) -> Int { (note.cut(':').0.to_int() else panic("no beat")) - 1 }

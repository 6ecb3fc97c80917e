// Performances whose sound is slow to start.
import random
import test_tabs { BrowserTab, css, open_tab, wait }
import ./chime { Chime }
import ./page_helpers { names_of, playhead_of }
import ./speaker { Speaker }

with test_tabs, Speaker = SlowSpeaker {}

// Its clock moves only in `listen`. `due` has each chime that's still to come, with its time, and
// `heard` has those that have come, each with the beat that the playhead was on just then.
shared type SlowSpeaker {
  seconds: F64 = 7.0,
  due: List<(F64, Text)> = [],
  heard: List<Text> = [],
  playhead: F64 = 0.0,
}

SlowSpeaker is Speaker {
  fn ring(edit self, chimes: [Chime]) {
    for chime in chimes { @due.push((@seconds + chime.start, names_of([chime]))) }
  }

  fn begin_rounds(self) -> F64 { @seconds }

  fn add_round(edit self, _start: F64, chimes: [Chime], _first_silence: F64?) {
    for chime in chimes { @due.push((chime.start, names_of([chime]))) }
  }

  fn drop_rounds(self, _after: F64) { panic("these performances don't repeat") }

  fn hush(edit self) { @due.clear() }

  fn time(self) -> F64 { @seconds }
}

const frame = 250ms
const notes_in_reach = "1:C4 2:C4 5:A4 6:A4 7:G4 9:F4 10:F4 11:E4 12:E4 13:D4 14:D4"
const whole_tune = "1:C4 2:C4 3:G4 4:G4 5:A4 6:A4 7:G4 9:F4 10:F4 11:E4 12:E4 13:D4 14:D4 15:C4"

// Lets time pass, with the sound running or not. The playhead must never go back meanwhile.
fn listen(tab: BrowserTab, time: Duration, is_sounding: Bool) {
  for _ in 0..time / frame {
    if is_sounding { Speaker.seconds += frame.float_seconds() }
    wait(frame)
    if tab.count(css(".playhead")) > 0 {
      playhead = playhead_of(tab)
      expect playhead >= Speaker.playhead
      Speaker.playhead = playhead
    }

    now = Speaker.seconds
    for (at, note) in Speaker.due.filter(((at, _)) => is_sounding and at <= now) {
      beats = Speaker.playhead / 2.0 - (now - at) / 60.0 * 104.0
      expect (beats - beats.round()).abs() < 0.005
      Speaker.heard.push("{(beats + 1.0).to_fixed(0)}:{note}")
    }

    Speaker.due.retain(((at, _)) => not is_sounding or at > now)
  }
}

fn start_slowly(button: Str) -> BrowserTab {
  tab = open_tab("/")
  tab.set_frame_rate(1s / frame)
  tab.click(button)
  tab
}

test "the ringers wait for sound that takes 1.5 seconds, and no note is lost" {
  set_time_limit(120s)
  tab = start_slowly("Perform")
  always(() => tab.count(css(".glow")) == 0, () => listen(tab, 1500ms, false))
  expect playhead_of(tab) == 0.0
  listen(tab, 11s, true)
  expect Speaker.heard.join(" ") == notes_in_reach and tab.is_visible("Perform")
}

test "sound that takes 6 seconds joins in where the ringers have got to" {
  set_time_limit(120s)
  tab = start_slowly("Perform")
  listen(tab, 6s, false)
  listen(tab, 7s, true)
  expect Speaker.heard.join(" ") == "9:F4 10:F4 11:E4 12:E4 13:D4 14:D4"
  expect tab.is_visible("Perform")
}

test "after Stop, nothing is heard when the sound starts" {
  set_time_limit(120s)
  tab = start_slowly("Perform")
  listen(tab, each(1s, 3s), false)
  tab.click("Stop")
  listen(tab, 3s, false)
  listen(tab, 3s, true)
  expect Speaker.heard.is_empty() and Speaker.due.is_empty()
  expect tab.is_visible("Perform") and tab.count(css(".playhead")) == 0
}

// Ringers who give up after two seconds get to the first note 0.4 s later.
fn beats_played_alone(time: Duration) -> F64 { (time - 2400ms).float_seconds() / 60.0 * 104.0 }

// The notes whose beats are still to come, for ringers who have had no sound for that long.
fn notes_left(notes: Str, time: Duration) -> Text {
  notes.words()
    .list()
    .filter(
      note => (note.cut(':').0.to_float() else panic("no beat")) - 1.0 >= beats_played_alone(time)
    )
    .join(" ")
}

// Each run takes Chromium several seconds, so there's one for each stretch of delays.
test "whenever the sound starts, the playhead never goes back, and each later note is heard as it's struck" {
  set_time_limit(120s)
  (seed, button, notes) =
    each((1, "Perform", notes_in_reach), (2, "Hear the whole tune", whole_tune))
  (least, most) = each((2, 7), (8, 10), (11, 40))
  var rng = random.new(seed + least)
  delay = frame * rng.between(least, most)
  tab = start_slowly(button)
  listen(tab, delay, false)

  // The playhead may be 0.1 s behind, which is 0.17 beats.
  expect 0.0 <= max(beats_played_alone(delay), 0.0) - Speaker.playhead / 2.0 + 0.005 < 0.18
  while tab.count(css(".playhead")) > 0 {
    listen(tab, frame * rng.between(1, 16), true)
    held_at = Speaker.playhead
    listen(tab, frame * rng.between(1, 3), false)
    expect Speaker.playhead == held_at
  }

  // It can take the page that long to notice the sound.
  expect [notes_left(notes, delay), notes_left(notes, delay + 100ms)].has(Speaker.heard.join(" "))
  expect Speaker.due.is_empty()
}

test "the same goes for a tab that's hidden while it waits" {
  tab = start_slowly("Perform")
  tab.hide()
  wait(6s)
  expect Speaker.due.is_empty()
  Speaker.seconds += 0.1
  wait(100ms)
  tab.show()
  listen(tab, 2s, true)
  expect Speaker.heard.join(" ") == "9:F4 10:F4"
}

// Performances whose sound is slow to start.
import random
import test_tabs { BrowserTab, css, open_tab, wait }
import ./fake_speaker {
  FakeSpeaker, beats_before, chimes_heard, has_more_to_come, in_reach, listen, names_of, whole_tune,
}
import ./page_helpers { playhead_of }
import ./speaker { Speaker }

with test_tabs, Speaker = FakeSpeaker {}

const frame = 250ms

// `heard` has each note that has sounded, after the beat that the playhead was on just then.
data Audience { tab: BrowserTab, playhead: F64 = 0.0, heard: List<Text> = [] }

fn start_slowly(button: Str) -> Audience {
  tab = open_tab("/")
  tab.set_frame_rate(1s / frame)
  tab.click(button)
  Audience { tab }
}

// Looks at each frame, with the sound running or not. The playhead must never go back meanwhile.
fn Audience.watch(edit self, time: Duration, is_sounding: Bool) {
  for _ in 0..time / frame {
    if is_sounding { listen(frame) } else { wait(frame) }
    if @tab.count(css(".playhead")) > 0 {
      playhead = playhead_of(@tab)
      expect playhead >= @playhead
      @playhead = playhead
    }

    for chime in chimes_heard()[@heard.size..] {
      beats = @playhead / 2.0 - (Speaker.time() - chime.start) / 60.0 * 104.0
      expect (beats - beats.round()).abs() < 0.005
      @heard.push("{(beats + 1.0).to_fixed(0)}:{names_of([chime])}")
    }
  }

  expect Speaker.drop_rounds.calls.is_empty()
}

test "the ringers wait for sound that takes 1.5 seconds, and no note is lost" {
  set_time_limit(120s)
  var audience = start_slowly("Perform")
  tab = copy audience.tab
  always(() => tab.count(css(".glow")) == 0, () => audience.watch(1500ms, false))
  expect playhead_of(audience.tab) == 0.0
  audience.watch(11s, true)
  expect audience.heard.join(" ") == in_reach and audience.tab.is_visible("Perform")
}

test "sound that takes 6 seconds joins in where the ringers have got to" {
  set_time_limit(120s)
  var audience = start_slowly("Perform")
  audience.watch(6s, false)
  audience.watch(7s, true)
  expect audience.heard.join(" ") == "9:F4 10:F4 11:E4 12:E4 13:D4 14:D4"
  expect audience.tab.is_visible("Perform")
}

test "after Stop, nothing is heard when the sound starts" {
  set_time_limit(120s)
  var audience = start_slowly("Perform")
  audience.watch(each(1s, 3s), false)
  audience.tab.click("Stop")
  audience.watch(3s, false)
  audience.watch(3s, true)
  expect audience.heard.is_empty() and not has_more_to_come()
  expect audience.tab.is_visible("Perform") and audience.tab.count(css(".playhead")) == 0
}

// Ringers who give up after two seconds get to the first note 0.4 s later.
fn beats_played_alone(time: Duration) -> F64 { (time - 2400ms).float_seconds() / 60.0 * 104.0 }

// The notes whose beats are still to come, for ringers who have had no sound for that long.
fn notes_left(notes: Str, time: Duration) -> Text {
  notes.words().list().filter(note => F64(beats_before(note)) >= beats_played_alone(time)).join(" ")
}

// Each run takes Chromium several seconds, so there's one for each stretch of delays.
test "whenever the sound starts, the playhead never goes back, and each later note is heard as it's struck" {
  set_time_limit(120s)
  (seed, button, notes) = each((1, "Perform", in_reach), (2, "Hear the whole tune", whole_tune))
  (least, most) = each((2, 7), (8, 10), (11, 40))
  var rng = random.new(seed + least)
  delay = frame * rng.between(least, most)
  var audience = start_slowly(button)
  audience.watch(delay, false)

  // The playhead may be 0.1 s behind, which is 0.17 beats.
  expect 0.0 <= max(beats_played_alone(delay), 0.0) - audience.playhead / 2.0 + 0.005 < 0.18
  while audience.tab.count(css(".playhead")) > 0 {
    audience.watch(frame * rng.between(1, 16), true)
    held_at = audience.playhead
    audience.watch(frame * rng.between(1, 3), false)
    expect audience.playhead == held_at
  }

  // It can take the page that long to notice the sound.
  expect [notes_left(notes, delay), notes_left(notes, delay + 100ms)].has(audience.heard.join(" "))
  expect not has_more_to_come()
}

test "the same goes for a tab that's hidden while it waits" {
  var audience = start_slowly("Perform")
  audience.tab.hide()
  wait(6s)
  expect not has_more_to_come()
  listen(100ms)
  audience.tab.show()
  audience.watch(2s, true)
  expect audience.heard.join(" ") == "9:F4 10:F4"
}

import random
import test_tabs { BrowserTab, css, open_tab, wait }
import ./fake_speaker { FakeSpeaker, names_of }
import ./page_helpers { playhead_of, position_of, tally }

with test_tabs, Speaker = FakeSpeaker {}

// The first tune has 104 beats a minute.
const beat = 577ms

// If the sound never starts, the ringers wait two seconds for it, and then 0.4 s as always.
const lead_in = 2400ms

test "a performance leaves out the silent notes, and the whole tune has them all" {
  tab = open_tab("/")
  tab.click("Perform")
  tab.click("Hear the whole tune")
  expect Speaker.add_round.calls.map(call => names_of(call.args.chimes))
    == ["C4 C4 A4 A4 G4 F4 F4 E4 E4 D4 D4", "C4 C4 G4 G4 A4 A4 G4 F4 F4 E4 E4 D4 D4 C4"]

  expect (Speaker.add_round.calls[0].args.chimes[2].start - Speaker.time()).to_fixed(2) == "2.71"
  wait(lead_in + beat * 4 + 100ms)
  expect tab.name_of(css(".note.current")) == "A4 on beat 5, Jade"
  expect position_of(tab, "amber") == 0.0 and tab.count(css(".glow")) == 0
}

test "the ringer, the bell and the score agree with the sound" {
  tab = open_tab("/")
  tab.click("Perform")
  wait(lead_in + beat * 6 + 50ms)
  expect tab.name_of(css(".note.current")) == "G4 on beat 7, Amber"
  expect 2.85 < position_of(tab, "amber") <= 3.0
  expect tab.count(css("li:nth-child(4) .glow.by-amber")) == 1
  expect tab.count(css(".glow.by-amber")) == 1
}

test "nobody on the screen moves more than a place in a beat, and the performance ends by itself" {
  tab = open_tab("/")
  tab.set_frame_rate(10)
  tab.click("Perform")
  var amber = position_of(tab, "amber"), jade = position_of(tab, "jade"), walked = 0.0
  for _ in 0..22 {
    wait(500ms)
    (amber_now, jade_now) = (position_of(tab, "amber"), position_of(tab, "jade"))
    expect max((amber_now - amber).abs(), (jade_now - jade).abs()) <= 0.87
    walked += (amber_now - amber).abs()
    (amber, jade) = (amber_now, jade_now)
    if tab.is_visible(css(".note.current:last-child")) { break }
  }

  expect walked > 5.0
  wait(2s)
  expect tab.is_visible("Perform") and tab.count(css(".playhead")) == 0
}

test "Stop, or a change to the rack, ends the sound and the picture" {
  tab = open_tab("/")
  tab.click("Perform")
  wait(1s)
  expect tab.count(css(".playhead")) == 1
  hushes = Speaker.hush.calls.size
  tab.click(each("Stop", "Turn the C4–E4 bell"))
  expect Speaker.hush.calls.size == hushes + 1
  expect tab.is_visible("Perform") and tab.count(css(".playhead")) == 0
}

test "so do undoing, redoing and starting over" {
  tab = open_tab("/")
  tab.click("Turn the C4–E4 bell")
  tab.click("Turn the F4–A4 bell")
  tab.click("Undo")
  tab.click("Perform")
  expect tab.is_visible("Stop")
  hushes = Speaker.hush.calls.size
  tab.click(each("Undo", "Redo", "Start over"))
  expect Speaker.hush.calls.size == hushes + 1 and tab.is_visible("Perform")
}

test "the tally, the score and the sound agree, whichever ringer is the quicker" {
  tab = open_tab("/?tune={each("frere-jacques", "korobeiniki", "air-1")}")
  tab.click("Perform")
  (notes, silent) = (tab.count(css(".note")), tab.count(css(".note.silent")))
  expect tally(tab) == "{silent} silent of {notes} notes"
  expect names_of(Speaker.add_round.calls[0].args.chimes)
    == tab.texts(css(".note:not(.silent)")).join(" ")
}

test "the picture catches up with the sound after the tab was hidden" {
  tab = open_tab("/")
  tab.click("Perform")
  tab.hide()
  wait(lead_in + beat * 8)
  tab.show()
  wait(100ms)
  expect tab.name_of(css(".note.current")) == "F4 on beat 9, Amber"
}

test "pressing a note shows that moment and explains it, until the rack changes" {
  tab = open_tab("/")
  tab.click("Perform")
  tab.click("G4 on beat 3, silent")
  wait(2s)
  expect tab.texts(css(".caption")) == [
    "G4 on beat 3 is silent. To get there from C4, Amber would have to walk 3 places in 1 beat.",
  ]

  expect position_of(tab, "amber") == 1.0 and tab.texts(css(".voice.missed")) == ["G4"]
  expect Speaker.ring.calls.is_empty() and Speaker.add_round.calls.size == 1
  tab.click("A4 on beat 5, Jade")
  expect names_of(Speaker.ring.calls[0].args.chimes) == "A4"
  expect tab.count(css(".voice.missed")) == 0
  tab.click("Turn the F4–A4 bell")
  expect tab.has_text(css(".caption"), "Hang the bells so that no note is missed.")
}

test "holding P down doesn't stop the performance that it began" {
  tab = open_tab("/")
  tab.key_down("p")
  tab.key_repeat("p")
  tab.key_up("p")
  expect tab.is_visible("Stop") and Speaker.add_round.calls.size == 1
}

test "at one of Jade's notes, Jade is at its bell, and only Jade's mallet has swung" {
  tab = open_tab("/")
  tab.click("A4 on beat 6, Jade")
  expect position_of(tab, "jade") == 1.0 and position_of(tab, "amber") == 3.0
  expect tab.count(css(".by-jade g[transform*='rotate(188']")) == 1
  expect tab.count(css(".by-amber g[transform*='rotate(6']")) == 1
  expect tab.bounding_box(css(".playhead")).overlaps(tab.bounding_box(css(".note.current")))

  // From there Jade goes straight to the E, which is the leftmost bell.
  walk = tab.attribute(css(".walk.by-jade"), "points") else ""
  expect walk.contains("9,2 10,2 11,1 12,0 13,0")
}

// Each run takes Chromium a second or two, so there are only a few seeds.
test "however the sound is held up, the picture keeps with it to the end" {
  set_time_limit(120s)
  var rng = random.new(each(0..4)), heard = 0
  tab = open_tab("/")
  tab.set_frame_rate(2)
  tab.click(each("Perform", "Hear the whole tune"))
  while heard <= 104 {
    (goes_on, held_up) = (rng.between(1, 30), rng.between(0, 60))
    Speaker.clock += 100ms * goes_on
    heard += goes_on
    wait(100ms * (goes_on + held_up) + 500ms)

    // The tune's 16 beats begin after 0.4 s, and it has rung out after 10.43 s.
    if heard <= 104 {
      beats = (F64(heard - 4) / 600.0 * 104.0).clamp(0.0, 16.0)
      expect (playhead_of(tab) - 2.0 * beats).abs() < 0.01
    } else {
      expect tab.count(css(".playhead")) == 0
    }
  }
}

test "if the sound never starts, the picture plays without it, and it can't start afterward" {
  tab = open_tab("/")
  tab.set_frame_rate(2)
  tab.click("Perform")
  hushes = Speaker.hush.calls.size
  wait(1900ms)
  expect playhead_of(tab) == 0.0 and Speaker.hush.calls.size == hushes
  wait(1100ms)
  expect playhead_of(tab) > 0.0 and Speaker.hush.calls.size == hushes + 1
  wait(9s)
  expect tab.is_visible("Stop") and playhead_of(tab) == 32.0
  wait(1s)
  expect tab.is_visible("Perform") and Speaker.add_round.calls.size == 1
}

test "a ringer isn't shown striking a bell that has slid into another's place" {
  tab = open_tab("/")
  tab.click("Perform")
  tab.press_in("Move the C4–E4 bell", "space")
  tab.press("right")
  wait(lead_in + 50ms)
  expect tab.is_visible("Perform") and tab.count(css(".glow")) == 0
}

fn is_amber_at_the_lit_bell(tab: BrowserTab) -> Bool {
  bell = tab.bounding_box(css(".place:has(.glow)"))
  amber = tab.bounding_box(css(".by-amber .ringer"))
  (bell.x - amber.x).abs() < bell.width / 5.0
}

test "however a bell is being moved, a bell that lights up has its ringer at it" {
  set_time_limit(120s)
  tab = open_tab("/")
  tab.set_reduced_motion(true)
  tab.set_frame_rate(10)

  // Each of these shows Amber at the first C. With none, P is pressed during the move.
  button: Text? = each("Perform", "C4 on beat 1, Amber", none)
  if button is some(label) { tab.click(label) }

  // The C changes places with the F, by the keys or by the mouse.
  (bell, key, x) = each(("C4–E4", "right", 150.0), ("F4–A4", "left", 50.0))
  if each(true, false) {
    tab.press_in("Move the {bell} bell", "space")
    tab.press(key)
  } else {
    tab.hover("Turn the {bell} bell")
    tab.pointer_down()
    tab.point_at(css(".rack"), x, 100.0)
  }

  if button is none { tab.press("p") }
  wait(lead_in + 200ms)
  expect tab.count(css(".glow")) == 0 or is_amber_at_the_lit_bell(tab)
}

test "lifting a bell doesn't stop a performance, and carrying one doesn't stop the whole tune" {
  tab = open_tab("/")
  tab.click("Perform")
  tab.press_in("Move the C4–E4 bell", "space")
  wait(lead_in + 200ms)
  expect is_amber_at_the_lit_bell(tab)
  tab.press("escape")
  tab.click("Hear the whole tune")
  tab.press_in("Move the C4–E4 bell", "space")
  tab.press("right")
  wait(500ms)
  expect tab.count(css(".playhead")) == 1
}

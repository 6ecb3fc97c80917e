// Performances that go round and round. Times are in seconds from the first note.
import random
import test_tabs { BrowserTab, css, open_blank_tab, open_tab, role, wait }
import ./address
import ./fake_speaker {
  FakeSpeaker, beats_before, chimes_heard, has_more_to_come, in_reach, listen, names_of, whole_tune,
}
import ./helpers { rack_of, song_of }
import ./own_tune { OwnTune }
import ./page_helpers { choose_tune, hang, make, open_form, playhead_of, position_of, tally }
import ./song { Song }
import ./speaker { Speaker }

with test_tabs, Speaker = FakeSpeaker {}

const frame = 500ms
const lead_in = 400ms
const repeat = "Repeat"

// What Twinkle should sound like, with a round at each of these many beats after the first note.
fn rounds_of(notes: Str, starts: [Int]) -> List<Text> {
  starts.flat_map(start => {
    notes.words().list().map(note => {
      seconds = F64(start + beats_before(note)) * 60.0 / 104.0
      "{seconds.to_fixed(3)}:{note.cut(':').1 else panic("no name")}"
    })
  })
}

fn heard() -> List<Text> {
  first = Speaker.strokes.first()?.chime.start else 0.0
  chimes_heard().map(chime => "{(chime.start - first).to_fixed(3)}:{names_of([chime])}")
}

fn open_slowly(address: Str = "/") -> BrowserTab {
  tab = open_tab(address)
  tab.set_frame_rate(1s / frame)
  tab
}

// Forgets any bells that were turned, and returns as the first note is due.
fn perform(tab: BrowserTab, button: Str = "Perform") {
  tab.click(button)
  now = Speaker.time()
  Speaker.strokes.retain(stroke => stroke.chime.start > now)
  listen(lead_in)
}

fn has_ended(tab: BrowserTab) -> Bool {
  tab.is_visible("Perform") and tab.count(css(".playhead")) == 0 and not has_more_to_come()
}

test "Repeat is off at first, and R switches it on without starting anything" {
  set_time_limit(120s)
  tab = open_slowly()
  expect not tab.is_checked(role(:switch, repeat))
  perform(tab)
  listen(11s)
  expect heard() == rounds_of(in_reach, [0]) and has_ended(tab)
  tab.key_down("r")
  tab.key_repeat("r")
  tab.key_up("r")
  listen(2s)
  expect tab.is_checked(repeat) and has_ended(tab) and heard().size == 11
  expect tally(tab) == "3 silent of 14 notes"
  tab.click("How to play")
  expect tab.has_text(css("dialog"), "Repeat, on or off")
}

test "a hundred rounds keep the beat in a hidden tab, and the picture catches up" {
  set_time_limit(120s)
  tab = open_slowly()
  tab.press("r")
  perform(tab)
  tab.hide()
  listen(22s)

  // After a while, the browser may run the tab's timers only once in each minute of sound.
  for _ in 0..15 {
    Speaker.clock += 1m
    wait(1s)
  }

  expect heard() == rounds_of(in_reach, List.filled_by(100, round => 16 * round))
  expect [11, 22, 99 * 11].map(at => heard()[at]) == ["9.231:C4", "18.462:C4", "913.846:C4"]
  expect Speaker.strokes.size < 112 * 11
  tab.show()
  listen(2s)
  expect tab.name_of(css(".note.current")) == "C4 on beat 2, Amber"
  expect tally(tab) == "3 silent of 14 notes" and tab.is_visible("Tunes 0/12")
}

test "switching it off lets the round finish, and no note of another is heard" {
  set_time_limit(120s)
  tab = open_slowly()
  hang(tab, "D4/B3 E4/C4 F4/A4 G4/B4")
  tab.click(repeat)
  perform(tab)

  // The last is just after the third round has begun, with no frame in between.
  (time, starts) = each((12s, [0, 16][..]), (18.2s, [0, 16][..]), (18.47s, [0, 16, 32][..]))
  listen(time)
  tab.click(repeat)
  expect tab.is_visible("Stop")
  listen(11s)
  expect heard() == rounds_of(whole_tune, starts) and has_ended(tab)
  expect tally(tab) == "Every note is in reach" and tab.is_visible("Tunes 1/12")
}

test "switching it on makes a performance go on, and off and on again doubles nothing" {
  set_time_limit(120s)
  tab = open_slowly()
  perform(tab)
  listen(2s)
  tab.click(repeat)
  listen(9s)
  tab.click(repeat)
  tab.click(repeat)
  listen(16s)
  expect heard() == rounds_of(in_reach, [0, 16, 32])
}

test "switched on near the end, it waits for Amber to walk back, and once it's over it does nothing" {
  set_time_limit(120s)
  tab = open_slowly()
  perform(tab)
  (time, starts) = each(
    (8s, [0, 16, 32][..]),
    (9.2s, [0, 18, 34][..]),
    (9.3s, [0, 19, 35][..]),
    (9.5s, [0, 19, 35][..]),
    (11s, [0][..]),
  )

  listen(time)
  tab.click(repeat)

  // This is just before a fourth round would begin.
  listen(60s * (max(starts[starts.size - 1], 32) + 15) / 104 - time)
  expect heard() == rounds_of(in_reach, starts)
  expect has_ended(tab) == (starts.size == 1) and tab.is_checked(repeat)
}

test "switched off and on again in the pause between rounds, it goes on" {
  set_time_limit(120s)
  tab = open_slowly("/?tune=ode-to-joy")
  tab.press("r")
  perform(tab)
  listen(17.3s)
  tab.press("r")
  listen(50ms)
  is_on_again = each(true, false)
  if is_on_again { tab.press("r") }
  listen(35.5s)
  score = tab.texts(css(".note:not(.silent)")).join(" ")
  names = heard().map(note => note.cut(':').1 else "").join(" ")
  if is_on_again {
    expect names == "{score} {score} {score}" and heard().size == 3 * 22
    expect (heard()[22], heard()[44]) == ("17.679:D4", "35.357:D4")
  } else {
    expect names == score and has_ended(tab)
  }
}

test "a label that's pressed during a round sounds at once, and disturbs nothing" {
  set_time_limit(120s)
  tab = open_slowly()
  tab.click(repeat)
  perform(tab)
  listen(4s)
  tab.click("Hear Jade's B4")
  listen(8s)
  tab.click(repeat)
  listen(11s)
  expect heard().filter(note => note != "4.000:B4") == rounds_of(in_reach, [0, 16])
  expect heard().size == 23 and has_ended(tab)
}

// The Minuet's last note has had its length at 14.4 s, and its next round is due at 15.6 s.
test "switched off in a long pause, it ends once the bells have rung out, or at once if they have" {
  set_time_limit(120s)
  tab = open_slowly("/?tune=minuet")
  tab.click(repeat)
  perform(tab)
  (switched_at, ends_at) = each((14.6s, 15.2s), (15.4s, 15.4s))
  listen(14s)
  tab.set_frame_rate(50)
  listen(switched_at - 14s)
  tab.click(repeat)
  if switched_at < ends_at {
    listen(ends_at - switched_at - 10ms)
    expect tab.is_visible("Stop")
  }

  listen(40ms)
  expect has_ended(tab) and heard().size == 21
}

// A page that's held up draws no frame, so its button still says Stop after the sound has died
// away.
test "whenever it's switched on while the button says Stop, whole rounds follow on the beat" {
  set_time_limit(120s)
  (is_held_up, earliest, latest) =
    each((false, 8000, 9200), (false, 9250, 10000), (true, 10100, 30000))
  var rng = random.new(earliest + each(0..2))
  time = Duration.from_ms(rng.between(earliest, latest))
  tab = open_slowly()
  perform(tab)
  if is_held_up { Speaker.clock += time } else { listen(time) }
  expect tab.is_visible("Stop")
  tab.press("r")
  listen(20s)

  // Amber has two places to walk back, which takes her two beats.
  beats = (time.float_seconds() * 104.0 / 60.0).ceil().to_int() else panic("not a number")
  second = max(beats + 2, 16)
  expect heard()[..33] == rounds_of(in_reach, [0, second, second + 16]) and tab.is_visible("Stop")
}

test "whatever stops a performance stops a repeating one, and leaves the switch on" {
  set_time_limit(120s)
  tab = open_slowly()
  tab.click(repeat)
  perform(tab)
  listen(10s)
  (button, answer) = each(
    ("Turn the C4–E4 bell", "10.000:E4 10.180:C4"),
    ("Stop", ""),
    ("A4 on beat 5, Jade", "10.000:A4"),
    ("Hint", ""),
    ("Write a tune", ""),
  )

  if button == "Write a tune" {
    open_form(tab)
    for key in ["shift+r", "a", "r", "e", "space", "a", "i", "r"] { tab.press(key) }
    expect tab.value("Title") == "Rare air"
    tab.press("escape")
  } else {
    tab.click(button)
  }

  listen(20s)
  expect heard()[..13] == rounds_of(in_reach, [0, 16])[..13] and heard()[13..].join(" ") == answer
  expect tab.is_visible("Perform") and tab.is_checked(repeat)
}

test "it stays on from tune to tune until a reload, and the whole tune still plays once" {
  set_time_limit(120s)
  tab = open_slowly()
  tab.click(repeat)
  perform(tab)
  choose_tune(tab, "London Bridge")
  expect tab.is_checked(repeat) and has_ended(tab)
  perform(tab)
  listen(34s)
  names = heard().map(note => note.cut(':').1 else "").join(" ")
  score = tab.texts(css(".note:not(.silent)")).join(" ")
  expect heard().size == 32 and names == "{score} {score}" and heard()[16] == "17.143:G4"
  perform(tab, "Hear the whole tune")
  tab.click(repeat)
  tab.click(repeat)
  listen(19s)
  expect heard().size == 24 and has_ended(tab)
  tab.reload()
  expect not tab.is_checked(repeat)
}

test "a tune of five and a half beats comes round every six, but Hear it plays it once" {
  set_time_limit(120s)
  tab = open_slowly()
  tab.click(repeat)
  open_form(tab)
  tab.type("Tempo", "120")
  tab.type("Notes", "C4:0.5 D4 E4 F4 C4:2")
  perform(tab, "Hear it")
  listen(7s)
  expect heard().size == 5
  make(tab, "C4:0.5 D4 E4 F4 C4:2")
  hang(tab, "C4/E4 F4/D4")
  perform(tab)
  listen(5.9s)
  expect heard().join(" ")
    == "0.000:C4 0.250:D4 0.750:E4 1.250:F4 1.750:C4 3.000:C4 3.250:D4 3.750:E4 4.250:F4 4.750:C4"
}

test "the playhead crosses the score in each round, and each round is damped at the next one's first silence" {
  set_time_limit(120s)
  tab = open_slowly()
  tab.click(repeat)
  perform(tab)
  for seconds in [5.0, 10.0, 15.0, 20.0] {
    listen(5s)
    expect (playhead_of(tab) - (seconds * 104.0 / 30.0) % 32.0).abs() < 0.01
  }

  first = Speaker.strokes[0].chime.start
  silences = [10, 21].map(at => ((Speaker.strokes[at].silenced_at else 0.0) - first).to_fixed(3))
  expect silences == ["10.385", "19.615"]
}

test "only the first round waits for the sound, and late sound joins the round under way" {
  set_time_limit(120s)

  // The ringers give up after two seconds, so the later sound begins at the second round's first A.
  (delay, first_beat, missed) = each((1.5s, 0, 0), (13s, -20, 13))
  tab = open_slowly()
  tab.click(repeat)
  tab.click("Perform")
  wait(delay)
  listen(min(delay, 2s) + lead_in + 27s - delay)
  expect heard() == rounds_of(in_reach, [0, 16, 32].map(beat => first_beat + beat))[missed..]
}

// Amber has C, D and G from left to right, and a beat lasts a second.
fn repeat_own_tune(notes: Str) -> BrowserTab {
  song = Song { ..song_of(notes), beats_a_minute: 60 }
  own = OwnTune.of(song, rack_of("C4/E4 G4/B4 D4/F4"), rack_of("C4/E4 D4/F4 G4/B4"))
  tab = open_slowly("/?tune={address.id_of(own else panic("that's a puzzle"))}")
  hang(tab, "C4/E4 D4/F4 G4/B4")
  tab.click(repeat)
  perform(tab)
  tab
}

test "the ringers are seen to walk back, and the next round waits for them" {
  set_time_limit(120s)
  tab = repeat_own_tune("C4 D4 G4")
  var places = List<Text>(), playheads = List<Text>()
  for _ in 0..10 {
    listen(frame)
    places.push(position_of(tab, "amber").to_fixed(1))
    playheads.push(playhead_of(tab).to_fixed(0))
  }

  expect places.join(" ") == "0.5 1.0 1.5 2.0 1.5 1.0 0.5 0.0 0.5 1.0"
  expect playheads.join(" ") == "1 2 3 4 5 6 6 0 1 2"
  expect heard().join(" ") == "0.000:C4 1.000:D4 2.000:G4 4.000:C4 5.000:D4"
}

test "however the switch is pressed, nobody on the screen moves more than a place in a beat" {
  set_time_limit(120s)
  var rng = random.new(each(0..3))
  tab = open_slowly()
  tab.click(repeat)
  perform(tab)
  var amber = position_of(tab, "amber"), jade = position_of(tab, "jade")
  for _ in 0..50 {
    listen(frame)
    (amber_now, jade_now) = (position_of(tab, "amber"), position_of(tab, "jade"))
    expect max((amber_now - amber).abs(), (jade_now - jade).abs()) <= 0.87
    (amber, jade) = (amber_now, jade_now)

    // It has to be on by the end of each round, at tick 32.
    playhead = playhead_of(tab)
    is_on = playhead > 30.0 or rng.chance(0.3)
    if is_on != tab.is_checked(repeat) { tab.press("r") }
  }

  expect tab.is_visible("Stop") and heard().size > 22
}

test "a mallet swings for the next round, and a bell glows on from the last" {
  set_time_limit(120s)
  tab = repeat_own_tune("C4 D4 G4 D4")
  mallet_at_rest = css(".by-amber g[transform*='rotate(6)']")
  listen(3.5s)
  expect tab.count(mallet_at_rest) == 1
  listen(400ms)
  expect tab.count(mallet_at_rest) == 0
  listen(500ms)
  expect tab.count(css("li:nth-child(1) .glow, li:nth-child(2) .glow")) == 2
}

test "the switch is beside Perform on any screen, and stays put when that's pressed" {
  set_time_limit(120s)
  (width, has_touch) = each((360, true), (390, true), (360, false), (520, false), (1280, false))
  tab = open_blank_tab()
  if has_touch { tab.add_touch_screen() }
  tab.resize(width, 900)
  tab.visit("/?tune=mountain-king")
  (button, label) = (tab.bounding_box("Perform"), tab.bounding_box(css(".repeat")))
  expect 0.0 < label.x - button.x - button.width < 16.0 and label.x + label.width < F64(width)
  expect label.y == button.y and label.height == button.height
  expect not tab.overflows_horizontally(css("html, .controls, .play"))
  tab.click("Perform")
  expect tab.bounding_box(css(".repeat")) == label
}

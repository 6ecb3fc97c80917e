import random
import test_tabs { css, open_blank_tab, open_tab, wait }
import ./fake_speaker { FakeSpeaker, chimes_heard, listen, names_of }
import ./page_helpers { ambers_notes, choose_tune, jades_notes, open_tunes, tally }
import ./songbook

with test_tabs

test "README.md's example goes as it says" with Speaker = FakeSpeaker {} {
  set_time_limit(120s)
  tab = open_tab("/")
  expect tab.texts(css("h2")) == ["Twinkle, Twinkle"] and tally(tab) == "3 silent of 14 notes"
  expect ambers_notes(tab) == "C4 F4 D4 G4"
  tab.click("G4 on beat 3, silent")
  expect tab.is_visible(
    "G4 on beat 3 is silent. To get there from C4, Amber would have to walk 3 places in 1 beat."
  )

  tab.click("Turn the C4–E4 bell")
  expect tally(tab) == "1 silent of 14 notes"
  tab.drag("Turn the B3–D4 bell", "Turn the C4–E4 bell")
  expect ambers_notes(tab) == "D4 E4 F4 G4" and tally(tab) == "Every note is in reach"
  expect tab.is_visible("Tunes 1/12")

  tab.set_frame_rate(2)
  tab.click("Perform")
  before = chimes_heard().size
  listen(11s)
  expect names_of(chimes_heard()[before..]) == "C4 C4 G4 G4 A4 A4 G4 F4 F4 E4 E4 D4 D4 C4"
  expect tab.is_visible("Perform")
  tab.click("Next tune")
  expect tab.texts(css("h2")) == ["London Bridge"]
}

test "turning a bell swaps the ringers' notes, and the tally follows" {
  tab = open_tab("/")
  expect ambers_notes(tab) == "C4 F4 D4 G4" and jades_notes(tab) == "E4 A4 B3 B4"
  expect tab.name_of(css("button:has(.turned)")) == "Turn the B3–D4 bell"

  // Amber loses two notes between C and G, and one between D and C.
  expect tally(tab) == "3 silent of 14 notes"
  tab.click("Turn the B3–D4 bell")
  expect ambers_notes(tab) == "C4 F4 B3 G4" and jades_notes(tab) == "E4 A4 D4 B4"
  tab.click("Turn the B3–D4 bell")
  tab.click("Turn the C4–E4 bell")

  // Now Jade has the C, and Amber only loses one between E and D.
  expect tally(tab) == "1 silent of 14 notes"
}

test "dragging a bell moves it, and doesn't turn it" {
  tab = open_tab("/")
  tab.drag("Turn the G4–B4 bell", "Turn the F4–A4 bell")
  expect ambers_notes(tab) == "C4 G4 F4 D4" and jades_notes(tab) == "E4 B4 A4 B3"
}

test "the score says who plays each note, and the chart shows their walks" {
  tab = open_tab("/")
  tab.click("Turn the C4–E4 bell")
  expect tab.texts(css(".note")).join(" ") == "C4 C4 G4 G4 A4 A4 G4 F4 F4 E4 E4 D4 D4 C4"
  expect tab.texts(css(".note.by-jade")).join(" ") == "C4 C4 A4 A4 C4"
  expect tab.texts(css(".note.by-amber")).join(" ") == "G4 G4 G4 F4 F4 E4 E4 D4"
  expect tab.name_of(css(".note.silent")) == "D4 on beat 13, silent"
  expect tab.attribute(css(".note.silent"), "style") == "--tick: 24; --length: 2; --row: 4;"

  // Amber leaves the E after beat 12, and takes two beats to get to the D.
  walk = tab.attribute(css(".walk.by-amber"), "points") else ""
  expect walk.contains("22,0 23,1 24,2 25,3 26,4 27,4")
  expect tab.attribute(css(".mark.missed.by-amber"), "style") == "--tick: 24; --step: 4;"
  expect tab.attribute(css(".mark:nth-of-type(3)"), "style") == "--tick: 4; --step: 6;"
  expect tab.count(css(".mark")) == 14
}

test "a note's label sounds it, and a turned bell sounds both of its notes"
    with Speaker = FakeSpeaker {} {
  tab = open_tab("/")
  tab.click("Hear Jade's A4")
  expect ambers_notes(tab) == "C4 F4 D4 G4"
  tab.click("Turn the C4–E4 bell")
  expect Speaker.ring.calls.map(call => names_of(call.args.chimes)) == ["A4", "E4", "C4"]
}

test "each change can be undone and redone, even starting over" {
  tab = open_tab("/")
  expect tab.is_disabled("Undo") and tab.is_disabled("Redo") and tab.is_disabled("Start over")
  tab.click("Turn the C4–E4 bell")
  tab.click("Start over")
  expect ambers_notes(tab) == "C4 F4 D4 G4"
  tab.click("Undo")
  expect ambers_notes(tab) == "E4 F4 D4 G4" and tally(tab) == "1 silent of 14 notes"
  tab.click("Undo")
  expect ambers_notes(tab) == "C4 F4 D4 G4" and tab.is_disabled("Undo")
  tab.click("Redo")
  expect ambers_notes(tab) == "E4 F4 D4 G4"
}

test "it can be played by the keyboard alone" {
  tab = open_tab("/")
  tab.press("p")
  expect tab.is_visible("Stop")
  tab.press_in("Move the C4–E4 bell", "space")
  tab.press("right")
  tab.press("space")
  expect ambers_notes(tab) == "F4 C4 D4 G4" and tab.is_visible("Perform")
  tab.press_in("Turn the C4–E4 bell", "enter")
  tab.press("ctrl+z")
  expect ambers_notes(tab) == "F4 C4 D4 G4"
  tab.press("ctrl+shift+z")
  expect ambers_notes(tab) == "F4 E4 D4 G4"
}

test "a drag that's abandoned changes nothing" {
  tab = open_tab("/")
  tab.hover("Turn the C4–E4 bell")
  tab.pointer_down()
  tab.point_at(css(".rack"), 250.0, 100.0)
  wait(300ms)
  expect tab.bounding_box("Turn the F4–A4 bell").x == tab.bounding_box(css(".rack")).x
  tab.press("escape")
  tab.pointer_up()
  expect ambers_notes(tab) == "C4 F4 D4 G4" and tab.is_disabled("Undo")
}

test "a hint names a bell and lights it, and goes when the rack changes" {
  tab = open_tab("/")
  tab.click("G4 on beat 3, silent")
  tab.click("Hint")
  expect tab.has_text(css(".caption"), "Try moving the B3–D4 bell to the far left.")
  expect tab.name_of(css(".hinted")) == "Turn the B3–D4 bell"
  tab.drag("Turn the B3–D4 bell", "Turn the C4–E4 bell")
  expect tab.count(css(".hinted")) == 0
  tab.click("Hint")
  expect tab.has_text(css(".caption"), "Try turning the C4–E4 bell.")
  tab.click(css(".hinted"))
  expect tally(tab) == "Every note is in reach" and tab.is_disabled("Hint")
  expect tab.is_visible("Tunes 1/12")
}

test "a new air's address gives a friend the same puzzle" {
  tab = open_tab("/")
  open_tunes(tab)
  tab.click("A new air")
  expect tab.has_text(css("h2"), "Air No.") and not tab.is_visible("Choose a tune")
  friend = open_tab(tab.address(), browser: "friend")
  expect friend.texts(css(".note")) == tab.texts(css(".note"))
  expect ambers_notes(friend) == ambers_notes(tab)
}

// composer.tests pins the airs too, but only a page test runs the JavaScript that players get.
test "an address that was shared still opens the same air" {
  tab = open_tab("/?tune=air-1")
  expect tab.texts(css("h2")) == ["Air No. 1"]
  expect ambers_notes(tab) == "C5 D5 D4 C4 B4 E4" and jades_notes(tab) == "A4 B4 B3 A3 G4 G4"
  expect tab.texts(css(".note")).join(" ")
    == "G4 D5 E4 A4 E4 A4 G4 A4 G4 C5 D5 D5 C5 A4 D4 C5 A4 C5 D5 C5 A4 C5 D5 D5 C5"
}

test "the help opens and closes, and its keys don't reach the puzzle" {
  tab = open_tab("/")
  tab.click("How to play")
  expect tab.has_text(css("dialog"), "Perform, or stop")
  tab.press("p")
  tab.press("escape")
  expect tab.count(css("dialog")) == 0 and tab.is_visible("Perform")
}

test "the longest rack fits a phone, and the score follows the tune" with Speaker = FakeSpeaker {} {
  tab = open_tab("/?tune=mountain-king")
  tab.resize(360, 740)
  tab.set_reduced_motion(true)
  expect not tab.overflows_horizontally(css("html"))
  expect tab.bounding_boxes(css(".place")).all(box => box.x > 0.0 and box.x + box.width < 360.0)
  tab.set_frame_rate(4)
  tab.click("Perform")
  wait(13s)
  expect tab.texts(css(".note.current:last-child")) == ["G4"]
  expect tab.bounding_box(css(".note.current")).x < 340.0
}

test "random use never breaks the page" {
  set_time_limit(120s)
  open_tab("/").run_random_steps(60)
}

test "a finger turns a bell with a tap, and drags one by its grip unless it's interrupted" {
  tab = open_tab("/")
  tab.resize(390, 844)
  tab.tap("Turn the C4–E4 bell")
  tab.finger_down("Move the B3–D4 bell", 10.0, 10.0)
  tab.finger_move(css(".rack"), 10.0, 40.0)
  tab.cancel_touch()
  wait(1s)
  expect ambers_notes(tab) == "E4 F4 D4 G4"
  tab.finger_down("Move the B3–D4 bell", 10.0, 10.0)
  tab.finger_move(css(".rack"), 10.0, 40.0)
  tab.finger_up()
  expect ambers_notes(tab) == "D4 E4 F4 G4"
}

test "a finger or a mouse that does as the page says moves a bell, and doesn't turn it" {
  set_time_limit(120s)
  tab = open_tab("/")
  tab.resize(390, 844)
  tab.click("How to play")
  says_to_hold = tab.has_text(css(each(".controls", "dialog")), "hold it")
  tab.press("escape")
  pause = if says_to_hold { 600ms } else { 0ms }
  if each(true, false) {
    tab.finger_down("Turn the B3–D4 bell", 35.0, 60.0)
    wait(pause)
    tab.finger_move(css(".rack"), 10.0, 80.0)
    tab.finger_up()
  } else {
    tab.hover("Turn the B3–D4 bell")
    tab.pointer_down()
    wait(pause)
    tab.point_at(css(".rack"), 10.0, 80.0)
    tab.pointer_up()
  }

  expect ambers_notes(tab) == "D4 C4 F4 G4"
}

test "undoing while a bell is lifted still moves that bell" {
  tab = open_tab("/")
  tab.drag("Turn the G4–B4 bell", "Turn the C4–E4 bell")
  tab.press_in("Move the F4–A4 bell", "space")
  tab.press("right")
  tab.press("ctrl+z")
  tab.press("space")
  expect ambers_notes(tab) == "C4 D4 G4 F4"
}

test "a bell is dropped in the place that's under the pointer" {
  set_time_limit(120s)
  tab = open_tab("/")
  place = each(1, 2, 3)
  width = tab.bounding_box(css(".rack")).width / 4.0
  tab.hover("Turn the C4–E4 bell")
  tab.pointer_down()
  tab.point_at(css(".rack"), (F64(place) + each(0.2, 0.8)) * width, 100.0)
  wait(500ms)
  tab.pointer_up()
  expect tab.texts(css(".voice.by-amber"))[place] == "C4"
}

test "a tune's outline rises where the tune does" {
  tab = open_tab("/")
  open_tunes(tab)

  // Twinkle's C and G are four semitones below its middle, and three above.
  expect tab.attribute(css("a[aria-current] rect:nth-child(2)"), "y") == "3"
  expect tab.attribute(css("a[aria-current] rect:nth-child(3)"), "y") == "-4"
}

const no_such_tune = "There's no tune at that address, so here's another."

test "an address that names no tune opens another, and says so until a tune is chosen" {
  tab = open_tab("/?tune={each("air-12.", "Minuet", "air--5")}")
  expect tab.texts(css("h2")) == ["Twinkle, Twinkle"] and tally(tab) == "3 silent of 14 notes"
  expect tab.is_visible(no_such_tune)
  tab.click("Turn the C4–E4 bell")
  wait(1m)
  expect tab.is_visible(no_such_tune)
  title = each("London Bridge", "Twinkle, Twinkle")
  choose_tune(tab, title)
  expect tab.texts(css("h2")) == [title] and not tab.is_visible(no_such_tune)
}

test "an address that names a tune, or asks for none, has no notice" {
  (address, title, silent) = each(
    ("/", "Twinkle, Twinkle", "3 silent of 14 notes"),
    ("/?tune=", "Twinkle, Twinkle", "3 silent of 14 notes"),
    ("/?tune=air-0", "Air No. 0", "9 silent of 24 notes"),
    ("/?tune=air-012", "Air No. 12", "4 silent of 25 notes"),
  )

  tab = open_tab(address)
  expect tab.texts(css("h2")) == [title] and tally(tab) == silent
  expect not tab.is_visible(no_such_tune)
}

test "the notice fits a phone, and once it's dismissed it stays away until the next wrong address" {
  tab = open_tab("/?tune=Minuet")
  tab.resize(360, 740)
  expect tab.is_visible(no_such_tune) and not tab.overflows_horizontally(css("html, .alert"))
  tab.click("Dismiss")
  tab.click("Turn the C4–E4 bell")
  expect not tab.is_visible(no_such_tune) and ambers_notes(tab) == "E4 F4 D4 G4"
  choose_tune(tab, "Twinkle, Twinkle")
  tab.back()
  expect tab.is_visible(no_such_tune)
}

// An id with up to two slips, each of which adds a character, drops one or makes one a capital.
fn mistyped_id(edit rng: random.Rng) -> Text {
  ids: List<Text> = ["minuet", "ode-to-joy", "air-0", "air-7", "air-12"]
  var id = ids[rng.below(ids.size)]
  for _ in 0..rng.below(3) {
    (at, added) = (rng.between(3, id.size), rng.below(7))
    id = match if at == id.size { 0 } else { rng.below(4) } {
      0 | 1 => "{id[..at]}{"--+0.) "[added..added + 1]}{id[at..]}"
      2 => "{id[..at]}{id[at + 1..]}"
      else => "{id[..at]}{id[at..at + 1].upper_ascii()}{id[at + 1..]}"
    }
  }

  id
}

// An air's number may have a sign and leading zeros, so long as it isn't below zero.
fn title_named_by(id: Str) -> Text? {
  if songbook.puzzles.first_where(it => it.id == id) is some(puzzle) { return puzzle.title }
  signed = try id.strip_prefix("air-")
  digits = signed.strip_prefix("+") else signed.strip_prefix("-") else signed
  number = try digits.bytes.parse_digits(10)
  if number == 0 or not signed.starts_with("-") { "Air No. {number}" } else { none }
}

test "whatever the address, the page shows the tune that it names, or says that there's none" {
  set_time_limit(120s)
  var rng = random.new(each(0..4))
  tab = open_blank_tab()
  for _ in 0..25 {
    id = mistyped_id(edit rng)
    tab.visit("/?tune={id.replace("+", "%2B").replace(" ", "%20")}")
    title = title_named_by(id)
    expect (tab.texts(css("h2"))[0], tab.is_visible(no_such_tune))
      == (title else "Twinkle, Twinkle", title is none)
  }
}

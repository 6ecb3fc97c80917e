import random
import test_tabs { BrowserTab, css, open_tab, role }
import ./fake_speaker { FakeSpeaker }
import ./helpers { rack_of }
import ./page_helpers { ambers_notes, choose_tune, older_save, open_save, save_key, tally }
import ./pitch
import ./songbook
import ./speaker { Speaker }

with test_tabs, Speaker = FakeSpeaker {}

// Amber is left with D, E, F and G in a row, and Jade with C and A.
fn solve_twinkle(tab: BrowserTab) {
  tab.click("Turn the C4–E4 bell")
  tab.drag("Turn the B3–D4 bell", "Turn the C4–E4 bell")
}

test "solving a tune marks it for good, and offers the next" {
  tab = open_tab("/")
  expect not tab.is_visible("Next tune") and tab.is_visible("Tunes 0/12")
  solve_twinkle(tab)
  expect tally(tab) == "Every note is in reach" and tab.is_visible("Tunes 1/12")
  tab.click("Next tune")
  expect tab.is_visible("London Bridge") and tab.is_disabled("Undo")
  tab.back()
  expect tab.is_visible("Twinkle, Twinkle") and tally(tab) == "Every note is in reach"
  tab.click("Start over")
  tab.click("Tunes 1/12")
  expect tab.texts(css("a.solved")) == ["1. Twinkle, Twinkle 4 bells · Solved"]
  expect open_tab("/").is_visible("London Bridge")
}

test "each tune's rack is kept, even when two tabs are in use" {
  (first, second) = (open_tab("/"), open_tab("/?tune=ode-to-joy"))
  first.click("Turn the C4–E4 bell")
  second.click("Turn the D4–F4 bell")
  first.reload()
  second.reload()
  expect ambers_notes(first) == "E4 F4 D4 G4" and ambers_notes(second) == "D4 G3 E4 A3"
  expect first.is_visible("Tunes 0/12")
}

test "the rack is kept after undoing, redoing and starting over" {
  tab = open_tab("/")
  tab.click("Turn the C4–E4 bell")
  tab.click("Turn the F4–A4 bell")
  tab.click("Undo")
  (tool, notes) =
    each(("Undo", "C4 F4 D4 G4"), ("Redo", "E4 A4 D4 G4"), ("Start over", "C4 F4 D4 G4"))
  tab.click(tool)
  tab.reload()
  expect ambers_notes(tab) == notes
}

test "with one tune in two tabs, both tabs' changes are kept, and so is the solving of it" {
  (first, second) = (open_tab("/?tune=twinkle"), open_tab("/?tune=twinkle"))
  solve_twinkle(first)
  second.click("Turn the G4–B4 bell")
  first.reload()
  expect ambers_notes(first) == "D4 E4 F4 B4" and first.is_visible("Tunes 1/12")
}

test "a tab that was left open doesn't throw away the answer that was found in another" {
  (first, second) = (open_tab("/?tune=twinkle"), open_tab("/?tune=twinkle"))
  solve_twinkle(first)
  second.click("Turn the G4–B4 bell")
  second.click("Undo")
  first.reload()
  expect tally(first) == "Every note is in reach"
}

// The model is one rack, whose bells are turned by whichever tab is in use.
test "however tabs take turns at a tune, each shows every change, and it's saved" {
  set_time_limit(120s)
  var rng = random.new(each(0..4)), rack = songbook.puzzles[0].first_rack
  tabs = List.filled_by(3, _ => open_tab("/?tune=twinkle"))
  for _ in 0..6 {
    (tab, place) = (tabs[rng.below(tabs.size)], rng.below(rack.places.size))
    tab.click("Turn the {rack.places[place].bell.name()} bell")
    match rng.below(4) {
      0 => tab.click("Undo")
      1 => {
        tab.click("Undo")
        tab.click("Redo")
        rack.turn(place)
      }
      2 => {
        tab.reload()
        rack.turn(place)
      }
      else => rack.turn(place)
    }

    notes = rack.places.map(hung => pitch.name(hung.facing(:amber))).join(" ")
    expect tabs.all(it => ambers_notes(it) == notes)
  }
}

test "a tab that slept through a change catches up when it's shown" {
  var attempts = Map<Text, Attempt>()
  attempts["twinkle"] = Attempt { places: songbook.puzzles[0].solution.places, was_solved: true }
  tab = open_tab("/")
  tab.hide()
  tab.store(:local, save_key, json.encode(Progress { attempts }), is_heard: false)
  tab.show()
  expect ambers_notes(tab) == "B4 A4 C4 B3" and tab.is_visible("Tunes 1/12")
}

test "another tab's change stops the performance and the hint, unless it's to another tune" {
  (tab, same, other) = (open_tab("/"), open_tab("/"), open_tab("/?tune=sakura"))
  tab.click("Hint")
  tab.click("Perform")
  other.click("Turn the C4–E4 bell")
  expect tab.is_visible("Stop") and tab.count(css(".hinted")) == 1
  same.click("Turn the C4–E4 bell")
  expect tab.is_visible("Perform") and tab.count(css(".hinted")) == 0
  tab.click("Undo")
  expect ambers_notes(same) == "C4 F4 D4 G4"
}

test "a change that couldn't be saved isn't taken back by looking at what was" {
  tab = open_tab("/")
  tab.click("Turn the C4–E4 bell")
  tab.set_storage_full(true)
  tab.drag("Turn the B3–D4 bell", "Turn the C4–E4 bell")
  tab.hide()
  tab.show()
  expect tally(tab) == "Every note is in reach" and tab.is_visible("Tunes 1/12")
}

test "the puzzle can still be played when nothing can be saved" {
  tab = open_tab("/")
  tab.set_storage_full(true)
  solve_twinkle(tab)
  expect tally(tab) == "Every note is in reach"
}

test "with every tune solved, the page opens at the first, and the last leads on to the airs" {
  attempts = Map.of(songbook.puzzles, puzzle => {
    (puzzle.id, Attempt { places: puzzle.solution.places, was_solved: true })
  })

  tab = open_save(json.encode(Progress { attempts }))
  expect tab.texts(css("h2")) == ["Twinkle, Twinkle"] and tab.is_visible("Tunes 12/12")
  tab.visit("/?tune=minuet")
  tab.click("A new air")
  first_air = tab.address()
  tab.back()
  tab.click("A new air")
  expect tab.has_text(css("h2"), "Air No.") and tab.address() != first_air
}

test "choosing another tune silences the one that's playing" {
  tab = open_tab("/")
  tab.click("Perform")
  hushes = Speaker.hush.calls.size
  choose_tune(tab, "Frère Jacques")
  expect Speaker.hush.calls.size == hushes + 1
  expect tab.is_visible("Perform") and not tab.is_visible(role(:dialog))
  expect tab.texts(css(".pace")) == ["Jade walks 1 place a beat", "Amber walks 2 places a beat"]
}

test "a wrong address opens Twinkle's first rack, if its saved one has other bells or can't be read" {
  var attempts = Map<Text, Attempt>()
  attempts["twinkle"] = Attempt { places: rack_of("C4/E4 C4/E4").places }
  tab = open_save(each(json.encode(Progress { attempts }), "[1,"), address: "/?tune=nonsense")
  expect ambers_notes(tab) == "C4 F4 D4 G4"
}

test "an answer outlasts starting over and a reload, until there's a later one" {
  tab = open_tab("/")
  expect ambers_notes(tab) == "C4 F4 D4 G4" and not tab.is_visible("My answer")
  tab.click("Turn the C4–E4 bell")
  expect tally(tab) == "1 silent of 14 notes" and not tab.is_visible("My answer")
  tab.drag("Turn the B3–D4 bell", "Turn the C4–E4 bell")
  expect ambers_notes(tab) == "D4 E4 F4 G4" and not tab.is_visible("My answer")
  tab.click("Start over")
  tab.visit("/?tune=twinkle")
  expect ambers_notes(tab) == "C4 F4 D4 G4" and tally(tab) == "3 silent of 14 notes"
  tab.click("My answer")
  expect ambers_notes(tab) == "D4 E4 F4 G4" and not tab.is_visible("My answer")
  tab.click("Undo")
  expect ambers_notes(tab) == "C4 F4 D4 G4"

  tab.drag("Turn the B3–D4 bell", "Turn the C4–E4 bell")
  tab.click("Turn the G4–B4 bell")
  expect ambers_notes(tab) == "D4 C4 F4 B4" and tally(tab) == "Every note is in reach"
  tab.click("Start over")
  tab.click("My answer")
  expect ambers_notes(tab) == "D4 C4 F4 B4"

  // The keys still work, though the button that had the focus has gone.
  tab.press("ctrl+z")
  expect ambers_notes(tab) == "C4 F4 D4 G4"
}

test "an air's answer can come from another tab, and hanging it is saved and stops a performance" {
  (tab, other) = (open_tab("/?tune=air-12"), open_tab("/?tune=air-12"))
  other.click("Turn the A3–C4 bell")
  other.click("Start over")
  tab.click("Perform")
  hushes = Speaker.hush.calls.size
  tab.click("My answer")
  expect tab.is_visible("Perform") and Speaker.hush.calls.size > hushes
  tab.reload()
  expect tally(tab) == "Every note is in reach" and tally(other) == "Every note is in reach"
}

test "an answer is on offer even when nothing can be saved" {
  tab = open_tab("/?tune=air-12")
  tab.set_storage_full(true)
  tab.click("Turn the A3–C4 bell")
  tab.click("Start over")
  tab.click("My answer")
  expect tally(tab) == "Every note is in reach"
}

// Twinkle was solved, and then left with these bells.
fn open_solved_twinkle(bells: Str) -> BrowserTab {
  open_save(older_save(["twinkle"], bells: bells, was_solved: true), address: "/?tune=twinkle")
}

test "an older save's rack is its answer if it misses no note" {
  tab = open_solved_twinkle("D4/B3 E4/C4 F4/A4 G4/B4")
  tab.click("Start over")
  tab.reload()
  tab.click("My answer")
  expect ambers_notes(tab) == "D4 E4 F4 G4"
}

test "otherwise it has no answer, and is still marked as solved" {
  tab = open_solved_twinkle("C4/E4 F4/A4 D4/B3 G4/B4")
  expect tab.is_visible("Tunes 1/12") and not tab.is_visible("My answer")
  tab.click("Turn the C4–E4 bell")
  expect tab.is_visible("Tunes 1/12") and not tab.is_visible("My answer")
}

test "My answer fits any screen, and doesn't push Undo or Start over aside" {
  set_time_limit(120s)
  tab = open_solved_twinkle("D4/B3 E4/C4 F4/A4 G4/B4")
  tab.resize(each(360, 520, 700, 780, 870, 970, 1130, 1220, 1280), 900)
  (undo, start_over) = (tab.bounding_box("Undo"), tab.bounding_box("Start over"))
  tab.click("Start over")
  expect tab.is_visible("My answer") and not tab.overflows_horizontally(css("html, .tools"))
  expect tab.bounding_box("Undo") == undo and tab.bounding_box("Start over") == start_over
}

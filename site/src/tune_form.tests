import test_tabs { BrowserTab, css, open_tab, role, wait }
import ./fake_speaker { FakeSpeaker, names_of }
import ./helpers { birthday, fur_elise, scales }
import ./page_helpers {
  ambers_notes, bells_of, choose_tune, fields_of, follow_hints, hang, make, open_form,
  own_tunes_listed, tally,
}
import ./speaker { Speaker }

with test_tabs, Speaker = FakeSpeaker {}

fn complaint(tab: BrowserTab) -> Text { tab.texts(role(:alert)).join("") }

test "the form has an example, and keeps what's typed until the page is reloaded" {
  tab = open_tab("/")
  open_form(tab)
  expect fields_of(tab) == ["", "", "100", "1", "1"] and tab.is_focused("Title")
  example = tab.texts(css("code"))[0]
  tab.type("Title", "Mine")
  tab.type("Notes", example)
  tab.type("Tempo", "72")
  tab.type("Jade's pace", "2")
  tab.click("Hear it")
  expect complaint(tab) == ""
  tab.press("escape")
  choose_tune(tab, "Sakura")
  open_form(tab)
  expect fields_of(tab) == ["Mine", example, "72", "1", "2"]
  tab.back()
  expect tab.count(css("dialog")) == 0
  tab.reload()
  open_form(tab)
  expect fields_of(tab) == ["", "", "100", "1", "1"]
}

test "Hear it plays the notes as they're typed, until the form is closed" {
  notes = "R:2 bb3:0.5 R:0.5 C#4|Db4:1.5 B♯3"
  tab = open_tab("/")
  open_form(tab)
  tab.type("Notes", notes)
  tab.type("Tempo", "120")
  tab.click("Hear it")
  [call] = Speaker.ring.calls else panic("it's rung once")
  chimes = call.args.chimes
  expect names_of(chimes) == "A♯3 C♯4 C♯4 C4"
  expect chimes.map(it => (it.start - chimes[0].start).to_fixed(3))
    == ["0.000", "0.500", "1.000", "1.750"]
  hushes = Speaker.hush.calls.size
  tab.click("Close")
  expect Speaker.hush.calls.size == hushes + 1
  open_form(tab)
  expect tab.value("Notes") == notes
}

test "the tune can be stopped while it lasts, and never sounds over itself or a performance" {
  tab = open_tab("/")
  tab.click("Perform")
  open_form(tab)
  expect tab.count(css(".playhead")) == 0 and tab.texts(css(".play")) == ["Perform"]
  tab.type("Notes", "C4:10")
  for button in ["Hear it", "Hear it", "Stop", "Hear it"] {
    hushes = Speaker.hush.calls.size
    tab.click(button)
    expect Speaker.hush.calls.size == hushes + 1
  }

  wait(6s)
  expect tab.is_visible("Stop")
  wait(3s)
  expect not tab.is_visible("Stop")
}

test "Hear it's Stop button stays for two seconds longer than the tune lasts" {
  tab = open_tab("/")
  open_form(tab)
  tab.type("Notes", "C4 D4:2")
  tab.type("Tempo", "60")
  tab.click("Hear it")
  wait(4.8s)
  expect tab.is_visible("Stop")
  wait(400ms)
  expect not tab.is_visible("Stop")
}

test "Hear it says what's wrong, and plays nothing" {
  tab = open_tab("/")
  open_form(tab)
  tab.type("Notes", "C4 H4 X9")
  tab.click("Hear it")
  expect complaint(tab) == "“H4” isn't a note. Write a letter from A to G and an octave, as in F#4."
  expect Speaker.ring.calls.is_empty()
  tab.type("Notes", "C4")
  tab.click("Hear it")
  expect complaint(tab) == ""
}

test "Happy Birthday gets four bells, and is played, saved and listed like any tune" {
  set_time_limit(120s)
  tab = open_tab("/")
  open_form(tab)
  for key in "Happy Birthday".chars {
    tab.press(if key == ' ' { "space" } else { "{key}" })
  }

  expect tab.value("Title") == "Happy Birthday" and Speaker.wake.calls.is_empty()
  make(tab, birthday, amber: 2)
  expect tab.texts(css("h2")) == ["Happy Birthday"] and bells_of(tab) == "G4–B4 A4–C5 D5–F5 E5–G5"
  expect tab.count(css(".note")) == 25 and tab.count(css(".note.silent")) > 0
  expect own_tunes_listed(tab) == ["Happy Birthday 4 bells"]

  friend = open_tab(tab.address(), browser: "friend")
  for part in ["h2", ".pace", ".note", ".voice"] {
    expect friend.texts(css(part)) == tab.texts(css(part))
  }

  hang(tab, "G4/B4 A4/C5 D5/F5 E5/G5")
  expect tally(tab) == "Every note is in reach"
  tab.click("Start over")
  tab.reload()
  tab.click("My answer")
  expect ambers_notes(tab) == "G4 A4 D5 E5"
  expect own_tunes_listed(tab) == ["Happy Birthday 4 bells · Solved"]
}

test "a tune that no eight bells can play stays in the form, to be tried with a quicker ringer" {
  set_time_limit(120s)
  tab = open_tab("/")
  open_form(tab)
  make(tab, fur_elise)
  expect complaint(tab) == "No eight bells can play this. Try a quicker ringer, or longer notes."
  expect tab.value("Notes") == fur_elise and own_tunes_listed(open_tab("/")) == []
  make(tab, fur_elise, amber: 2)
  expect tab.texts(css("h2")) == ["My tune"]
  expect (tab.count(css(".note")), tab.count(css(".place"))) == (17, 6)
}

test "a tune that's too easy is refused" {
  tab = open_tab("/")
  open_form(tab)
  make(tab, each("C4 E4 C4 E4", "C4:4 D4:4 E4:4 F4:4"))
  expect complaint(tab) == "This is too easy: however its bells are hung, no note is missed."
}

test "each mistake is refused at once, and named" {
  set_time_limit(120s)
  tab = open_tab("/")
  open_form(tab)
  mistakes: List<(Text, Text, Text)> = [
    ("Notes", "C4 H4 X9", "“H4” isn't a note"),
    ("Notes", "C4 C#6", "“C#6” is out of range"),
    ("Notes", "C4 Cb3", "“Cb3” is out of range"),
    ("Notes", "C4 D", "“D” isn't a note"),
    ("Notes", "C4:0.3", "“C4:0.3” needs a length"),
    ("Notes", "C4:0", "“C4:0” needs a length"),
    ("Notes", "", "no notes"),
    ("Notes", "R R", "no notes"),
    ("Notes", "C4:64 D4:0.5", "over 64 beats"),
    ("Notes", "C4:99999999999", "over 64 beats"),
    ("Tempo", "39", "from 40 to 200"),
    ("Tempo", "201", "from 40 to 200"),
    ("Title", "x".repeat(41), "up to 40 characters"),
  ]

  for (field, text, words) in mistakes {
    tab.type("Notes", "C4:0.5 D4")
    tab.type("Tempo", "100")
    tab.type(field, text)
    tab.click("Make the puzzle")
    expect complaint(tab).contains(words)
  }
}

test "the longest tune gets four bells, and an address of under 2,000 characters" {
  set_time_limit(120s)
  tab = open_tab("/")
  open_form(tab)
  tab.type("Title", "钟".repeat(40))
  make(tab, scales, amber: 2, jade: 2)
  expect tab.count(css(".note")) == 128 and bells_of(tab) == "C4–E4 D4–F4 G4–B4 A4–C5"
  expect tab.address().size < 500 and tally(tab) != "Every note is in reach"
  hang(tab, "C4/E4 D4/F4 G4/B4 A4/C5")
  expect tally(tab) == "Every note is in reach"
}

test "closing the form cancels the search" {
  tab = open_tab("/")
  open_form(tab)
  tab.type("Notes", "C4:0.5 D4")
  tab.press_in("Title", "enter")
  expect tab.is_visible("Casting the bells…")
  tab.press("escape")
  open_form(tab)
  wait(20s)
  expect not tab.is_visible("Casting the bells…") and complaint(tab) == ""
  tab.press("escape")
  expect tab.address() == "/" and own_tunes_listed(tab) == []
}

test "pressing again for the same song leaves the search running, and it's the later text that's made" {
  tab = open_tab("/")
  open_form(tab)
  for notes in ["C4:0.5 D4", "C4:0.5 | D4"] {
    tab.type("Notes", notes)
    tab.click("Make the puzzle")
    wait(5ms)
  }

  // A search that began again would first spend 100 ms on dropping the download.
  wait(80ms)
  tab.click("Edit a copy")
  expect tab.value("Notes") == "C4:0.5 D4"
}

test "the same puzzle is listed once, unless there's work on it to be left alone" {
  set_time_limit(120s)
  tab = open_tab("/")
  for _ in 0..2 {
    open_form(tab)
    make(tab, "C4:0.5 D4")
  }

  expect own_tunes_listed(tab) == ["My tune 2 bells"]
  tab.click(css("li:first-child .turn"))
  open_form(tab)
  make(tab, "C4:0.5 D4")
  expect tally(tab) == "1 silent of 2 notes" and not tab.is_visible("My answer")
  expect own_tunes_listed(tab) == ["My tune 2 bells", "My tune 2 bells · Solved"]
}

test "on a small phone, the form fits, and its buttons and its complaint are in sight" {
  set_time_limit(120s)
  tab = open_tab("/")
  tab.resize(360, 560)
  open_form(tab)
  tab.type("Notes", "{scales} {"W".repeat(300)}")
  tab.press_in("Title", "enter")
  expect not tab.overflows_horizontally(css("html, dialog, .alert"))
  dialog = tab.bounding_box(css("dialog"))
  for box in tab.bounding_boxes(css("dialog footer > *")) {
    expect dialog.y <= box.y and box.y + box.height <= dialog.y + dialog.height <= 560.0
  }
}

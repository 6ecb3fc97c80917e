import test_tabs { BrowserTab, css, open_tab, role, wait }
import ./page_helpers { QuietSpeaker, names_of, open_form }

with test_tabs, Speaker = QuietSpeaker {}

fn fields_of(tab: BrowserTab) -> List<Text> {
  ["Title", "Notes", "Tempo", "Amber's pace", "Jade's pace"].map(label => tab.value(label))
}

fn complaint(tab: BrowserTab) -> Text { tab.texts(role(:alert)).join("") }

test "the form has an example, and keeps what's typed until the page is reloaded" {
  tab = open_tab("/")
  open_form(tab)
  expect fields_of(tab) == ["", "", "100", "1", "1"] and tab.is_focused("Title")
  example = tab.texts(css("code"))[0]
  tab.type("Title", "Mine")
  tab.type("Notes", example)
  tab.type("Tempo", "72")
  tab.type("Jade's pace", "2")
  tab.click("Hear it")
  expect complaint(tab) == ""
  tab.press("escape")
  tab.click("Tunes 0/12")
  tab.click(css("a", showing: "Sakura"))
  open_form(tab)
  expect fields_of(tab) == ["Mine", example, "72", "1", "2"]
  tab.back()
  expect tab.count(css("dialog")) == 0
  tab.reload()
  open_form(tab)
  expect fields_of(tab) == ["", "", "100", "1", "1"]
}

test "Hear it plays the notes as they're typed, until the form is closed" {
  notes = "R:2 bb3:0.5 R:0.5 C#4|Db4:1.5 B♯3"
  tab = open_tab("/")
  open_form(tab)
  tab.type("Notes", notes)
  tab.type("Tempo", "120")
  tab.click("Hear it")
  [call] = Speaker.ring.calls else panic("it's rung once")
  chimes = call.args.chimes
  expect names_of(chimes) == "A♯3 C♯4 C♯4 C4"
  expect chimes.map(it => (it.start - chimes[0].start).to_fixed(3))
    == ["0.000", "0.500", "1.000", "1.750"]
  hushes = Speaker.hush.calls.size
  tab.click("Close")
  expect Speaker.hush.calls.size == hushes + 1
  open_form(tab)
  expect tab.value("Notes") == notes
}

test "the tune can be stopped while it lasts, and never sounds over itself or a performance" {
  tab = open_tab("/")
  tab.click("Perform")
  open_form(tab)
  expect tab.count(css(".playhead")) == 0 and tab.texts(css(".play")) == ["Perform"]
  tab.type("Notes", "C4:10")
  for button in ["Hear it", "Hear it", "Stop the tune", "Hear it"] {
    hushes = Speaker.hush.calls.size
    tab.click(button)
    expect Speaker.hush.calls.size == hushes + 1
  }

  wait(6s)
  expect tab.is_visible("Stop the tune")
  wait(3s)
  expect not tab.is_visible("Stop the tune")
}

test "Hear it says what's wrong, and plays nothing" {
  tab = open_tab("/")
  open_form(tab)
  tab.type("Notes", "C4 H4 X9")
  tab.click("Hear it")
  expect complaint(tab) == "“H4” isn't a note. Write a letter from A to G and an octave, as in F#4."
  expect Speaker.ring.calls.is_empty()
  tab.type("Notes", "C4")
  tab.click("Hear it")
  expect complaint(tab) == ""
}

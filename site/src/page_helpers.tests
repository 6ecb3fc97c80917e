import test_tabs { BrowserTab, css }
import ./chime { Chime }
import ./pitch
import ./speaker { Speaker }

// A test reads what was played from `Speaker.ring.calls`. Its clock stands still, as in a browser
// that has no sound.
pub data QuietSpeaker {}

pub QuietSpeaker is Speaker {
  fn ring(self, _chimes: [Chime]) {}

  fn hush(self) {}

  fn time(self) -> F64 { 0.0 }
}

pub fn names_of(chimes: [Chime]) -> Text { chimes.map(chime => pitch.name(chime.pitch)).join(" ") }

pub fn ambers_notes(tab: BrowserTab) -> Text { tab.texts(css(".voice.by-amber")).join(" ") }

pub fn jades_notes(tab: BrowserTab) -> Text { tab.texts(css(".voice.by-jade")).join(" ") }

pub fn tally(tab: BrowserTab) -> Text { tab.texts(css(".tally")).join("") }

pub fn open_form(tab: BrowserTab) {
  tab.click("Tunes 0/12")
  tab.click("Write a tune")
}

pub fn own_tunes_listed(tab: BrowserTab) -> List<Text> {
  tab.click("Tunes 0/12")
  tunes = tab.texts(css(".own a"))
  expect tab.is_visible("Tunes of your own") == not tunes.is_empty()
  tab.click("Close")
  tunes
}

fn place_of(tab: BrowserTab, bell: Str) -> Int {
  (front, back) = (tab.texts(css(".voice.by-amber")), tab.texts(css(".voice.by-jade")))
  names = List.filled_by(front.size, at => "{front[at]}–{back[at]} {back[at]}–{front[at]}")
  names.find_where(name => name.contains(bell)) else panic("no such bell")
}

// Does as the hints say, by the keys, until no note is missed.
pub fn follow_hints(tab: BrowserTab) {
  for _ in 0..16 {
    if tab.is_disabled("Hint") { break }
    tab.click("Hint")
    (hint, turn) = (tab.texts(css(".caption"))[0], tab.name_of(css(".hinted")))
    if hint.contains("turning") {
      tab.press_in(turn, "enter")
      continue
    }

    to = hint.cut_text("just right of ").1.map(rest => place_of(tab, rest.cut('.').0) + 1) else 0
    from = place_of(tab, turn.words().list()[2])
    tab.press_in(turn.replace("Turn", "Move"), "space")
    for _ in to..from { tab.press("left") }
    tab.press("space")
  }

  expect tally(tab) == "Every note is in reach"
}

pub fn playhead_of(tab: BrowserTab) -> F64 {
  style = tab.attribute(css(".playhead"), "style") else ""
  style.replace("--time: ", "").replace(";", "").to_float() else panic("no playhead")
}

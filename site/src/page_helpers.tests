import test_tabs { BrowserTab, css }
import ./chime { Chime }
import ./pitch
import ./speaker { Speaker }

// A test reads what was played from `Speaker.ring.calls`. Its clock stands still, as in a browser
// that has no sound.
pub data QuietSpeaker {}

pub QuietSpeaker is Speaker {
  fn ring(self, _chimes: [Chime]) {}

  fn hush(self) {}

  fn time(self) -> F64 { 0.0 }
}

pub fn names_of(chimes: [Chime]) -> Text { chimes.map(chime => pitch.name(chime.pitch)).join(" ") }

pub fn ambers_notes(tab: BrowserTab) -> Text { tab.texts(css(".voice.by-amber")).join(" ") }

pub fn jades_notes(tab: BrowserTab) -> Text { tab.texts(css(".voice.by-jade")).join(" ") }

pub fn tally(tab: BrowserTab) -> Text { tab.texts(css(".tally")).join("") }

pub fn playhead_of(tab: BrowserTab) -> F64 {
  style = tab.attribute(css(".playhead"), "style") else ""
  style.replace("--time: ", "").replace(";", "").to_float() else panic("no playhead")
}

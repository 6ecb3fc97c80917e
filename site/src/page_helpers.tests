import json
import test_tabs { BrowserTab, css, open_blank_tab, wait }
import ./helpers { rack_of }
import ./rack { Rack }

pub fn ambers_notes(tab: BrowserTab) -> Text { tab.texts(css(".voice.by-amber")).join(" ") }

pub fn jades_notes(tab: BrowserTab) -> Text { tab.texts(css(".voice.by-jade")).join(" ") }

pub fn tally(tab: BrowserTab) -> Text { tab.texts(css(".tally")).join("") }

pub const save_key = "bells-with-two-voices"

pub fn save_of(tab: BrowserTab) -> Text {
  tab.stored(:local, save_key) else panic("nothing is saved")
}

// Opens the page in a browser of its own, which has that text as its save.
pub fn open_save(text: Str, address: Str = "/") -> BrowserTab {
  tab = open_blank_tab(browser: "with a save")
  tab.store(:local, save_key, text)
  tab.visit(address)
  tab
}

// A save as the page wrote it before it kept answers or listed airs. Each tune has the same work.
pub fn older_save(ids: [Text], bells: Str = "", was_solved: Bool = false) -> Text {
  places = if bells.is_empty() { "[]" } else { json.encode(rack_of(bells).places) }
  entry = `{"places":` + places + `,"was_solved":` + "{was_solved}}"
  `{"attempts":{` + ids.map(id => "{json.quote(id)}:{entry}").join(",") + "}}"
}

// The button's label has a count, which depends on what's been solved.
pub fn open_tunes(tab: BrowserTab) { tab.click(css("header button", showing: "Tunes")) }

pub fn choose_tune(tab: BrowserTab, title: Str) {
  open_tunes(tab)
  tab.click(css("a", showing: title))
}

pub fn open_form(tab: BrowserTab) {
  open_tunes(tab)
  tab.click("Write a tune")
}

pub const field_labels: List<Text> = ["Title", "Notes", "Tempo", "Amber's pace", "Jade's pace"]

pub fn fields_of(tab: BrowserTab) -> List<Text> { field_labels.map(label => tab.value(label)) }

// The form has to be open. A page test gives each of the worker's jobs 10 ms.
pub fn make(tab: BrowserTab, notes: Str, amber: Int = 1, jade: Int = 1) {
  tab.type("Notes", notes)
  tab.type("Amber's pace", "{amber}")
  tab.type("Jade's pace", "{jade}")
  tab.click("Make the puzzle")
  wait(200ms)
}

pub fn own_tunes_listed(tab: BrowserTab) -> List<Text> {
  open_tunes(tab)
  tunes = tab.texts(css(".own a"))
  expect tab.is_visible("Tunes of your own") == not tunes.is_empty()
  tab.click("Close")
  tunes
}

pub fn rack_shown(tab: BrowserTab) -> Rack {
  (front, back) = (tab.texts(css(".voice.by-amber")), tab.texts(css(".voice.by-jade")))
  rack_of(List.filled_by(front.size, at => "{front[at]}/{back[at]}").join(" "))
}

// From the lowest to the highest.
pub fn bells_of(tab: BrowserTab) -> Text {
  rack_shown(tab).bells().sorted_by(bell => bell.center).map(bell => bell.name()).join(" ")
}

fn place_of(tab: BrowserTab, name: Str) -> Int {
  rack_shown(tab).bells().find_where(bell => bell.name() == name) else panic("no such bell")
}

fn move_left(tab: BrowserTab, name: Str, to: Int) {
  from = place_of(tab, name)
  tab.press_in("Move the {name} bell", "space")
  for _ in to..from { tab.press("left") }
  tab.press("space")
}

pub fn hang(tab: BrowserTab, bells: Str) {
  for place, hung in rack_of(bells).places {
    move_left(tab, hung.bell.name(), place)
    if rack_shown(tab).places[place] != hung { tab.click("Turn the {hung.bell.name()} bell") }
  }
}

// Does as the hints say, by the keys, until no note is missed.
pub fn follow_hints(tab: BrowserTab) {
  for _ in 0..16 {
    if tab.is_disabled("Hint") { break }
    tab.click("Hint")
    (hint, turn) = (tab.texts(css(".caption"))[0], tab.name_of(css(".hinted")))
    if hint.contains("turning") {
      tab.press_in(turn, "enter")
      continue
    }

    to = hint.cut_text("just right of ").1.map(rest => place_of(tab, rest.cut('.').0) + 1) else 0
    move_left(tab, turn.words().list()[2], to)
  }

  expect tally(tab) == "Every note is in reach"
}

pub fn playhead_of(tab: BrowserTab) -> F64 {
  style = tab.attribute(css(".playhead"), "style") else ""
  style.replace("--time: ", "").replace(";", "").to_float() else panic("no playhead")
}

pub fn position_of(tab: BrowserTab, ringer: Str) -> F64 {
  style = tab.attribute(css(".by-{ringer} .ringer"), "style") else ""
  style.replace("--position: ", "").replace(";", "").to_float() else panic("no position")
}

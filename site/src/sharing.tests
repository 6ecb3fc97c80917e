import random
import test_tabs { css, open_tab, wait }
import ./address
import ./fake_speaker { FakeSpeaker }
import ./helpers { birthday, birthday_id }
import ./notation
import ./page_helpers {
  ambers_notes, bells_of, field_labels, fields_of, follow_hints, hang, make, open_form, open_tunes,
  own_tunes_listed,
}
import ./speaker { Speaker }

with test_tabs, Speaker = FakeSpeaker {}

const birthday_link = "/?tune={birthday_id}"

// test/write.mjs has a browser that refuses to copy.
test "only a tune of one's own has a link to copy, which is just its address" {
  tab = open_tab("/")
  expect not tab.is_visible("Copy link") and not tab.is_visible("Edit a copy")
  tab.visit("{birthday_link}&from=mail")
  tab.click("Copy link")
  link = tab.copied() else ""
  expect link.starts_with("http") and link.ends_with(birthday_link)
  expect tab.is_visible("Copied.") and not tab.is_visible("Link")
}

test "a copy begins the same, and then has its own bells and its own work" {
  set_time_limit(120s)
  tab = open_tab("/")
  open_form(tab)
  tab.type("Title", "Happy Birthday")
  tab.type("Tempo", "132")
  make(tab, birthday, amber: 2)
  (original, first_notes) = (tab.address(), ambers_notes(tab))
  hang(tab, "G4/B4 A4/C5 D5/F5 E5/G5")
  tab.reload()

  tab.click("Edit a copy")
  expect ["Title", "Tempo", "Amber's pace", "Jade's pace"].map(label => tab.value(label))
    == ["Happy Birthday", "132", "2", "1"]
  expect notation.read(tab.value("Notes")) == notation.read(birthday)
  make(tab, tab.value("Notes"))
  expect tab.count(css(".place")) == 6
  follow_hints(tab)
  (copied, solved_notes) = (tab.address(), ambers_notes(tab))
  expect own_tunes_listed(tab)
    == ["Happy Birthday 6 bells · Solved", "Happy Birthday 4 bells · Solved"]
  tab.visit(original)
  expect ambers_notes(tab) == "G4 A4 D5 E5" and bells_of(tab) == "G4–B4 A4–C5 D5–F5 E5–G5"

  tab.visit(copied)
  open_tunes(tab)
  tab.click(css(".own li:last-child button"))
  tab.click(css(".confirm .danger"))
  tab.reload()
  expect own_tunes_listed(tab) == ["Happy Birthday 6 bells · Solved"]
    and ambers_notes(tab) == solved_notes
  tab.visit(original)
  expect ambers_notes(tab) == first_notes and not tab.is_visible("My answer")
}

const made = "C4:0.5 D4 E4 F4 C4:2"
const half_written = "G4 A4 B4 G4"
const question = "Replace the tune that you were writing?"

test "Edit a copy asks before it replaces a tune that's being written" {
  set_time_limit(120s)
  tab = open_tab("/")
  open_form(tab)
  make(tab, made)
  tab.click("Edit a copy")
  expect not tab.is_visible(question) and tab.value("Notes") == made
  tab.type("Notes", half_written)
  tab.click("Close")

  tab.click("Edit a copy")
  expect tab.is_visible(question) and not tab.is_visible("Notes")
  tab.click("Cancel")
  expect tab.count(css("dialog")) == 0
  open_form(tab)
  expect tab.value("Notes") == half_written
  tab.click("Close")

  tab.click("Edit a copy")
  tab.click("Replace")
  expect tab.value("Notes") == made
  tab.click("Close")
  tab.click("Edit a copy")
  expect not tab.is_visible(question) and tab.value("Notes") == made
}

// What may be typed in each field. Some of these make no puzzle.
const typings: List<List<Text>> = [
  ["", "Mine"],
  [made, made, "C4:0.5 D4", "C4 E4", "H4", " "],
  ["100", "72", "fast"],
  ["1", "2"],
  ["1", "2"],
]

// `fields` is what the form should have, and `safe` is what was last made or filled in.
test "whatever is done, what's typed is only lost after a yes, and there's no needless question" {
  set_time_limit(120s)
  var rng = random.new(each(0..4))
  tab = open_tab("/")
  open_form(tab)
  make(tab, made)
  var fields: List<Text> = ["", made, "100", "1", "1"]
  var safe = copy fields
  for _ in 0..14 {
    open_form(tab)
    expect fields_of(tab) == fields

    // A field may be changed while the search is under way.
    pressed = copy fields
    if rng.chance(0.4) { tab.click("Make the puzzle") }
    if rng.chance(0.7) {
      at = rng.below(fields.size)
      fields[at] = typings[at][rng.below(typings[at].size)]
      tab.type(field_labels[at], fields[at])
    }

    wait(200ms)
    if tab.count(css("dialog")) == 0 { safe = pressed } else { tab.click("Close") }
    if rng.chance(0.3) { continue }

    tab.click("Edit a copy")
    would_be_lost = not fields[1].is_blank() and fields != safe
    expect tab.is_visible(question) == would_be_lost
    if would_be_lost and rng.chance(0.6) {
      if rng.chance(0.5) { tab.click("Cancel") } else { tab.press("escape") }
      expect tab.count(css("dialog")) == 0
      continue
    }

    if would_be_lost { tab.click("Replace") }
    shown = address.find(tab.address().cut('=').1 else "") else panic("that's a tune of one's own")
    (fields, safe) = (fields_of(tab), fields_of(tab))
    expect fields[..2] == [shown.title, notation.write(shown.tune)]
    tab.click("Close")
  }
}

test "keys don't reach the puzzle while it asks, and going back takes the question away" {
  tab = open_tab("/")
  open_form(tab)
  make(tab, made)
  open_form(tab)
  tab.type("Notes", half_written)
  tab.click("Close")
  tab.click("Edit a copy")
  tab.press("p")
  expect tab.is_visible(question) and tab.texts(css(".play")) == ["Perform"]
  tab.back()
  expect tab.count(css("dialog")) == 0
  open_form(tab)
  expect tab.value("Notes") == half_written
  tab.click("Close")
  tab.forward()
  tab.click("Edit a copy")
  tab.click("Cancel")
  tab.press("p")
  expect tab.texts(css(".play")) == ["Stop"]
}

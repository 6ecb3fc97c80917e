import test_tabs { css, open_tab }
import ./helpers { birthday, birthday_id }
import ./notation
import ./page_helpers {
  QuietSpeaker, ambers_notes, bells_of, follow_hints, hang, make, open_form, own_tunes_listed,
}
import ./speaker { Speaker }

with test_tabs, Speaker = QuietSpeaker {}

const birthday_link = "/?tune={birthday_id}"

// test/write.mjs has a browser that refuses to copy.
test "only a tune of one's own has a link to copy, which is just its address" {
  tab = open_tab("/")
  expect not tab.is_visible("Copy link") and not tab.is_visible("Edit a copy")
  tab.visit("{birthday_link}&from=mail")
  tab.click("Copy link")
  link = tab.copied() else ""
  expect link.starts_with("http") and link.ends_with(birthday_link)
  expect tab.is_visible("Copied.") and not tab.is_visible("Link")
}

test "a copy begins the same, and then has its own bells and its own work" {
  set_time_limit(120s)
  tab = open_tab("/")
  open_form(tab)
  tab.type("Title", "Happy Birthday")
  tab.type("Tempo", "132")
  make(tab, birthday, amber: 2)
  (original, first_notes) = (tab.address(), ambers_notes(tab))
  hang(tab, "G4/B4 A4/C5 D5/F5 E5/G5")
  tab.reload()

  tab.click("Edit a copy")
  expect ["Title", "Tempo", "Amber's pace", "Jade's pace"].map(label => tab.value(label))
    == ["Happy Birthday", "132", "2", "1"]
  expect notation.read(tab.value("Notes")) == notation.read(birthday)
  make(tab, tab.value("Notes"))
  expect tab.count(css(".place")) == 6
  follow_hints(tab)
  (copied, solved_notes) = (tab.address(), ambers_notes(tab))
  expect own_tunes_listed(tab)
    == ["Happy Birthday 6 bells · Solved", "Happy Birthday 4 bells · Solved"]
  tab.visit(original)
  expect ambers_notes(tab) == "G4 A4 D5 E5" and bells_of(tab) == "G4–B4 A4–C5 D5–F5 E5–G5"

  tab.visit(copied)
  tab.click("Tunes 0/12")
  tab.click(css(".own li:last-child button"))
  tab.click(css(".confirm .danger"))
  tab.reload()
  expect own_tunes_listed(tab) == ["Happy Birthday 6 bells · Solved"]
    and ambers_notes(tab) == solved_notes
  tab.visit(original)
  expect ambers_notes(tab) == first_notes and not tab.is_visible("My answer")
}

const made = "C4:0.5 D4 E4 F4 C4:2"
const half_written = "G4 A4 B4 G4"
const question = "Replace the tune that you were writing?"

test "Edit a copy asks before it replaces a tune that's being written" {
  set_time_limit(120s)
  tab = open_tab("/")
  open_form(tab)
  make(tab, made)
  tab.click("Edit a copy")
  expect not tab.is_visible(question) and tab.value("Notes") == made
  tab.type("Notes", half_written)
  tab.click("Close")

  tab.click("Edit a copy")
  expect tab.is_visible(question) and not tab.is_visible("Notes")
  tab.click("Cancel")
  expect tab.count(css("dialog")) == 0
  open_form(tab)
  expect tab.value("Notes") == half_written
  tab.click("Close")

  tab.click("Edit a copy")
  tab.click("Replace")
  expect tab.value("Notes") == made
  tab.click("Close")
  tab.click("Edit a copy")
  expect not tab.is_visible(question) and tab.value("Notes") == made
}

import test_tabs { BrowserTab, css, open_tab }
import ./address
import ./fake_speaker { FakeSpeaker }
import ./helpers { birthday_id, rack_of, song_of }
import ./page_helpers { ambers_notes, follow_hints, open_tunes, own_tunes_listed, tally }
import ./speaker { Speaker }

with test_tabs, Speaker = FakeSpeaker {}

const birthday_link = "/?tune={birthday_id}"

// Turning either bell solves it.
fn short_link(title: Str, spare: Str = "") -> Text {
  own = OwnTune.of(
    song_of("C4:0.5 D4", title: title),
    rack_of("C4/E4 D4/F4 {spare}"),
    rack_of("C4/E4 F4/D4 {spare}"),
  )
  "/?tune={address.id_of(own else panic("that's a puzzle"))}"
}

fn remove(tab: BrowserTab, title: Str, answer: Str = "Remove") {
  open_tunes(tab)
  tab.click("Remove {title}")
  tab.click(css(".confirm button", text: answer))
  tab.click("Close")
}

test "a link opens its puzzle, which is listed once its rack is changed, and has hints" {
  set_time_limit(120s)
  tab = open_tab(birthday_link)
  expect tab.texts(css("h2")) == ["Happy Birthday"] and ambers_notes(tab) == "D5 G4 E5 C5"
  expect tab.texts(css(".pace")) == ["Jade walks 1 place a beat", "Amber walks 2 places a beat"]
  expect tab.count(css(".note")) == 25 and tab.count(css(".note.silent")) > 0
  tab.click("Hint")
  expect own_tunes_listed(tab) == []
  tab.click("Turn the G4–B4 bell")
  expect own_tunes_listed(tab) == ["Happy Birthday 4 bells"]
  follow_hints(tab)
  expect own_tunes_listed(tab) == ["Happy Birthday 4 bells · Solved"]
  expect tab.is_visible("Tunes 0/12")
}

test "a damaged link gets the usual notice" {
  (end, middle) = (birthday_link.size - 1, birthday_link.size / 2)
  tab = open_tab(
    each(
      "{birthday_link[..end]}",
      "{birthday_link}.",
      "{birthday_link[..middle]}7{birthday_link[middle + 1..]}",
    )
  )

  expect tab.texts(css("h2")) == ["Twinkle, Twinkle"]
  expect tab.is_visible("There's no tune at that address, so here's another.")
}

test "they're listed above the airs, with the latest change first" {
  tab = open_tab("/?tune=air-7")
  tab.click("Turn the D4–F4 bell")
  for title in ["One", "Two"] {
    tab.visit(short_link(title))
    tab.click("Turn the C4–E4 bell")
  }

  open_tunes(tab)
  expect tab.texts(css("h3")) == ["Tunes of your own", "Airs that you've begun"]
  expect tab.texts(css(".own b")) == ["Two", "One"] and tab.texts(css(".airs a")) == ["Air No. 7"]
  tab.click(css("a", showing: "One"))
  expect tab.texts(css(".own b")) == [] and tally(tab) == "Every note is in reach"
  tab.click("Start over")
  expect own_tunes_listed(tab) == ["One 2 bells · Solved", "Two 2 bells · Solved"]
}

test "Remove asks first, and then forgets just that puzzle" {
  tab = open_tab(short_link("One"))
  tab.click("Turn the C4–E4 bell")
  tab.visit(short_link("Two"))
  tab.click("Turn the C4–E4 bell")
  remove(tab, "One", answer: "Cancel")
  expect own_tunes_listed(tab).size == 2
  remove(tab, "One")
  tab.reload()
  expect own_tunes_listed(tab) == ["Two 2 bells · Solved"] and ambers_notes(tab) == "E4 D4"
  tab.visit(short_link("One"))
  expect ambers_notes(tab) == "C4 D4" and not tab.is_visible("My answer")
}

test "each tab that has a removed puzzle open goes back to its start, with nothing to undo" {
  tabs = List.filled_by(2, _ => open_tab(short_link("One")))
  tabs[0].click("Turn the C4–E4 bell")
  tabs[1].click("Turn the {each("C4–E4", "D4–F4")} bell")
  expect tabs.all(tab => tab.is_visible("My answer"))
  remove(tabs[0], "One")
  for tab in tabs {
    expect ambers_notes(tab) == "C4 D4" and tab.is_disabled("Undo")
    expect own_tunes_listed(tab) == [] and not tab.is_visible("My answer")
  }
}

test "a tune can be removed by the keys, which go on working in the list" {
  tab = open_tab(short_link("One"))
  tab.click("Turn the C4–E4 bell")
  tab.press_in("Tunes 0/12", "enter")
  tab.press_in("Remove One", "enter")
  tab.press("escape")
  expect tab.is_focused("Remove One")
  tab.press("enter")
  tab.press_in(css(".confirm .danger"), "enter")
  expect tab.is_visible("Choose a tune") and not tab.is_visible("Tunes of your own")
  tab.press("p")
  tab.press("escape")
  expect tab.count(css("dialog")) == 0 and tab.is_visible("Perform")
}

test "the widest title fits beside the widest rack, in the list and in the question" {
  set_time_limit(120s)
  (title, spare) = (each("钟", "W").repeat(40), "C3/E3 D3/F3 E3/G3 F3/A3 G5/B5 A5/C6")
  tab = open_tab(short_link(title, spare: spare))
  tab.resize(each(360, 1000, 1280), 900)
  heading = tab.bounding_box(css("h2"))
  for part in [".beam", ".tally", ".by-jade .carpet"] {
    box = tab.bounding_box(css(part))
    expect heading.x + heading.width <= box.x or heading.y + heading.height <= box.y
  }

  tab.click("Turn the C4–E4 bell")
  open_tunes(tab)
  tab.click("Remove {title}")
  expect not tab.overflows_horizontally(css("html, h2, dialog, .own a"))
}

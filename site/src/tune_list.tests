import random
import test_tabs { BrowserTab, css, open_tab }
import ./fake_speaker { FakeSpeaker }
import ./page_helpers {
  hang, make, older_save, open_form, open_save, open_tunes, save_key, save_of, tally,
}
import ./speaker { Speaker }

with test_tabs, Speaker = FakeSpeaker {}

fn airs_listed(tab: BrowserTab) -> List<Text> {
  open_tunes(tab)
  airs = tab.texts(css(".airs a"))
  expect tab.is_visible("Airs that you've begun") == not airs.is_empty()
  tab.click("Close")
  airs
}

test "each kind of tune has its own details, and only the open one is marked as current" {
  set_time_limit(120s)
  tab = open_tab("/")
  open_form(tab)
  make(tab, "C4:0.5 D4 E4 F4 C4:2")
  own = tab.address()
  tab.visit("/?tune=air-7")
  tab.click("Turn the D4–F4 bell")
  tab.visit("/?tune=twinkle")
  hang(tab, "D4/B3 E4/C4 F4/A4 G4/B4")
  for (address, words) in [
    ("/?tune=twinkle", "1. Twinkle, Twinkle 4 bells · Solved"),
    (own[..], "My tune 2 bells"),
    ("/?tune=air-7", "Air No. 7"),
  ] {
    tab.visit(address)
    open_tunes(tab)
    expect tab.texts(css("a[aria-current]")) == [words]
    expect tab.name_of(css("dialog li button")) == "Remove My tune"
  }
}

test "the airs that have been changed are listed, the latest first" {
  tab = open_tab("/?tune=air-7")
  expect airs_listed(tab) == []
  tab.click("Turn the D4–F4 bell")
  tab.visit("/?tune=air-12")
  tab.click("Turn the A3–C4 bell")
  tab.visit("/?tune=air-0")
  expect airs_listed(tab) == ["Air No. 12 Solved", "Air No. 7"]
  open_tunes(tab)
  tab.click("Air No. 7")
  expect tally(tab) == "2 silent of 24 notes"
  expect airs_listed(tab) == ["Air No. 12 Solved", "Air No. 7"]
  tab.click("Start over")
  expect airs_listed(tab) == ["Air No. 7", "Air No. 12 Solved"] and tab.is_visible("Tunes 0/12")
}

test "neither a hint, a performance nor a bell that's put back where it was begins an air" {
  tab = open_tab("/?tune=air-7")
  tab.click("Hint")
  tab.click("Perform")
  tab.press("ctrl+z")
  tab.press_in("Move the D4–F4 bell", "space")
  tab.press("right")
  tab.press("left")
  tab.press("space")
  expect airs_listed(tab) == []
}

test "airs from an older save come last until they're changed, and other tunes aren't listed" {
  tab = open_save(older_save(["air-7", "air--5", "twinkle", "air-3"]))
  tab.visit("/?tune=air-012")
  tab.click("Turn the A3–C4 bell")
  expect airs_listed(tab) == ["Air No. 12 Solved", "Air No. 3", "Air No. 7"]
  tab.visit("/?tune=air-7")
  tab.click("Turn the D4–F4 bell")
  expect airs_listed(tab) == ["Air No. 7", "Air No. 12 Solved", "Air No. 3"]
}

test "a tab that slept through a change and its undoing still learns the new order" {
  tab = open_save(older_save(["air-7", "air-3"]))
  expect airs_listed(tab) == ["Air No. 3", "Air No. 7"]
  tab.hide()
  saved = save_of(tab)
  swapped = saved.replace("air-7", "air-x").replace("air-3", "air-7").replace("air-x", "air-3")
  tab.store(:local, save_key, swapped, is_heard: false)
  tab.show()
  expect airs_listed(tab) == ["Air No. 7", "Air No. 3"]
}

test "however tabs take turns at airs, each lists them by their latest change" {
  set_time_limit(120s)
  var rng = random.new(each(0..2)), expected = List<Text>()
  tabs = [7, 0, 1, 7].map(number => open_tab("/?tune=air-{number}"))
  for _ in 0..8 {
    tab = tabs[rng.below(tabs.size)]
    title = tab.texts(css("h2"))[0]
    if rng.chance(0.25) {
      tab.reload()
    } else {
      tab.click(css("li:first-child .turn"))
      expected = [title] + expected.filter(other => other != title)
    }

    expect airs_listed(tabs[rng.below(tabs.size)]) == expected
  }
}

test "with 200 airs, the list fits the screen, and A new air is in sight" {
  set_time_limit(120s)
  tab = open_save(
    older_save(List.filled_by(199, at => "air-{99_999 - at}") + ["air-{Int.max_value()}"])
  )
  (width, height) = each((360, 640), (1280, 800))
  tab.resize(width, height)
  open_tunes(tab)
  expect tab.count(css(".airs a")) == 200
  expect not tab.overflows_horizontally(css("html, dialog, .airs a"))
  (button, dialog) = (tab.bounding_box("A new air"), tab.bounding_box(css("dialog")))
  expect dialog.y <= button.y
    and button.y + button.height <= dialog.y + dialog.height <= F64(height)
}

// Saves that the page can read only in part, or not at all.
import test_tabs { BrowserTab, css, open_blank_tab, open_tab }
import ./page_helpers { QuietSpeaker, make, open_form, own_tunes_listed, tally }
import ./speaker { Speaker }

with test_tabs, Speaker = QuietSpeaker {}

const slot = "bells-with-two-voices"
const notice = "Some saved work couldn't be read."

fn save_of(tab: BrowserTab) -> Text { tab.stored(:local, slot) else panic("nothing is saved") }

fn open_save(text: Str, tune: Str) -> BrowserTab {
  tab = open_blank_tab(browser: "later")
  tab.store(:local, slot, text)
  tab.visit("/?tune={tune}")
  tab
}

fn tally_at(tab: BrowserTab, tune: Str) -> Text {
  tab.visit("/?tune={tune}")
  tally(tab)
}

test "a bell that's damaged in the save costs only its own tune, and the page says so" {
  set_time_limit(120s)
  before = open_tab("/?tune=sakura")
  expect tally(before) == "8 silent of 22 notes"
  before.click("Turn the B4–D5 bell")
  open_form(before)
  make(before, "C4:0.5 D4 E4 F4 C4:2")
  before.visit("/?tune=twinkle")
  before.click("Turn the C4–E4 bell")
  expect tally(before) == "1 silent of 14 notes"
  (others, some(twinkle)) = save_of(before).cut_text(`"twinkle"`) else panic("it was saved")
  damaged = others + `"twinkle"` + twinkle.replace(`"center":60,"edge":64`, `"center":60,"edge":66`)

  tab = open_save(damaged, "sakura")
  expect tally(tab) == "4 silent of 22 notes" and tab.is_visible(notice)
  expect own_tunes_listed(tab) == ["My tune 2 bells"]
  expect tally_at(tab, "twinkle") == "3 silent of 14 notes"
  tab.click("Turn the C4–E4 bell")
  tab.reload()
  expect tally(tab) == "1 silent of 14 notes" and not tab.is_visible(notice)
  expect tally_at(tab, "sakura") == "4 silent of 22 notes"
  expect own_tunes_listed(tab) == ["My tune 2 bells"]
}

// Saves that the page can read only in part, or not at all.
import json
import test_tabs { BrowserTab, css, open_tab, wait }
import ./fake_speaker { FakeSpeaker }
import ./page_helpers {
  ambers_notes, choose_tune, hang, make, older_save, open_form, open_save, open_tunes,
  own_tunes_listed, save_key, save_of, tally,
}
import ./speaker { Speaker }

with test_tabs, Speaker = FakeSpeaker {}

const notice = "Some saved work couldn't be read."

fn tally_at(tab: BrowserTab, tune: Str) -> Text {
  tab.visit("/?tune={tune}")
  tally(tab)
}

test "a bell that's damaged in the save costs only its own tune, and the page says so" {
  set_time_limit(120s)
  before = open_tab("/?tune=sakura")
  expect tally(before) == "8 silent of 22 notes"
  before.click("Turn the B4–D5 bell")
  open_form(before)
  make(before, "C4:0.5 D4 E4 F4 C4:2")
  before.visit("/?tune=twinkle")
  before.click("Turn the C4–E4 bell")
  expect tally(before) == "1 silent of 14 notes"
  (others, some(twinkle)) = save_of(before).cut_text(`"twinkle"`) else panic("it was saved")
  damaged = others + `"twinkle"` + twinkle.replace(`"center":60,"edge":64`, `"center":60,"edge":66`)

  tab = open_save(damaged, address: "/?tune=sakura")
  expect tally(tab) == "4 silent of 22 notes" and tab.is_visible(notice)
  expect own_tunes_listed(tab) == ["My tune 2 bells"]
  expect tally_at(tab, "twinkle") == "3 silent of 14 notes"
  tab.click("Turn the C4–E4 bell")
  tab.reload()
  expect tab.stored(:local, "{save_key}.unread") == damaged
  expect tally(tab) == "1 silent of 14 notes" and not tab.is_visible(notice)
  expect tally_at(tab, "sakura") == "4 silent of 22 notes"
  expect own_tunes_listed(tab) == ["My tune 2 bells"]
}

test "a rack that has other bells is ignored with no notice, and its tune keeps its answer" {
  set_time_limit(120s)
  before = open_tab("/")
  hang(before, "D4/B3 E4/C4 F4/A4 G4/B4")
  before.click("Start over")
  before.click("Turn the C4–E4 bell")
  expect tally(before) == "1 silent of 14 notes"
  (in_play, some(answer)) = save_of(before).cut_text("earlier_answer") else panic("it was saved")
  retuned = in_play.replace(`"center":60,"edge":64`, `"center":60,"edge":63`)

  tab = open_save("{retuned}earlier_answer{answer}", address: "/?tune=twinkle")
  expect tally(tab) == "3 silent of 14 notes" and not tab.is_visible(notice)
  expect tab.is_visible("Tunes 1/12")
  tab.click("My answer")
  expect ambers_notes(tab) == "D4 E4 F4 G4"
}

test "a save that's cut short has its notice below a wrong address's, and Remove mends it" {
  set_time_limit(120s)
  before = open_tab("/?tune=sakura")
  before.click("Turn the B4–D5 bell")
  open_form(before)
  make(before, "C4:0.5 D4 E4 F4 C4:2")
  save = save_of(before)

  tab = open_save(save[..save.size - 1], address: "/?tune=Minuet")
  notices: List<Text> = ["There's no tune at that address, so here's another.", notice]
  expect tab.texts(css("h2")) == ["Twinkle, Twinkle"] and tab.texts(css(".alert p")) == notices
  (dismissed, left) = each((".alert:has(+ .alert)", 1), (".alert + .alert", 0))
  tab.click(css("{dismissed} button"))
  expect tab.texts(css(".alert p")) == [notices[left]]

  expect tally_at(tab, "sakura") == "4 silent of 22 notes" and tab.is_visible(notice)
  open_tunes(tab)
  tab.click("Remove My tune")
  tab.click(css(".confirm .danger"))
  tab.reload()
  expect tally(tab) == "4 silent of 22 notes" and not tab.is_visible(notice)
  expect own_tunes_listed(tab) == []
}

test "a save that can't be read at all leaves a page that works, and a notice until it's dismissed" {
  tab = open_save(each(`{"attempts":`, `{"attempts":[]}`, "null", ""), address: "/?tune=twinkle")
  expect tally(tab) == "3 silent of 14 notes" and tab.is_visible(notice)
  tab.click("Turn the C4–E4 bell")
  expect tally(tab) == "1 silent of 14 notes" and tab.is_visible(notice)
  choose_tune(tab, "Sakura")
  wait(1m)
  expect tab.is_visible(notice)
  tab.click("Dismiss")
  choose_tune(tab, "Twinkle, Twinkle")
  expect tally(tab) == "1 silent of 14 notes" and not tab.is_visible(notice)
}

test "damage that comes while the page is open is reported each time, but only once" {
  tab = open_tab("/?tune=sakura")
  tab.click("Turn the B4–D5 bell")
  for tune in ["minuet", "air-3"] {
    expect not tab.is_visible(notice)
    tab.store(:local, save_key, save_of(tab).replace(`"sakura"`, json.quote(tune) + `:7,"sakura"`))
    tab.click("Dismiss")
    tab.hide()
    tab.show()
    expect tally(tab) == "4 silent of 22 notes" and not tab.is_visible(notice)
    tab.click("Turn the C4–E4 bell")
    tab.click("Undo")
  }
}

test "with nothing saved, or a save from an earlier version, there's no notice" {
  expect not open_tab("/").is_visible(notice)
  save = older_save(["air--5", "twinkle"], bells: "E4/C4 F4/A4 D4/B3 G4/B4", was_solved: true)
  tab = open_save(save, address: "/?tune=twinkle")
  expect tally(tab) == "1 silent of 14 notes" and tab.is_visible("Tunes 1/12")
  expect not tab.is_visible(notice)
}

test "a tune of one's own whose entry is damaged stays listed, as one with no work on it" {
  before = open_tab("/")
  open_form(before)
  make(before, "C4:0.5 D4")
  tab = open_save(save_of(before).replace(`"edge":`, `"edge":9`), address: "/?tune=twinkle")
  expect tab.is_visible(notice) and own_tunes_listed(tab) == ["My tune 2 bells"]
  open_form(tab)
  make(tab, "C4:0.5 D4")
  expect tab.address() == before.address() and own_tunes_listed(tab) == ["My tune 2 bells"]
}

test "on a phone, the notice covers no bell or button" {
  tab = open_save(`{"attempts":`, address: "/?tune=twinkle")
  tab.resize(360, 740)
  alert = tab.bounding_box(css(".alert"))
  expect not tab.overflows_horizontally(css("html, .alert"))
  for box in tab.bounding_boxes(css("button:not(.alert *), .place")) {
    expect box.y + box.height <= alert.y or alert.y + alert.height <= box.y
  }
}

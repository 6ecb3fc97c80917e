import test_tabs { BrowserTab, css, open_tab }
import ./fake_speaker { FakeSpeaker }
import ./helpers { scales }
import ./page_helpers { make, open_form, rack_shown }
import ./speaker { Speaker }

with test_tabs, Speaker = FakeSpeaker {}

test "the beats are numbered from 1, each above the note that explanations say is on it" {
  tab = open_tab("/")
  expect tab.texts(css(".beats span")) == List.filled_by(16, at => "{at + 1}")
  (number, note) =
    (tab.bounding_box(css(".beats span", text: "13")), tab.bounding_box("D4 on beat 13, Amber"))
  expect (number.x - note.x).abs() < 6.0
}

test "the chart's rows are labeled with the bells, in the order that they hang" {
  tab = open_tab("/")
  expect tab.texts(css(".bells li")) == ["C4–E4", "F4–A4", "B3–D4", "G4–B4"]
  tab.drag("Turn the G4–B4 bell", "Turn the F4–A4 bell")
  expect tab.texts(css(".bells li")) == ["C4–E4", "G4–B4", "F4–A4", "B3–D4"]
}

// Each label is in sight, level with its row, and clear of the next.
fn expect_labeled_rows(tab: BrowserTab) {
  expect tab.texts(css(".bells li")) == rack_shown(tab).bells().map(bell => bell.name())
  (labels, chart) = (tab.bounding_boxes(css(".bells li")), tab.bounding_box(css(".chart")))
  spacing = chart.height / F64(labels.size - 1)
  for place, label in labels {
    expect (label.y + label.height / 2.0 - chart.y - F64(place) * spacing).abs() < 1.0
    expect label.height < spacing and label.x >= tab.bounding_box(css("#score")).x
  }
}

test "eight rows have room for their labels" {
  tab = open_tab("/?tune=mountain-king")
  tab.resize(each(360, 1280), 900)
  expect_labeled_rows(tab)
}

test "the twelve tunes still fit a wide screen without scrolling" {
  set_time_limit(120s)
  tab = open_tab("/?tune={each("ode-to-joy", "minuet")}")
  tab.resize(1280, 900)
  expect not tab.overflows_horizontally(css("#score"))
}

test "the longest tunes scroll, with no note's name on another's, and with the labels in sight" {
  set_time_limit(240s)
  tab = open_tab("/")
  open_form(tab)
  make(tab, each(scales, "G#4:0.5 G#4:0.5 A#4:0.5 F#5:0.5 ".repeat(32)), amber: 2, jade: 2)
  expect tab.texts(css(".beats span")) == List.filled_by(64, at => "{at + 1}")
  for width in [360, 1280] {
    tab.resize(width, 900)
    expect tab.overflows_horizontally(css("#score"))
      and not tab.overflows_horizontally(css("html, .note"))
    notes = tab.bounding_boxes(css(".note"))
    for at in 1..128 { expect notes[at - 1].x + notes[at - 1].width <= notes[at].x }
    tab.set_reduced_motion(true)
    tab.focus(css(".note:last-child"))
    expect tab.bounding_box(css(".note:last-child")).x < F64(width)
    expect_labeled_rows(tab)
  }
}

import test_tabs { css, open_tab }

with test_tabs

test "a resting mallet is in line with its ringer's own bell, and off every label" {
  set_time_limit(120s)
  tab = open_tab("/?tune={each("twinkle", "mountain-king")}")
  tab.resize(each(360, 1280), 900)
  for ringer in ["amber", "jade"] {
    place = tab.bounding_box(css(".by-{ringer} .ringer"))
    for part in [".head", ".pole"] {
      mallet = tab.bounding_box(css(".by-{ringer} .ringer {part}"))
      expect place.x < mallet.x and mallet.x + mallet.width < place.x + place.width * 0.9
      expect tab.bounding_boxes(css(".voice")).all(label => {
        label.y + label.height <= mallet.y or mallet.y + mallet.height <= label.y
      })
    }
  }
}

test "on a phone, each grip ends above its bell's shoulders" {
  set_time_limit(120s)
  tab = open_tab("/?tune={each("auld-lang-syne", "minuet", "mountain-king")}")
  tab.resize(360, 740)
  bodies = tab.bounding_boxes(css(".bell rect + .metal"))
  for place, grip in tab.bounding_boxes(css(".sortable-handle")) {
    expect grip.height > 20.0 and grip.y + grip.height < bodies[place].y
  }
}

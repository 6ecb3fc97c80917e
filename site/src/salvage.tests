// What's read from a save, whatever has been done to its text.
import json
import random
import ./attempt { Attempt }
import ./helpers { birthday_id, rack_of }
import ./progress { Progress }

fn attempt_at(bells: Str, was_solved: Bool) -> Attempt {
  places = rack_of(bells).places
  Attempt { places, was_solved, earlier_answer: if was_solved { places.reversed() } else { [] } }
}

// One slip can turn the id of either air into the other's.
const entries: List<(Text, Attempt)> = [
  ("air-1", attempt_at("C5/A4 D5/B4 D4/B3 C4/A3 B4/G4 E4/G4", true)),
  ("twinkle", attempt_at("C4/E4 F4/A4 D4/B3 G4/B4", false)),
  (birthday_id, attempt_at("D5/F5 G4/B4 E5/G5 C5/A4", true)),
  ("air-12", attempt_at("C4/A3 A4/F4 F4/D4 C5/A4 D4/B3 D5/B4", false)),
  ("sakura", attempt_at("D5/B4 E4/C4 C5/A4 B3/D4 F4/A4", true)),
]

fn text_of(entry: (Text, Attempt)) -> Text { "{json.quote(entry.0)}:{json.encode(entry.1)}" }

fn save_of(texts: [Text]) -> Text { `{"attempts":{` + texts.join(",") + `}}` }

fn entries_read(save: Str) -> List<(Text, Attempt)> {
  (progress.read(save) else Progress {}).attempts.map((id, attempt) => (id, attempt))
}

fn expect_others_kept(all: [(Text, Attempt)], victim: Int, damaged: Str) {
  var texts = all.map(entry => text_of(entry))
  texts[victim] = damaged
  others = all[..victim] + all[victim + 1..]
  found = entries_read(save_of(texts))
  expect found.filter(((id, _)) => others.any(((other, _)) => other == id)) == others
}

const slips: List<Text> = ["", "\"", "\{", "}", "[", "]", ",", ":", "\\", "2", "x"]

test "whichever character of an entry is lost, changed or added to, the others are kept in order" {
  set_time_limit(120s)
  (victim, slip) = (each(0..entries.size), slips[each(0..slips.size)])
  text = text_of(entries[victim])
  for at in 0..text.size {
    expect_others_kept(entries, victim, "{text[..at]}{slip}{text[at + 1..]}")
    expect_others_kept(entries, victim, "{text[..at]}{slip}{text[at..]}")
  }
}

test "the same goes for whatever is written over any part of one" (seed: Int, junk: Text) {
  var rng = random.new(seed), all = copy entries
  rng.shuffle(edit all)
  victim = rng.below(all.size)
  text = text_of(all[victim])
  from = rng.below(text.size)
  words: List<Text> = slips + [junk, "null", `"sakura"`, `"twinkle":{}`, `"places":[]`]
  written = List.filled_by(rng.below(4), _ => words[rng.below(words.size)]).join("")
  expect_others_kept(all, victim, "{text[..from]}{written}{text[rng.between(from, text.size)..]}")
}

test "a save that's cut short keeps each entry that's whole" {
  save = save_of(entries.map(entry => text_of(entry)))
  for size in 0..=save.size {
    whole = entries.filter(entry => save[..size].contains(text_of(entry)))
    expect entries_read(save[..size]).filter(((_, attempt)) => attempt != Attempt {}) == whole
  }
}

test "a save that the page wrote is read whole, however it's laid out" {
  save = save_of(entries.map(entry => text_of(entry)))
  text = each(save, json.pretty(save))
  expect entries_read(text) == entries and progress.read(text)?.is_salvaged == false
  expect entries_read(text.replace("attempts", "attempt")) == entries
}

test "an entry that can't be read is noticed, and its tune starts afresh in the same place" {
  (wrong, right) = each(
    (`"edge":66`, `"edge":64`),
    (`"center":600`, `"center":60`),
    (`"was_solved":"no"`, `"was_solved":false`),
    (`"places":{`, `"places":[`),
    (`null`, json.encode(entries[1].1)[..]),
  )

  var texts = entries.map(entry => text_of(entry)), expected = copy entries
  texts[1] = texts[1].replace(right, wrong)
  expected[1].1 = Attempt {}
  expect entries_read(save_of(texts)) == expected
  expect progress.read(save_of(texts))?.is_salvaged == true
}

test "so is a name that's misspelled, or an id that's no tune's" {
  save = save_of(entries.map(entry => text_of(entry)))
  name = each("attempts", "places", "is_turned", "twinkle", "air-12", birthday_id)
  expect progress.read(save.replace(name, "{name}x"))?.is_salvaged == true
}

// What's typed in the form, and whether it makes a song.
import unicode
import ./notation
import ./piece { Paces }
import ./puzzle { Puzzle }
import ./song { Melody, Song, Tempo, Title, longest_title, quickest_tempo, slowest_tempo }

pub data Draft {
  title: Text = "",
  notes: Text = "",
  tempo: Text = "100",
  paces: Paces = Paces { amber: 1, jade: 1 },
}

pub data Refusal { words: Text }

// `kept` is what was last made into a puzzle, or copied from one, and so can be had again.
pub data Notepad { typed: Draft = Draft {}, kept: Draft = Draft {} }

pub fn Notepad.copy_of(puzzle: Puzzle) -> Notepad {
  copied = Draft {
    title: puzzle.title,
    notes: notation.write(puzzle.tune),
    tempo: "{puzzle.beats_a_minute}",
    paces: puzzle.paces,
  }

  Notepad { typed: copied, kept: copied }
}

// Whether replacing what's typed would lose a tune.
pub fn Notepad.has_unkept_tune(self) -> Bool {
  not unicode.trim(@typed.notes).is_empty() and @typed != @kept
}

pub fn Draft.song(self) -> Song {
  typed = unicode.trim(@title)
  title = Title.of(if typed.is_empty() { "My tune" } else { typed }) else fail Refusal {
    words: "That title is too long. It can have up to {longest_title} characters.",
  }

  Song { title, tune: @tune(), beats_a_minute: @beats_a_minute(), paces: @paces }
}

pub fn Draft.tune(self) -> Melody {
  notation.read(@notes) catch mistake { fail Refusal { words: mistake.words() } }
}

pub fn Draft.beats_a_minute(self) -> Tempo {
  if unicode.trim(@tempo).to_int() is some(number) and Tempo.of(number) is some(tempo) {
    return tempo
  }

  fail Refusal {
    words: "The tempo has to be a whole number from {slowest_tempo} to {quickest_tempo} beats a minute.",
  }
}

test "a title has up to 40 characters, and is My tune if it's blank" {
  expect Draft { title: each("", " \u{3000}"), notes: "C4" }.song().title == "My tune"
  letter = each("x", "钟", "🔔")
  expect Draft { title: " {letter.repeat(40)} ", notes: "C4" }.song().title == letter.repeat(40)
  expect Draft { title: letter.repeat(41), notes: "C4" }.song() fails Refusal { .. }
}

expect [" 40", "200"].map(tempo => Draft { tempo }.beats_a_minute()) == [40, 200]
expect Draft { tempo: each("39", "201", "", "99.5", "fast") }.beats_a_minute() fails Refusal { .. }

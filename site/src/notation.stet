// How a tune is written, by a player or in the songbook: "C4 D4:0.5 E4:0.5 | G4:2 R". A note lasts
// for a beat, unless it gives its own number of beats.
import unicode
import ./pitch { Pitch }
import ./song { Melody, most_beats, most_ticks }
import ./tune { Tune, ticks_per_beat }

pub type Mistake = not_a_note(Text) | out_of_range(Text) | bad_length(Text) | no_note | too_long

pub fn Mistake.words(self) -> Text {
  match self {
    :not_a_note(word) =>
      "“{word}” isn't a note. Write a letter from A to G and an octave, as in F#4."
    :out_of_range(word) => "“{word}” is out of range. Notes go from C3 to C6."
    :bad_length(word) => "“{word}” needs a length in whole half beats, such as 0.5, 1.5 or 2."
    :no_note => "This has no notes. A tune needs at least one note."
    :too_long => "This is over {most_beats} beats, which is the most that a tune can have."
  }
}

// One without a note is a rest.
data Word { note: Pitch?, ticks: Int }

pub fn read(text: Str) -> Melody {
  words = separate(text).map(word => read_word(word))
  first = words.find_where(word => word.note is not none) else fail Mistake.no_note
  var ticks = List<Pitch?>()
  for word in words[first..] {
    if word.ticks > most_ticks - ticks.size { fail Mistake.too_long }
    ticks.push(word.note)
    ticks.grow_by(word.ticks - 1, none)
  }

  Tune { ticks }
}

pub fn write(tune: Tune) -> Text {
  words = tune.notes().map(note => {
    name = pitch.name(note.pitch).replace("♯", "#")
    half = if note.length % ticks_per_beat == 0 { "" } else { ".5" }
    if note.length == ticks_per_beat { name } else { "{name}:{note.length / ticks_per_beat}{half}" }
  })

  words.join(" ")
}

// Text that's pasted, or typed in Chinese, may have spaces other than ASCII's.
fn separate(text: Str) -> List<Text> {
  var spaced = ""
  for char in text.chars {
    spaced.push_char(if char == '|' or unicode.trim("{char}").is_empty() { ' ' } else { char })
  }

  spaced.words().list().map(word => "{word}")
}

fn read_word(word: Str) -> Word {
  (name, length) = word.cut(':')
  var note: Pitch? = none
  if name is not ("R" | "r") {
    number = pitch.parse(name) else fail Mistake.not_a_note(word)
    if not song.is_in_range(number) { fail Mistake.out_of_range(word) }
    note = number
  }

  ticks = ticks_in(length else "1") else fail Mistake.bad_length(word)
  Word { note, ticks }
}

// All lengths that are too long for a tune are alike, so a count stops just past the longest.
fn ticks_in(beats: Str) -> Int? {
  (whole, fraction) = beats.cut('.')
  var count = 0
  for char in whole.chars {
    count = min(count * 10 + try char.to_digit(10), most_beats + 1)
  }

  digits = (fraction else "0").bytes
  half = try "05".bytes.find(try digits.first())
  if digits[1..].any(digit => digit != '0') { return none }
  ticks = count * ticks_per_beat + half
  if ticks > 0 { ticks } else { none }
}

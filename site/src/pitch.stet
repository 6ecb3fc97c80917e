// A MIDI note number, which counts semitones. Middle C is 60.
pub type Pitch = Int where 0 <= it <= 127

const letters: List<Text> = ["C", "C♯", "D", "D♯", "E", "F", "F♯", "G", "G♯", "A", "A♯", "B"]
const concert_a = 69

pub fn letter(pitch: Pitch) -> Text { letters[pitch % 12] }

// The letter and the octave, such as "C4" for middle C.
pub fn name(pitch: Pitch) -> Text { "{letter(pitch)}{pitch / 12 - 1}" }

// Reads a name such as "F♯4", "f#4" or "Gb4". The highest that can be written are beyond any Pitch.
pub fn parse(text: Str) -> Int? {
  var rest = text
  natural = try rest.next_char()
  octave = try (try rest.next_back()).to_digit(10)
  (octave + 1) * 12 + try above_c(natural.upper_ascii()) + try shift_of(rest)
}

table above_c(natural: Char) -> Int? {
  'C'  => 0
  'D'  => 2
  'E'  => 4
  'F'  => 5
  'G'  => 7
  'A'  => 9
  'B'  => 11
  else => none
}

table shift_of(accidental: Str) -> Int? {
  ""         => 0
  "#" or "♯" => 1
  "b" or "♭" => -1
  else       => none
}

pub fn hertz(pitch: Pitch) -> F64 { 440.0 * 2.0.pow(F64(pitch - concert_a) / 12.0) }

expect name(60) == "C4" and name(59) == "B3" and name(68) == "G♯4"
expect parse("F♯5") == 78 and parse("H4") is none
expect hertz(69) == 440.0 and hertz(60).to_fixed(2) == "261.63"

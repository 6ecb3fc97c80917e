// Makes up a puzzle from a number. It hangs a rack at random, and has the ringers improvise on it
// with only the notes that they can reach, so that rack is a solution.
import random { Rng }
import ./performance { Performance }
import ./piece { Paces, Piece, Strike }
import ./pitch { Pitch }
import ./puzzle { Puzzle }
import ./rack { Bell, HungBell, Rack, Ringer }
import ./tune { Tune }

const id_prefix = "air-"
const paces = Paces { amber: 1, jade: 1 }

// The bells are tuned to C major, but the tunes favor five of its notes, as Chinese ones often do.
const scale: List<Pitch> = [57, 59, 60, 62, 64, 65, 67, 69, 71, 72, 74, 76]
const five_notes: List<Text> = ["C", "D", "E", "G", "A"]
const closing_notes: List<Text> = ["C", "A"]

// Each is a bar of four beats, as its notes' lengths in ticks.
const busy_bars: List<List<Int>> = [[2, 2, 2, 2], [2, 1, 1, 2, 2], [3, 1, 2, 2], [2, 2, 1, 1, 2]]
const resting_bars: List<List<Int>> = [[2, 2, 4], [2, 1, 1, 4], [3, 1, 4]]

const candidates = 6
const shuffles_per_candidate = 4

pub fn id_of(number: Int) -> Text { "{id_prefix}{number}" }

pub fn title_of(number: Int) -> Text { "Air No. {number}" }

pub fn number_of(id: Str) -> Int? {
  digits = try id.strip_prefix(id_prefix)
  number = try digits.to_int()
  if number >= 0 { number } else { none }
}

// Early versions also had airs with negative numbers, which may still be in a save.
pub fn is_retired(id: Str) -> Bool {
  number_of(id) is none and number_of(id.replace("--", "-")) is not none
}

// A piece that's played in full, and the worst of a few shuffles of its rack. `difficulty` is how
// many notes the best of those shuffles missed.
data Candidate { piece: Piece, first_rack: Rack, difficulty: Int }

pub fn compose(number: Int) -> Puzzle {
  var rng = random.new(number)
  var hardest = propose(edit rng), count = 1
  while count < candidates or hardest.difficulty == 0 {
    other = propose(edit rng)
    if other.difficulty > hardest.difficulty { hardest = other }
    count += 1
  }

  Puzzle {
    id: id_of(number),
    title: title_of(number),
    source: "Made up by this page",
    advice: "This tune has an answer too. To give a friend the same one, send them its address.",
    beats_a_minute: 96,
    paces,
    first_rack: hardest.first_rack,
    solution: hardest.piece.rack,
    tune: hardest.piece.tune,
  }
}

fn propose(edit rng: Rng) -> Candidate {
  rack = cast_bells(edit rng)
  rhythm = choose_rhythm(edit rng)
  piece = Piece { rack, tune: improvise(rack, rhythm, edit rng), paces }
  var trials = List<(Int, Rack)>()
  for _ in 0..shuffles_per_candidate {
    shuffled = rack.shuffled(edit rng)
    trials.push((Performance(Piece { ..piece, rack: shuffled }).misses(), shuffled))
  }

  trials.sort_by(((misses, _)) => misses)
  Candidate { piece, first_rack: trials[trials.size - 1].1, difficulty: trials[0].0 }
}

fn cast_bells(edit rng: Rng) -> Rack {
  thirds = List.filled_by(scale.size - 2, at => Bell { center: scale[at], edge: scale[at + 2] })
  count = rng.between(5, 6)
  Rack(rng.sample(thirds, count).map(bell => HungBell { bell })).shuffled(edit rng)
}

// Three phrases, of which the last echoes the first.
fn choose_rhythm(edit rng: Rng) -> List<Int> {
  busy = rng.sample(busy_bars, 2)
  resting = rng.sample(resting_bars, 2)
  [0, 1, 0].flat_map(phrase => busy[phrase] + resting[phrase])
}

data Stroke { strike: Strike, tick: Int, pitch: Pitch }

fn improvise(rack: Rack, rhythm: [Int], edit rng: Rng) -> Tune {
  var tune = Tune { ticks: [] }, played = List<Stroke>()
  for index, length in rhythm {
    choices = strokes_in_reach(rack, played, tune.ticks.size)
    weights = choices.map(stroke => appeal(stroke.pitch, played, index == rhythm.size - 1))
    chosen = choices[rng.weighted(weights) else panic("a ringer can always repeat a note")]
    tune.add(chosen.pitch, length)
    played.push(chosen)
  }

  tune
}

fn strokes_in_reach(rack: Rack, played: [Stroke], tick: Int) -> List<Stroke> {
  var strokes = List<Stroke>()
  for ringer in Ringer.all {
    previous = played.last_where(stroke => stroke.strike.ringer == ringer)
    for place, hung in rack.places {
      if previous is some(from)
          and not paces.allow(ringer, (place - from.strike.place).abs(), tick - from.tick) {
        continue
      }

      strokes.push(Stroke { strike: Strike { ringer, place }, tick, pitch: hung.facing(ringer) })
    }
  }

  strokes
}

// A melody mostly moves by small steps, visits notes that it hasn't worn out, and comes home.
fn appeal(note: Pitch, played: [Stroke], is_last: Bool) -> F64 {
  welcome = if is_last { closing_notes } else { five_notes }
  fit = if welcome.has(pitch.letter(note)) { 1.0 } else { 0.0001 }
  smoothness = played.last().map(previous => appeal_of_leap((note - previous.pitch).abs())) else 1.0
  fit * smoothness / F64(1 + played.count(stroke => stroke.pitch == note)).pow(2.0)
}

table appeal_of_leap(semitones: Int) -> F64 {
  0     => 0.6
  1..=3 => 8.0
  4..=5 => 3.0
  6..=7 => 1.0
  else  => 0.03
}

// The id of a tune of the player's own, which holds the whole puzzle. Links and saves depend on
// this layout, so a different one would need a different prefix.
import codec
import crc
import ./own_tune { OwnTune }
import ./performance { Performance }
import ./piece { Paces }
import ./pitch { Pitch }
import ./puzzle { Puzzle }
import ./rack { HungBell, Rack }
import ./song { Melody, Song, SongPaces, Tempo, Title }
import ./tune { Tune }

const prefix = "own-"

// It has only letters and digits, so a mail program won't take a link's end for punctuation.
const alphabet = codec.Base32Options { hex: false, padded: false }

const no_note = 0
const checksum_size = 4

// Copies of one puzzle have different numbers, so that each has its own work.
pub fn id_of(own: OwnTune, copy_number: Int = 0) -> Text {
  song = own.song
  seal([
    song.title.bytes,
    [u8(song.beats_a_minute), u8(song.paces.amber), u8(song.paces.jade)],
    song.tune.ticks.map(due => u8(due else no_note)),
    voices_of(own.first_rack),
    voices_of(own.solution),
    "{copy_number}".bytes,
  ])
}

pub fn find(id: Str) -> Puzzle? {
  // Whatever the address, the puzzle can be solved, and doesn't start that way.
  claim if result is some(puzzle) {
    is_permutation(puzzle.solution.bells(), puzzle.first_rack.bells())
      and Performance(puzzle.played_on(puzzle.solution)).misses() == 0
      and Performance(puzzle.played_on(puzzle.first_rack)).misses() > 0
  }

  (song, first_rack, solution) = try read(id)
  own = try OwnTune.of(song, first_rack, solution)
  Puzzle {
    id,
    title: own.song.title,
    source: "A player's own tune",
    advice: "These bells can play every note. To give a friend this puzzle, send them its link.",
    beats_a_minute: own.song.beats_a_minute,
    paces: own.song.paces,
    first_rack: own.first_rack,
    solution: own.solution,
    tune: own.song.tune,
  }
}

pub fn is_own(id: Str) -> Bool { id.starts_with(prefix) }

// The title and the number of bells. It's much quicker than `find`, since it doesn't try the racks.
pub fn summary(id: Str) -> (Title, Int)? {
  (song, first_rack, _) = try read(id)
  (song.title, first_rack.places.size)
}

fn read(id: Str) -> (Song, Rack, Rack)? {
  [title, [tempo, amber, jade], ticks, first_rack, solution, _] = try unseal(id) else return none
  if amber == 0 or jade == 0 { return none }
  song = Song {
    title: try Title.of(try title.utf8()),
    tune: try tune_in(ticks),
    beats_a_minute: try Tempo.of(tempo),
    paces: try SongPaces.of(Paces { amber, jade }),
  }

  (song, try rack_in(first_rack), try rack_in(solution))
}

fn tune_in(ticks: [u8]) -> Melody? {
  var tune = Tune { ticks: [] }
  for due in ticks {
    tune.ticks.push(if due == no_note { none } else { some(try Pitch.of(due)) })
  }

  Melody.of(tune)
}

fn voices_of(rack: Rack) -> List<u8> {
  rack.places.flat_map(hung => [u8(hung.facing(:amber)), u8(hung.facing(:jade))])
}

fn rack_in(voices: [u8]) -> Rack? {
  var places = List<HungBell>()
  for pair in voices.chunks(2) {
    [amber, jade] = pair else return none
    places.push(try HungBell.giving(try Pitch.of(amber), try Pitch.of(jade)))
  }

  if places.is_empty() { none } else { Rack(places) }
}

// Each part begins with its size, and a checksum follows them all.
fn seal(parts: [List<u8>]) -> Text {
  var bytes = parts.flat_map(part => [u8(part.size)] + part)
  bytes.put_le32(crc.crc32(0, bytes))
  prefix + codec.base32_with(bytes, alphabet).lower_ascii()
}

// Only the very spelling that `seal` gives will do.
fn unseal(id: Str) -> List<List<u8>>? {
  bytes = try codec.from_base32_exact((try id.strip_prefix(prefix)).upper_ascii(), alphabet)
  var parts = List<List<u8>>(), at = 0
  while at < bytes.size - checksum_size {
    end = at + 1 + bytes[at]
    if end > bytes.size { return none }
    parts.push(bytes[at + 1..end])
    at = end
  }

  if seal(parts) == id { parts } else { none }
}

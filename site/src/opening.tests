import ./helpers { every_hanging, piece_of }
import ./rack { Bell }
import ./tune { Tune }

fn misses(piece: Piece, rack: Rack) -> Int { Performance(Piece { ..piece, rack }).misses() }

// The bells share pitches and the notes are slow, so that few racks miss one, or none do.
fn easy_piece(seed: Int) -> Piece {
  var rng = random.new(seed), tune = Tune { ticks: [] }
  thirds = [(60, 63), (60, 64), (63, 67), (64, 67), (67, 70)]
  bells = rng.sample(thirds, rng.between(1, 4)).map(((center, edge)) => Bell { center, edge })
  pitches = bells.flat_map(bell => [bell.center, bell.edge])
  for _ in 0..rng.between(2, 6) {
    tune.add(pitches[rng.below(pitches.size)], rng.between(1, 5))
  }

  paces = Paces { amber: rng.between(1, 2), jade: rng.between(1, 2) }
  Piece { rack: Rack(bells.map(bell => HungBell { bell })), tune, paces }
}

test "a search finds a rack that misses a note, if trying every rack does" (seed: Int) {
  set_time_limit(120s)
  piece = easy_piece(seed)
  if by_searching(piece) is some(rack) {
    expect misses(piece, rack) > 0 and piece.rack.has_same_bells(rack.places)
  } else {
    expect every_hanging(piece.rack.bells()).all(rack => misses(piece, rack) == 0)
    expect by_shuffling(piece) is none
  }
}

const eight_bells = "C3/E3 D3/F3 G3/B3 A3/C4 D4/F4 E4/G4 A4/C5 B4/D5"

test "of eight bells, it finds the two that have to be at the ends, facing the slower ringer" {
  piece = piece_of(eight_bells, "G3:6.5 E4", amber: 2)
  rack = by_searching(piece) else panic("Jade can't cross the rack in time")
  expect [0, 7].map(place => rack.places[place].facing(:jade)).sorted() == [55, 64]
  expect by_searching(piece_of(eight_bells, "G3:7 E4:0.5 G4", amber: 2)) is none
}

test "shuffling finds a rack for a tune that isn't so easy" {
  piece = piece_of(eight_bells, "C3 D3 G3 A3 D4 E4 A4 B4")
  expect by_shuffling(piece) is some(rack) and misses(piece, rack) > 0
}

import random
import ./piece { Pace, Paces, Piece }
import ./rack { Bell, HungBell, Rack }
import ./tune { Tune }

pub fn rack_of(text: Str) -> Rack { Rack.parse(text) else panic("that isn't a rack") }

pub fn piece_of(bells: Str, notes: Str, amber: Pace = 1, jade: Pace = 1) -> Piece {
  tune = Tune.parse(notes) else panic("that isn't a tune")
  Piece { rack: rack_of(bells), tune, paces: Paces { amber, jade } }
}

// The pitches are few, so that bells often share one.
pub fn random_piece(seed: Int) -> Piece {
  var rng = random.new(seed), places = List<HungBell>(), tune = Tune { ticks: [] }
  for _ in 0..rng.between(1, 6) {
    center = rng.between(60, 63)
    places.push(HungBell { bell: Bell { center, edge: center + 3 }, is_turned: rng.chance(0.5) })
  }

  for _ in 0..rng.between(1, 10) { tune.add(rng.between(60, 66), rng.between(1, 3)) }
  Piece {
    rack: Rack(places),
    tune,
    paces: Paces { amber: rng.between(1, 3), jade: rng.between(1, 2) },
  }
}

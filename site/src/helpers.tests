import random
import ./notation
import ./piece { Pace, Paces, Piece }
import ./rack { Bell, HungBell, Rack }
import ./song { Melody, Song }
import ./tune { Tune }

pub fn rack_of(text: Str) -> Rack { Rack.parse(text) else panic("that isn't a rack") }

pub fn tune_of(notes: Str) -> Melody {
  notation.read(notes) catch _ { panic("that isn't a tune") }
}

pub fn piece_of(bells: Str, notes: Str, amber: Pace = 1, jade: Pace = 1) -> Piece {
  Piece { rack: rack_of(bells), tune: tune_of(notes), paces: Paces { amber, jade } }
}

// The pitches are few, so that bells often share one.
pub fn random_piece(seed: Int) -> Piece {
  var rng = random.new(seed), places = List<HungBell>(), tune = Tune { ticks: [] }
  for _ in 0..rng.between(1, 6) {
    center = rng.between(60, 63)
    places.push(HungBell { bell: Bell { center, edge: center + 3 }, is_turned: rng.chance(0.5) })
  }

  for _ in 0..rng.between(1, 10) { tune.add(rng.between(60, 66), rng.between(1, 3)) }
  Piece {
    rack: Rack(places),
    tune,
    paces: Paces { amber: rng.between(1, 3), jade: rng.between(1, 2) },
  }
}

pub const birthday = """
  G4:0.5 G4:0.5 | A4 G4 C5 | B4:2 G4:0.5 G4:0.5 | A4 G4 D5 | C5:2 G4:0.5 G4:0.5
  G5 E5 C5 | B4 A4 F5:0.5 F5:0.5 | E5 C5 D5 | C5:2
  """

// Happy Birthday at paces of 2 and 1, which starts from D5/F5 G4/B4 E5/G5 C5/A4.
pub const birthday_id = "own-bzegc4dqpeqee2lsorugiylzansaeajqinbukacdabeaaryaaaaegq2fabbqasqajaaaaacdinhqataajaaeoacfabgu2taajaaeuaciaaaaacckjvbuotcpjbcqqq2hiveeutkmj4atbivlzshq"

pub const fur_elise = """
  E5:0.5 D#5:0.5 E5:0.5 D#5:0.5 E5:0.5 B4:0.5 D5:0.5 C5:0.5 | A4:1.5 C4:0.5 E4:0.5 A4:0.5
  B4:1.5 E4:0.5 G#4:0.5 B4:0.5 | C5:1.5
  """

pub const scales: Text = "C4:0.5 D4:0.5 E4:0.5 F4:0.5 G4:0.5 A4:0.5 B4:0.5 C5:0.5 ".repeat(16)

pub fn song_of(notes: Str, amber: Pace = 1, jade: Pace = 1, title: Str = "My tune") -> Song {
  Song { title, tune: tune_of(notes), beats_a_minute: 100, paces: Paces { amber, jade } }
}

pub fn every_hanging(bells: [Bell]) -> List<Rack> {
  var racks: List<List<HungBell>> = [[]]
  for bell in bells {
    var longer = List<List<HungBell>>()
    for places in racks {
      for at in 0..=places.size {
        for is_turned in [false, true] {
          longer.push(places[..at] + [HungBell { bell, is_turned }] + places[at..])
        }
      }
    }

    racks = longer
  }

  racks.map(places => Rack(places))
}

// Which bells could give a tune's pitches, however they're hung.
import ./pitch { Pitch }
import ./rack { Bell }

pub fn bells_with(note: Pitch) -> List<Bell> {
  claim every bell: Bell { result.has(bell) == bell.gives(note) }

  [
    Bell { center: note, edge: note + 4 },
    Bell { center: note, edge: note + 3 },
    Bell { center: note - 3, edge: note },
    Bell { center: note - 4, edge: note },
  ]
}

pub fn bells_for(pitches: [Pitch]) -> List<Bell> {
  Set.of(pitches.flat_map(note => bells_with(note))).keys()
}

pub fn left_by(bell: Bell, pitches: [Pitch]) -> List<Pitch> {
  pitches.filter(note => not bell.gives(note))
}

// Whether so many bells are enough to have all of the pitches.
pub fn can_cover(pitches: [Pitch], count: Int) -> Bool {
  // The lowest may as well be a bell's center, since a note below it would be of no use.
  lowest = pitches.min() else return true
  (major, minor) =
    (Bell { center: lowest, edge: lowest + 4 }, Bell { center: lowest, edge: lowest + 3 })
  count > 0
    and (can_cover(left_by(major, pitches), count - 1)
      or can_cover(left_by(minor, pitches), count - 1))
}

test can_cover {
  [], 0               => true
  [60], 0             => false
  [60, 64], 1         => true
  [60, 65], 1         => false
  [60, 63, 64, 66], 2 => true
  [60, 63, 64, 68], 2 => true
  [60, 61, 62], 2     => false
}

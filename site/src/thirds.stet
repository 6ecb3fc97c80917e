// Which bells could give a tune's pitches, however they're hung.
import ./pitch { Pitch }
import ./rack { Bell }

pub fn bells_with(note: Pitch) -> List<Bell> {
  claim every bell: Bell { result.has(bell) == bell.gives(note) }

  [
    Bell { center: note, edge: note + 4 },
    Bell { center: note, edge: note + 3 },
    Bell { center: note - 3, edge: note },
    Bell { center: note - 4, edge: note },
  ]
}

pub fn bells_for(pitches: [Pitch]) -> List<Bell> {
  Set.of(pitches.flat_map(note => bells_with(note))).keys()
}

pub fn left_by(bell: Bell, pitches: [Pitch]) -> List<Pitch> {
  pitches.filter(note => not bell.gives(note))
}

pub spec fn cover(bells: [Bell], pitches: [Pitch]) -> Bool {
  every note in pitches {
    any bell in bells { bell.gives(note) }
  }
}

// Whether so many bells are enough to have all of the pitches.
pub fn can_cover(pitches: [Pitch], count: Int) -> Bool {
  claim every bells: List<Bell> {
    if bells.size <= count and cover(bells, pitches) { result }
  }

  claim never panics except ["deep recursion"]
  decreases count

  // The lowest may as well be a bell's center, since a note below it would be of no use.
  lowest = pitches.min() else return true
  after_major = pitches.filter(note => note != lowest and note != lowest + 4)
  after_minor = pitches.filter(note => note != lowest and note != lowest + 3)
  prove every bells: List<Bell> {
    if cover(bells, pitches) {
      any rest: List<Bell> {
        rest.size < bells.size and (cover(rest, after_major) or cover(rest, after_minor))
      }
    }
  } by {
    if cover(bells, pitches) and bells.find_where(bell => bell.gives(lowest)) is some(at) {
      rest_cover_the_rest(
        bells,
        at,
        pitches,
        if bells[at].edge == lowest + 3 { after_minor } else { after_major },
      )
    }
  }

  count > 0 and (can_cover(after_major, count - 1) or can_cover(after_minor, count - 1))
}

pub proof fn rest_cover_the_rest(bells: [Bell], at: Int, pitches: [Pitch], left: [Pitch]) {
  require cover(bells, pitches) and 0 <= at < bells.size
  require every note in left { pitches.has(note) and not bells[at].gives(note) }
  claim cover(bells.without(at), left) and bells.without(at).size == bells.size - 1
}

// Every set of so many bells that has all of the pitches. Of sets that differ only in other notes,
// it gives one.
pub fn covering_sets(pitches: [Pitch], count: Int) -> List<List<Bell>> {
  sets_from(bells_for(pitches), count, pitches, pitches)
}

fn sets_from(bells: [Bell], count: Int, lacking: [Pitch], pitches: [Pitch]) -> List<List<Bell>> {
  is_hopeful =
    lacking.all(note => bells.any(bell => bell.gives(note))) and can_cover(lacking, count)
  if not is_hopeful { return [] }
  if count == 0 { return [[]] }
  bell = bells.first() else return []
  unlike = bells.filter(other => left_by(other, pitches) != left_by(bell, pitches))
  sets_from(bells[1..], count - 1, left_by(bell, lacking), pitches).map(rest => [bell] + rest)
    + sets_from(unlike, count, lacking, pitches)
}

test "sets that differ only in notes that the tune lacks count as one" {
  sets = covering_sets([60, 64, 67], 2).map(bells => bells.map(bell => bell.name()).join(" "))
  expect sets == ["C4–E4 E4–G4", "C4–E4 G4–B4", "C4–D♯4 E4–G4"]
  expect covering_sets([60], each(1..=4)).size == 1 and covering_sets([60], 5).is_empty()
}

test can_cover {
  [], 0               => true
  [60], 0             => false
  [60, 64], 1         => true
  [60, 65], 1         => false
  [60, 63, 64, 66], 2 => true
  [60, 63, 64, 68], 2 => true
  [60, 61, 62], 2     => false
}

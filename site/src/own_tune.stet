// A song with its bells. However one is come by, it's a real puzzle.
import ./performance { Performance }
import ./rack { Rack }
import ./song { Song, most_bells }

pub type OwnTune {
  pub readonly song: Song,
  pub readonly first_rack: Rack,
  pub readonly solution: Rack,
}
  claim is_puzzle(@song, @first_rack, @solution)

pub spec fn is_puzzle(song: Song, first_rack: Rack, solution: Rack) -> Bool {
  first_rack.places.size <= most_bells
    and first_rack.has_none_alike()
    and is_permutation(solution.bells(), first_rack.bells())
    and Performance(song.played_on(solution)).misses() == 0
    and Performance(song.played_on(first_rack)).misses() > 0
}

pub fn OwnTune.of(song: Song, first_rack: Rack, solution: Rack) -> OwnTune? {
  claim (result is not none) == is_puzzle(song, first_rack, solution)
  claim if result is some(own) {
    own.song == song and own.first_rack == first_rack and own.solution == solution
  }

  if first_rack.places.size > most_bells or not first_rack.has_none_alike() { return none }
  if not first_rack.has_same_bells(solution.places) { return none }
  if Performance(song.played_on(solution)).misses() > 0 { return none }
  if Performance(song.played_on(first_rack)).misses() == 0 { return none }
  OwnTune { song, first_rack, solution }
}

import ./piece { Paces, Piece }
import ./rack { Rack }
import ./tune { Tune }

// The solution is one rack on which no note is missed. Any other such rack is just as good.
pub data Puzzle {
  key id: Text,
  title: Text,
  source: Text,
  advice: Text,
  beats_a_minute: Int,
  paces: Paces,
  first_rack: Rack,
  solution: Rack,
  tune: Tune,
}

pub fn Puzzle.played_on(self, rack: Rack) -> Piece { Piece { rack, tune: @tune, paces: @paces } }

pub fn Puzzle.seconds_per_tick(self) -> F64 { tune.seconds_per_tick(@beats_a_minute) }

// The state of one puzzle while it's being played.
import ./performance { Performance }
import ./puzzle { Puzzle }
import ./rack { Bell }

pub helper game(puzzle: Puzzle) {
  pub var rack = puzzle.first_rack
  pub live performance = Performance(puzzle.played_on(@rack))
  pub live misses = @performance.misses()

  pub fn turn(bell: Bell) {
    @rack.turn(@rack.place_of(bell) else panic("that bell isn't on this rack"))
  }

  pub fn move(from: Int, to: Int) { @rack.move(from, to) }
}

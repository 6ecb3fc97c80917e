// The state of one puzzle while it's being played.
import ./chime
import ./performance { Performance }
import ./piece { Strike }
import ./puzzle { Puzzle }
import ./rack { Bell, Ringer }
import ./speaker { Speaker }

const seconds_between_voices = 0.18

pub helper game(puzzle: Puzzle, on.change) {
  pub var rack = puzzle.first_rack
  pub live performance = Performance(puzzle.played_on(@rack))
  pub live misses = @performance.misses()

  // The bell answers with Amber's new note, and then Jade's.
  pub fn turn(bell: Bell) {
    @rack.turn(place_of(bell))
    on.change()
    sound(bell, :amber)
    sound(bell, :jade, start: seconds_between_voices)
  }

  pub fn move(from: Int, to: Int) {
    @rack.move(from, to)
    on.change()
  }

  pub fn sound(bell: Bell, ringer: Ringer, start: F64 = 0.0) {
    Speaker.ring([chime.of_strike(@rack, Strike { ringer, place: place_of(bell) }, start: start)])
  }

  fn place_of(bell: Bell) -> Int {
    @rack.place_of(bell) else panic("that bell isn't on this rack")
  }
}

// The state of one puzzle while it's being played.
import extra/undo { History }
import ./chime
import ./hints { Hint }
import ./performance { Performance }
import ./piece { Strike }
import ./progress
import ./puzzle { Puzzle }
import ./rack { Bell, Rack, Ringer }
import ./speaker { Speaker }

const seconds_between_voices = 0.18

pub helper game(puzzle: Puzzle, on.change) {
  pub var rack = progress.rack_for(puzzle)
  pub var history = History<Rack>.new()
  pub var hint: Hint? = none
  pub live performance = Performance(puzzle.played_on(@rack))
  pub live misses = @performance.misses()
  pub live is_at_start = @rack == puzzle.first_rack

  // The bell answers with Amber's new note, and then Jade's.
  pub fn turn(bell: Bell) {
    place = place_of(bell)
    @history.change(edit @rack, it => it.turn(place))
    changed()
    sound(bell, :amber)
    sound(bell, :jade, start: seconds_between_voices)
  }

  pub fn move(from: Int, to: Int) {
    @history.change(edit @rack, it => it.move(from, to))
    changed()
  }

  pub fn start_over() {
    @history.change(edit @rack, it => it.rehang(puzzle.first_rack.places))
    changed()
  }

  pub fn undo() {
    if @history.undo(edit @rack) { changed() }
  }

  pub fn redo() {
    if @history.redo(edit @rack) { changed() }
  }

  pub fn ask_for_hint() { @hint = hints.next(puzzle, @rack) }

  pub fn sound(bell: Bell, ringer: Ringer, start: F64 = 0.0) {
    Speaker.ring([chime.of_strike(@rack, Strike { ringer, place: place_of(bell) }, start: start)])
  }

  fn changed() {
    @hint = none
    progress.save(puzzle, @rack, @misses == 0)
    on.change()
  }

  fn place_of(bell: Bell) -> Int {
    @rack.place_of(bell) else panic("that bell isn't on this rack")
  }
}

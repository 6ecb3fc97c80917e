// The state of one puzzle while it's being played.
import ./address
import ./board { Board }
import ./chime
import ./hints { Hint }
import ./performance { Performance }
import ./piece { Strike }
import ./progress
import ./puzzle { Puzzle }
import ./rack { Bell, Ringer }
import ./speaker { Speaker }

const seconds_between_voices = 0.18

pub helper game(puzzle: Puzzle, on.change) {
  pub var board = Board(puzzle, progress.saved_places(puzzle))
  pub var hint: Hint? = none
  pub live rack = @board.rack
  pub live performance = Performance(@board.piece())
  pub live misses = @performance.misses()
  pub live is_at_start = @rack == puzzle.first_rack

  // The player's own answer is on offer while the rack in play misses notes.
  pub live answer = if @misses > 0 { progress.answer(puzzle) } else { none }

  // A board is proved to keep its puzzle's bells. This says that it's the puzzle on the screen.
  tested claim @board.puzzle == puzzle

  // Otherwise this tab's next change would save a stale rack over the other's work.
  task follow_other_tabs {
    restart on progress.saved_places(puzzle)

    before = copy @rack
    saved = progress.saved_places(puzzle)
    if saved.is_empty() and address.is_own(puzzle.id) {
      // If it has been removed, neither Undo nor the next change should bring its work back.
      @board = Board(puzzle, [])
    } else {
      @board.rehang(saved)
    }

    if @rack != before { announce_change() }
  }

  // The bell answers with Amber's new note, and then Jade's.
  pub fn turn(bell: Bell) {
    @board.turn(place_of(bell))
    changed()
    sound(bell, :amber)
    sound(bell, :jade, delay: seconds_between_voices)
  }

  pub fn move(from: Int, to: Int) {
    @board.move(from, to)
    changed()
  }

  pub fn start_over() {
    @board.start_over()
    changed()
  }

  pub fn hang_answer() {
    offered = @answer else return
    @board.rehang(offered.places)
    changed()
  }

  pub fn undo() {
    if @board.undo() { changed() }
  }

  pub fn redo() {
    if @board.redo() { changed() }
  }

  pub fn ask_for_hint() { @hint = hints.next(puzzle, @rack) }

  pub fn sound(bell: Bell, ringer: Ringer, delay: F64 = 0.0) {
    strike = Strike { ringer, place: place_of(bell) }
    Speaker.ring([chime.of_strike(@rack, strike, Speaker.wake() + delay)])
  }

  fn changed() {
    progress.save(puzzle, @rack, @misses == 0)
    announce_change()
  }

  fn announce_change() {
    @hint = none
    on.change()
  }

  fn place_of(bell: Bell) -> Int {
    @rack.place_of(bell) else panic("that bell isn't on this rack")
  }
}

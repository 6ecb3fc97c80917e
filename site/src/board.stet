// A puzzle's rack as the player has it, and the changes that they can undo.
import extra/undo { History }
import ./piece { Piece }
import ./puzzle { Puzzle }
import ./rack { HungBell, Rack }

// Other files can't write these fields, so no handler can put another rack in play.
pub type Board { pub readonly puzzle: Puzzle, pub readonly rack: Rack, history: History<Rack> }
  claim is_permutation(@rack.bells(), @puzzle.first_rack.bells())
  claim every method { @puzzle == (old self).puzzle }

// What was saved is ignored unless it has just the puzzle's bells.
pub fn Board.new(puzzle: Puzzle, saved: [HungBell]) -> Board {
  claim result.puzzle == puzzle
  claim result.rack.places
    == if puzzle.first_rack.has_same_bells(saved) { saved } else { puzzle.first_rack.places }

  var rack = puzzle.first_rack
  rack.rehang(saved)
  Board { puzzle, rack, history: History<Rack>.new() }
}

pub fn Board.piece(self) -> Piece {
  claim result.rack == @rack and result.tune == @puzzle.tune and result.paces == @puzzle.paces

  @puzzle.played_on(@rack)
}

pub fn Board.turn(edit self, place: Int) {
  spec before = old @rack.places
  claim @rack.places[place].facing(:amber) == before[place].facing(:jade)
  claim @rack.places[place].facing(:jade) == before[place].facing(:amber)
  claim every other, hung in before { other == place or @rack.places[other] == hung }

  @history.change(edit @rack, it => it.turn(place))
}

pub fn Board.move(edit self, from: Int, to: Int) {
  spec before = old @rack.places
  claim @rack.places[to] == before[from]
  claim @rack.places[..to] + @rack.places[to + 1..] == before[..from] + before[from + 1..]

  @history.change(edit @rack, it => it.move(from, to))
}

// Hangs the bells that way, as a change that can be undone. It does nothing if they're other bells.
pub fn Board.rehang(edit self, places: [HungBell]) {
  claim @rack.places == if (old @rack).has_same_bells(places) { places } else { old @rack.places }

  @history.change(edit @rack, it => it.rehang(places))
}

pub fn Board.start_over(edit self) {
  claim @rack == @puzzle.first_rack

  @rehang(copy @puzzle.first_rack.places)
}

pub fn Board.can_undo(self) -> Bool { @history.can_undo() }

pub fn Board.can_redo(self) -> Bool { @history.can_redo() }

// History makes no claim about what it gives back, so these two rehang the bells as a save does.
pub fn Board.undo(edit self) -> Bool {
  var earlier = copy @rack
  if not @history.undo(edit earlier) { return false }
  @rack.rehang(earlier.places)
  true
}

pub fn Board.redo(edit self) -> Bool {
  var later = copy @rack
  if not @history.redo(edit later) { return false }
  @rack.rehang(later.places)
  true
}

import ./helpers { rack_of }
import ./songbook

type Place = Int where 0 <= it <= 3
type Step = turn(Place) | move(Place, Place) | start_over | undo | redo

const twinkle = songbook.puzzles[0]

// The model knows a bell only as Amber's note and Jade's.
fn voices(rack: Rack) -> List<(Int, Int)> {
  rack.places.map(hung => (Int(hung.facing(:amber)), Int(hung.facing(:jade))))
}

test "a board agrees with a plain list of the racks that it has had" (steps: List<Step>) {
  var board = Board(twinkle, []), at = 0
  var racks: List<List<(Int, Int)>> = [voices(twinkle.first_rack)]
  for step in steps {
    var next = racks[at]
    match step {
      :turn(place) => {
        board.turn(place)
        next[place] = (next[place].1, next[place].0)
      }
      :move(from, to) => {
        board.move(from, to)
        bell = next.remove(from)
        next.insert(to, bell)
      }
      :start_over => {
        board.start_over()
        next = racks[0]
      }
      :undo => {
        expect board.undo() == (at > 0)
        at = max(at - 1, 0)
        next = racks[at]
      }
      :redo => {
        expect board.redo() == (at < racks.size - 1)
        at = min(at + 1, racks.size - 1)
        next = racks[at]
      }
    }

    if next != racks[at] {
      at += 1
      racks.truncate(at)
      racks.push(next)
    }

    expect voices(board.rack) == racks[at]
    expect (board.can_undo(), board.can_redo()) == (at > 0, at < racks.size - 1)
  }
}

test "a board begins as it was saved, and starts over from the puzzle's own rack" {
  saved = rack_of("B3/D4 E4/C4 G4/B4 F4/A4")
  var board = Board(twinkle, saved.places)
  expect board.rack == saved and not board.can_undo()
  board.start_over()
  expect board.rack == twinkle.first_rack
  expect board.undo() and board.rack == saved
}

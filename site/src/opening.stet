// Finds a rack for a puzzle to start from, which has to miss a note.
import random
import ./performance { Performance }
import ./piece { Paces, Piece }
import ./rack { HungBell, Rack, Ringer }

const shuffles = 12

// The worst of a few shuffles. That's quick, and nearly always enough.
pub fn by_shuffling(piece: Piece) -> Rack? {
  var rng = random.new(0), worst: Rack? = none, most_misses = 0
  for _ in 0..shuffles {
    rack = piece.rack.shuffled(edit rng)
    misses = Performance(Piece { ..piece, rack }).misses()
    if misses > most_misses { (worst, most_misses) = (rack, misses) }
  }

  worst
}

// There's none only if no note is missed, however the bells are hung.
pub fn by_searching(piece: Piece) -> Rack? {
  bells = piece.rack.bells()
  for turns in 0..1 << bells.size {
    hung = List.filled_by(bells.size, at => {
      HungBell { bell: bells[at], is_turned: ((turns >> at) & 1) == 1 }
    })

    if find_order(piece, Layout { hung, left: 0, right: hung.size }) is some(rack) { return rack }
  }

  none
}

// Each bell's turn is settled, but those in `left..right` may yet hang in any order.
data Layout { hung: List<HungBell>, left: Int, right: Int }

// Fills the places from the ends inward, so that the longest walks are known first.
fn find_order(piece: Piece, layout: Layout) -> Rack? {
  if layout.is_sure_to_play(piece) { return none }
  if layout.right - layout.left <= 1 { return Rack(layout.hung) }
  for chosen in layout.left..layout.right {
    var next = layout
    if next.left <= next.hung.size - next.right {
      next.hung.swap(next.left, chosen)
      next.left += 1
    } else {
      next.right -= 1
      next.hung.swap(next.right, chosen)
    }

    if find_order(piece, next) is some(rack) { return rack }
  }

  none
}

// `bell` is a position in the layout.
data Stroke { bell: Int, tick: Int }

// Each ringer's last stroke, unless they've since had time to get anywhere.
data Hands { amber: Stroke?, jade: Stroke? }

// Whether the ringers can play every note, even if each walk is as long as it could turn out to be.
fn Layout.is_sure_to_play(self, piece: Piece) -> Bool {
  var ways = Set.of([Hands { amber: none, jade: none }])
  for note in piece.tune.notes() {
    var next = Set<Hands>()
    for hands in ways {
      amber = @binding(hands.amber, :amber, piece.paces, note.tick)
      jade = @binding(hands.jade, :jade, piece.paces, note.tick)
      for bell, hung in @hung {
        stroke = Stroke { bell, tick: note.tick }
        if hung.facing(:amber) == note.pitch and @allows(amber, stroke, :amber, piece.paces) {
          next.add(Hands { amber: stroke, jade })
        }

        if hung.facing(:jade) == note.pitch and @allows(jade, stroke, :jade, piece.paces) {
          next.add(Hands { amber, jade: stroke })
        }
      }
    }

    ways = next
  }

  not ways.is_empty()
}

fn Layout.binding(self, last: Stroke?, ringer: Ringer, paces: Paces, tick: Int) -> Stroke? {
  if paces.allow(ringer, @hung.size - 1, tick - try last?.tick) { none } else { last }
}

fn Layout.allows(self, last: Stroke?, next: Stroke, ringer: Ringer, paces: Paces) -> Bool {
  from = last else return true
  ((from_left, from_right), (to_left, to_right)) = (@span(from.bell), @span(next.bell))
  farthest = if from.bell == next.bell {
    0
  } else {
    max(to_right - from_left, from_right - to_left)
  }

  paces.allow(ringer, farthest, next.tick - from.tick)
}

// The first and the last place where a bell could end up.
fn Layout.span(self, bell: Int) -> (Int, Int) {
  if @left <= bell < @right { (@left, @right - 1) } else { (bell, bell) }
}

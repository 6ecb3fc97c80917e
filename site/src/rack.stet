// The bells, and the two things that a player can do to them: turn one, and move one.
import json { Json }
import random { Rng }
import ./pitch { Pitch }

// Amber walks in front of the rack, and Jade behind it.
pub table Ringer | title: Str {
  amber          | "Amber"
  jade           | "Jade"
}

pub fn Ringer.other(self) -> Ringer {
  if self == :amber { :jade } else { :amber }
}

// As on the ancient bells, the edge sounds a minor or a major third above the center.
pub data Bell is Json { center: Pitch, edge: Pitch } where 3 <= edge - center <= 4

pub fn Bell.name(self) -> Text { "{pitch.name(@center)}–{pitch.name(@edge)}" }

pub fn Bell.gives(self, note: Pitch) -> Bool { note == @center or note == @edge }

// A bell's center faces Amber until it's turned.
pub data HungBell is Json { bell: Bell, is_turned: Bool = false }

// There's none unless the notes are a third apart.
pub fn HungBell.giving(amber: Pitch, jade: Pitch) -> HungBell? {
  (center, edge) = (min(amber, jade), max(amber, jade))
  if edge - center is not 3..=4 { return none }
  HungBell { bell: Bell { center, edge }, is_turned: amber == edge }
}

pub fn HungBell.shows_center_to(self, ringer: Ringer) -> Bool { (ringer == :jade) == @is_turned }

pub fn HungBell.facing(self, ringer: Ringer) -> Pitch {
  if @shows_center_to(ringer) { @bell.center } else { @bell.edge }
}

// However a bell hangs, one ringer has its center and the other has its edge.
pub proof fn each_ringer_has_one_voice(hung: HungBell) {
  spec voices = (hung.facing(:amber), hung.facing(:jade))
  claim voices == (hung.bell.center, hung.bell.edge) or voices == (hung.bell.edge, hung.bell.center)
}

// The places are counted from the left, starting at 0.
pub type Rack { pub readonly places: List<HungBell> }
  claim not @places.is_empty()
  // Nothing that changes a rack can lose a bell, add one or retune one.
  claim every method { is_permutation(@bells(), (old self).bells()) }

pub fn Rack.new(take places: List<HungBell>) -> Rack {
  require not places.is_empty()

  Rack { places }
}

// Reads a rack such as "C4/E4 F4/D4", where each bell has Amber's note and then Jade's.
pub fn Rack.parse(text: Str) -> Rack? {
  var places = List<HungBell>()
  for word in text.words() {
    (front, back) = word.cut('/')
    (amber, jade) = (try pitch.parse(front), try pitch.parse(try back))
    places.push(try HungBell.giving(try Pitch.of(amber), try Pitch.of(jade)))
  }

  if places.is_empty() { none } else { Rack { places } }
}

// The claims on a rack are in terms of this, so it has one of its own.
pub fn Rack.bells(self) -> List<Bell> {
  claim result.size == @places.size and every place, hung in @places { result[place] == hung.bell }

  @places.map(hung => hung.bell)
}

pub fn Rack.place_of(self, bell: Bell) -> Int? { @places.find_where(hung => hung.bell == bell) }

pub fn Rack.has_none_alike(self) -> Bool {
  claim result == every later in 0..@places.size {
    every earlier in 0..later { @places[earlier].bell != @places[later].bell }
  }

  for place, hung in @places {
    if @places[..place].any(other => other.bell == hung.bell) { return false }
  }

  true
}

pub fn Rack.has_same_bells(self, places: [HungBell]) -> Bool {
  claim result == is_permutation(places.map(hung => hung.bell), @bells())

  (ours, theirs) = (@bells(), places.map(hung => hung.bell))
  (theirs + ours).all(bell => theirs.count(it => it == bell) == ours.count(it => it == bell))
}

pub fn Rack.turn(edit self, place: Int) {
  require 0 <= place < @places.size
  claim @bells() == (old self).bells()
  claim @places[place].facing(:amber) == (old @places)[place].facing(:jade)
  claim @places[place].facing(:jade) == (old @places)[place].facing(:amber)
  claim every other, hung in old @places { other == place or @places[other] == hung }

  @places[place].is_turned = not @places[place].is_turned
}

// The bells in between slide along to make room, and none of them turns.
pub fn Rack.move(edit self, from: Int, to: Int) {
  require 0 <= from < @places.size and 0 <= to < @places.size
  claim is_permutation(@places, old @places)
  claim @places[to] == (old @places)[from]
  claim @places[..to] + @places[to + 1..] == (old @places)[..from] + (old @places)[from + 1..]

  hung = @places.remove(from)
  @places.insert(to, hung)
}

// Hangs the bells as they were at some other time. It does nothing if they aren't this rack's.
pub fn Rack.rehang(edit self, places: [HungBell]) {
  claim @places == if (old self).has_same_bells(places) { places } else { old @places }

  if @has_same_bells(places) { @places = places }
}

pub fn Rack.shuffled(self, edit rng: Rng) -> Rack {
  claim is_permutation(result.bells(), @bells())

  var rack = self
  for place in 0..@places.size {
    rack.move(rng.between(place, @places.size - 1), place)
    if rng.chance(0.5) { rack.turn(place) }
  }

  rack
}

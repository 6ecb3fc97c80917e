// What it takes for a rack to play a song in full, as clauses for the solver.
import ./division
import ./logic { Clause, holds, literal_of, satisfies }
import ./piece { Piece, Strike }
import ./pitch { Pitch }
import ./rack { Bell, HungBell, Rack, Ringer }
import ./song { Song, most_bells, most_ticks }
import ./thirds
import ./tune { Note }

part proofs/conditions

// How many places the rack has. Some may be left empty.
pub type Room = Int where 1 <= it <= most_bells

// On some rack that fits in the room, and has no two bells alike, some division leaves no note out.
pub spec fn can_be_played(song: Song, room: Room) -> Bool {
  any piece: Piece {
    any given: List<Strike?> { is_answer(piece, given, song, room) }
  }
}

spec fn is_answer(piece: Piece, given: [Strike?], song: Song, room: Room) -> Bool {
  piece.tune == song.tune
    and piece.paces == song.paces
    and piece.rack.places.size <= room
    and piece.rack.has_none_alike()
    and division.is_playable(piece, given)
    and division.notes_left_out(piece, given) == 0
}

type Place = Int where 0 <= it < most_bells
type Tick = Int where 0 <= it < most_ticks

// Each is one of the solver's variables.
type Fact = strikes(Ringer, Place, Tick) | faces(Ringer, Place, Pitch) | hangs(Place, Bell)

fn Fact.variable(self) -> Int {
  (kind, side, place, detail) = match self {
    :strikes(ringer, place, tick) => (0, Int(ringer), place, tick)
    :faces(ringer, place, note) => (1, Int(ringer), place, note)
    :hangs(place, bell) => (2, bell.edge - bell.center - 3, place, bell.center)
  }

  ((detail * most_bells + place) * 2 + side) * 3 + kind
}

fn yes(fact: Fact) -> Size {
  claim every plan: Plan { holds(plan.values(), result) == plan.has(fact) } by {
    value_is_the_fact(plan, fact)
  }

  literal_of(fact.variable(), true)
}

fn no(fact: Fact) -> Size {
  claim every plan: Plan { holds(plan.values(), result) != plan.has(fact) } by {
    value_is_the_fact(plan, fact)
  }

  literal_of(fact.variable(), false)
}

// `pivot` is the tick of the note that `add_convention` is about.
pub type Conditions {
  pub readonly song: Song,
  pub readonly room: Room,
  pivot: Tick,
  pub readonly clauses: List<Clause>,
}
  claim @song.tune.is_due(@pivot)
  claim every clause in @clauses { is_needed(clause, @song, @room, @pivot) }
  claim every method {
    @song == (old self).song and @room == (old self).room and @pivot == (old self).pivot
  }

pub proof fn no_rack_is_overlooked(conditions: Conditions) {
  claim if can_be_played(conditions.song, conditions.room) {
    any values: List<Bool> { satisfies(values, conditions.clauses) }
  }

  prove every piece: Piece {
    every given: List<Strike?> {
      if is_answer(piece, given, conditions.song, conditions.room) {
        any values: List<Bool> { satisfies(values, conditions.clauses) }
      }
    }
  } by {
    if is_answer(piece, given, conditions.song, conditions.room) {
      answer_satisfies(conditions, piece, given)
    }
  }
}

pub fn Conditions.new(song: Song, room: Room) -> Conditions {
  claim result.song == song and result.room == room

  (notes, pitches) = (song.tune.notes(), song.tune.pitches().keys())
  var conditions = Conditions { song, room, pivot: busiest(notes).tick, clauses: [] }
  bells = thirds.bells_for(pitches)
  for index, bell in bells { conditions.add_bell(bell, bells[..index], pitches) }
  for index, note in pitches { conditions.add_pitch(note, pitches[..index]) }
  for index, note in notes { conditions.add_note(note, notes[..index]) }
  conditions.add_convention()
  conditions
}

fn Conditions.add(edit self, take clause: Clause) {
  proved require is_needed(clause, @song, @room, @pivot)

  @clauses.push(clause)
}

// A bell hangs in one place at most, which it has to itself.
fn Conditions.add_bell(edit self, bell: Bell, others: [Bell], pitches: [Pitch]) {
  proved require every note in pitches { @song.tune.ticks.has(note) }

  // The solver is poor at counting, so it's told which bells would leave too many pitches over.
  is_affordable = thirds.can_cover(thirds.left_by(bell, pitches), @room - 1)
  for place in 0..@room {
    if not is_affordable {
      prove every plan: Plan {
        not (plan.plays(@song, @room) and plan.has(:hangs(place, bell)))
      } by {
        if plan.plays(@song, @room) and plan.has(:hangs(place, bell)) {
          others_cover_the_rest(plan, @song, @room, place, pitches)
        }
      }

      @add([no(:hangs(place, bell))])
    }

    for elsewhere in 0..place { @add([no(:hangs(place, bell)), no(:hangs(elsewhere, bell))]) }
    for other in others {
      if other != bell { @add([no(:hangs(place, bell)), no(:hangs(place, other))]) }
    }
  }
}

// A pitch that faces a ringer is on a bell, whose other side is a third away.
fn Conditions.add_pitch(edit self, note: Pitch, others: [Pitch]) {
  for place in 0..@room {
    for ringer in Ringer.all {
      not_here = no(:faces(ringer, place, note))
      across = ringer.other()
      @add([not_here] + thirds.bells_with(note).map(bell => yes(:hangs(place, bell))))
      @add([not_here, no(:faces(across, place, note))])
      for other in others {
        if other != note { @add([not_here, no(:faces(ringer, place, other))]) }
        if (other - note).abs() is not 3..=4 { @add([not_here, no(:faces(across, place, other))]) }
      }
    }
  }
}

// Somebody strikes the note where it faces them, and has had time to get there.
fn Conditions.add_note(edit self, note: Note, earlier: [Note]) {
  proved require @song.tune.is_due(note.tick) and @song.tune.ticks[note.tick] == note.pitch
  proved require every other in earlier { @song.tune.is_due(other.tick) }

  @add(strikes_by(:amber, @room, note.tick) + strikes_by(:jade, @room, note.tick))
  for place in 0..@room {
    for ringer in Ringer.all {
      not_here = no(:strikes(ringer, place, note.tick))
      @add([not_here, yes(:faces(ringer, place, note.pitch))])
      for other in earlier {
        for from in 0..@room {
          if not @song.paces.allow(ringer, (place - from).abs(), (note.tick - other.tick).abs()) {
            @add([not_here, no(:strikes(ringer, from, other.tick))])
          }
        }
      }
    }
  }
}

// A rack works from either end, and if the ringers have one pace they can swap sides. So one note
// may as well be in the left half, and Amber's, which spares the solver most of its work.
fn Conditions.add_convention(edit self) {
  (half, tick) = ((@room + 1) / 2, @pivot)
  if @song.paces.amber == @song.paces.jade {
    @add(strikes_by(:amber, half, tick))
  } else {
    @add(strikes_by(:amber, half, tick) + strikes_by(:jade, half, tick))
  }
}

fn strikes_by(ringer: Ringer, places: Int, tick: Tick) -> Clause {
  claim every plan: Plan {
    if plan.strikes.get(tick) is some(strike)
        and strike.ringer == ringer
        and 0 <= strike.place < places {
      holds(plan.values(), result[strike.place])
    }
  }

  claim result.size == places

  List.filled_by(places, place => yes(:strikes(ringer, place, tick)))
}

// The note with the most others close by.
fn busiest(notes: [Note]) -> Note {
  claim notes.has(result)

  notes.max_by(note => notes.sum(other => max(most_bells - (other.tick - note.tick).abs(), 0)))
    else panic("a song has a note")
}

// More clauses, which rule out every other bell.
pub fn Conditions.keeping_to(self, bells: [Bell]) -> List<Clause> {
  others = thirds.bells_for(@song.tune.pitches().keys()).filter(bell => not bells.has(bell))
  others.flat_map(bell => List.filled_by(@room, place => [no(:hangs(place, bell))]))
}

// The bells that are struck, given values that satisfy the clauses.
pub fn Conditions.rack_from(self, values: [Bool]) -> Rack {
  Rack(List.filled_by(@room, place => @bell_at(place, values)).filter_map(hung => hung))
}

fn Conditions.bell_at(self, place: Place, values: [Bool]) -> HungBell? {
  for note in @song.tune.notes() {
    ringer = Ringer.all.first_where(it => values[Fact.strikes(it, place, note.tick).variable()])
      else continue
    bell = thirds.bells_with(note.pitch).first_where(it => values[Fact.hangs(place, it).variable()])
      else panic("a note that's struck has a bell")
    return HungBell { bell, is_turned: (note.pitch == bell.center) == (ringer == :jade) }
  }

  none
}

part of conditions

// Why no rack is overlooked. A rack that misses no note gives a plan. That can be turned round
// until it keeps the convention, and then what's true of it satisfies every clause.

// The bells, and a strike for each tick, which only matters if a note is due then.
spec data Plan { places: [HungBell], strikes: [Strike] }

spec fn Plan.gives(self, ringer: Ringer, place: Int, note: Pitch) -> Bool {
  0 <= place < @places.size and @places[place].facing(ringer) == note
}

spec fn Plan.plays(self, song: Song, room: Room) -> Bool {
  @places.size <= room
    and @strikes.size == song.tune.ticks.size
    and (every strike in @strikes { 0 <= strike.place < @places.size })
    and (every one in 0..@places.size {
      every other in 0..@places.size { one == other or @places[one].bell != @places[other].bell }
    })
    and (every tick, due in song.tune.ticks {
      if due is some(note) { @gives(@strikes[tick].ringer, @strikes[tick].place, note) }
    })
    and (every tick, one in @strikes {
      every other_tick, other in @strikes {
        if song.tune.is_due(tick) and song.tune.is_due(other_tick) and one.ringer == other.ringer {
          song.paces.have_time(
            one.ringer,
            (one.place - other.place).abs(),
            (tick - other_tick).abs(),
          )
        }
      }
    })
}

spec fn Plan.suits(self, song: Song, room: Room, pivot: Int) -> Bool {
  @plays(song, room)
    and 0 <= pivot < @strikes.size
    and @strikes[pivot].place * 2 < room
    and (song.paces.amber != song.paces.jade or @strikes[pivot].ringer == :amber)
}

spec fn Plan.has(self, fact: Fact) -> Bool {
  match fact {
    :strikes(ringer, place, tick) => @strikes.get(tick) == Strike { ringer, place }
    :faces(ringer, place, note) => @gives(ringer, place, note)
    :hangs(place, bell) => place < @places.size and @places[place].bell == bell
  }
}

spec fn Plan.values(self) -> [Bool] {
  opaque

  range_list(0, 128 * 48)
    .map(variable => any fact: Fact { fact.variable() == variable and @has(fact) })
}

proof fn value_is_the_fact(plan: Plan, fact: Fact) {
  claim plan.values().get(fact.variable()) == plan.has(fact)
}

spec fn is_needed(clause: [Size], song: Song, room: Room, pivot: Int) -> Bool {
  every plan: Plan {
    if plan.suits(song, room, pivot) {
      any literal in clause { holds(plan.values(), literal) }
    }
  }
}

spec fn mirrored(plan: Plan) -> Plan {
  Plan {
    places: plan.places.reversed(),
    strikes: plan.strikes.map(strike => Strike {
      ..strike,
      place: plan.places.size - 1 - strike.place,
    }),
  }
}

spec fn swapped(plan: Plan) -> Plan {
  Plan {
    places: plan.places.map(hung => HungBell { ..hung, is_turned: not hung.is_turned }),
    strikes: plan.strikes.map(strike => Strike { ..strike, ringer: strike.ringer.other() }),
  }
}

proof fn swap_plays(plan: Plan, song: Song, room: Room) {
  require plan.plays(song, room) and song.paces.amber == song.paces.jade
  claim swapped(plan).plays(song, room)
}

proof fn some_plan_suits(plan: Plan, song: Song, room: Room, pivot: Int) {
  require plan.plays(song, room) and song.tune.is_due(pivot)
  claim any other: Plan { other.suits(song, room, pivot) }

  // It's mirrored if the pivot is on the right, and then swapped if that has to be Amber's.
  spec left = if plan.strikes[pivot].place * 2 < room { plan } else { mirrored(plan) }
  if song.paces.amber == song.paces.jade and left.strikes[pivot].ringer == :jade {
    swap_plays(left, song, room)
    prove swapped(left).suits(song, room, pivot)
  } else {
    prove left.suits(song, room, pivot)
  }
}

spec fn plan_of(piece: Piece, given: [Strike?]) -> Plan {
  Plan {
    places: piece.rack.places,
    strikes: given.map(strike => strike else Strike { ringer: :amber, place: 0 }),
  }
}

proof fn answer_plays(piece: Piece, given: [Strike?], song: Song, room: Room) {
  require is_answer(piece, given, song, room)
  claim plan_of(piece, given).plays(song, room)

  prove every tick in 0..given.size {
    if song.tune.is_due(tick) { given[tick] is not none }
  }
}

proof fn answer_satisfies(conditions: Conditions, piece: Piece, given: [Strike?]) {
  require is_answer(piece, given, conditions.song, conditions.room)
  claim any values: List<Bool> { satisfies(values, conditions.clauses) }

  answer_plays(piece, given, conditions.song, conditions.room)
  some_plan_suits(plan_of(piece, given), conditions.song, conditions.room, conditions.pivot)
  prove every plan: Plan {
    if plan.suits(conditions.song, conditions.room, conditions.pivot) {
      satisfies(plan.values(), conditions.clauses)
    }
  }
}

// A plan that hangs this bell has every other pitch on the rest of its bells.
proof fn others_cover_the_rest(plan: Plan, song: Song, room: Room, place: Int, pitches: [Pitch]) {
  require plan.plays(song, room) and 0 <= place < plan.places.size
  require every note in pitches { song.tune.ticks.has(note) }
  claim thirds.can_cover(thirds.left_by(plan.places[place].bell, pitches), room - 1)

  spec bells = plan.places.map(hung => hung.bell)
  thirds.rest_cover_the_rest(bells, place, pitches, thirds.left_by(bells[place], pitches))
}

// The rack and its bells, which are pressed to turn them and dragged to move them.
import extra/sortable { Sortable }
import ./bell_picture { BellPicture }
import ./game { game }
import ./motion
import ./pitch { Pitch }
import ./rack { Bell, HungBell, Rack, Ringer }

pub view RackView(game: game, time: F64?) {
  live cues = game.performance.cues()
  live missed = motion.missed_note(@cues, time)

  <div class="rack">
    <div class="post left"></div>
    <div class="post right"></div>
    <div class="beam"></div>
    <Sortable
      items={game.rack.places}
      id={hung => hung.bell.name()}
      name={hung => "the {hung.bell.name()} bell"}
      label="Bells"
      flow={:across}
      on.move={game.move(value.from.index, value.to.index)}
    >
      view row(hung) {
        place = game.rack.place_of(hung.bell) else return
        <Place
          game={game}
          hung={hung}
          ringing={motion.ringing(@cues, place, time)}
          missed={@missed}
        />
      }
    </Sortable>
  </div>
}

view Place(game: game, hung: HungBell, ringing: motion.Ringing?, missed: Pitch?) {
  <div class="place">
    <Voice hung={hung} ringer={:jade} missed={missed} on.press={game.sound(hung.bell, :jade)}/>
    <button
      class="plain turn"
      class.hinted={game.hint?.bell == hung.bell}
      aria-label="Turn the {hung.bell.name()} bell"
      on.click={game.turn(hung.bell)}
    >
      <BellPicture hung={hung} size={size_of(hung.bell, game.rack)} ringing={ringing}/>
    </button>
    <Voice hung={hung} ringer={:amber} missed={missed} on.press={game.sound(hung.bell, :amber)}/>
  </div>
}

// The note that a bell gives to one ringer.
view Voice(hung: HungBell, ringer: Ringer, missed: Pitch?, on.press) {
  note = pitch.name(hung.facing(ringer))

  <button
    class="plain voice by-{ringer.name}"
    class.missed={missed == hung.facing(ringer)}
    aria-label="Hear {ringer.title}'s {note}"
    on.click={on.press()}
  >
    {note}
  </button>
}

// The lowest bell is drawn at full size, and each semitone higher is a little smaller.
fn size_of(bell: Bell, rack: Rack) -> F64 {
  lowest = rack.bells().map(other => other.center).min() else bell.center
  0.98.pow(F64(bell.center - lowest))
}

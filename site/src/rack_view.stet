// The rack and its bells, which are pressed to turn them and dragged to move them.
import extra/sortable
import ./bell_picture { BellPicture }
import ./game { game }
import ./motion
import ./performance { Cue }
import ./pitch { Pitch }
import ./rack { Bell, HungBell, Rack, Ringer }

// `on.disturb` comes if the ringers are at work while a bell is being moved. The bells then aren't
// drawn where the ringers expect them.
pub view RackView(game: game, cues: [Cue], time: F64?, on.disturb) {
  live missed = motion.missed_note(cues, time)
  live bells = sortable.board(
    [game.rack.places],
    hung => hung.bell.name(),
    hung => "the {hung.bell.name()} bell",
    flow: :across,
    on.move: game.move(value.from.index, value.to.index),
  )

  task report_disturbance {
    run while time is not none and @bells.planned is some(move) and move.from != move.to

    on.disturb()
  }

  <div class="rack">
    <div class="post left"></div>
    <div class="post right"></div>
    <div class="beam"></div>
    <sortable.Column board={@bells} index={0} label="Bells">
      view row(hung) {
        place = game.rack.place_of(hung.bell) else return
        <Place
          game={game}
          hung={hung}
          ringing={motion.ringing(cues, place, time)}
          missed={@missed}
        />
      }
    </sortable.Column>
  </div>
}

view Place(game: game, hung: HungBell, ringing: motion.Ringing?, missed: Pitch?) {
  <div class="place">
    <Voice hung={hung} ringer={:jade} missed={missed} on.press={game.sound(hung.bell, :jade)}/>
    <button
      class="plain turn"
      class.hinted={game.hint?.bell == hung.bell}
      aria-label="Turn the {hung.bell.name()} bell"
      on.click={game.turn(hung.bell)}
    >
      <BellPicture hung={hung} size={size_of(hung.bell, game.rack)} ringing={ringing}/>
    </button>
    <Voice hung={hung} ringer={:amber} missed={missed} on.press={game.sound(hung.bell, :amber)}/>
  </div>
}

// The note that a bell gives to one ringer.
view Voice(hung: HungBell, ringer: Ringer, missed: Pitch?, on.press) {
  note = pitch.name(hung.facing(ringer))

  <button
    class="plain voice by-{ringer.name}"
    class.missed={missed == hung.facing(ringer)}
    aria-label="Hear {ringer.title}'s {note}"
    on.click={on.press()}
  >
    {note}
  </button>
}

// The lowest bell is drawn at full size, and each semitone higher is a little smaller.
fn size_of(bell: Bell, rack: Rack) -> F64 {
  lowest = rack.bells().map(other => other.center).min() else bell.center
  0.98.pow(F64(bell.center - lowest))
}

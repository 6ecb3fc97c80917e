// The hall, seen from above and in front: Jade's carpet, then the rack, and then Amber's.
import ./bell_picture { Bronze }
import ./game { game }
import ./motion
import ./performance { Cue }
import ./rack { Ringer }
import ./rack_view { RackView }
import ./ringer_picture { RingerPicture }
import ./round { Round }

// `time` is the moment to show, of `round` if one is being played. Without a time, the ringers wait
// to begin.
pub view Stage(game: game, round: Round?, time: F64?, on.disturb) {
  live shown = round else Round(game.performance)
  live cues = @shown.nearby_cues()

  <div class="stage" style.--places={game.rack.places.size}>
    <Bronze/>
    <Carpet ringer={:jade} round={@shown} cues={@cues} time={time}/>
    <RackView game={game} cues={@cues} time={time} on.disturb={on.disturb()}/>
    <Carpet ringer={:amber} round={@shown} cues={@cues} time={time}/>
  </div>
}

view Carpet(ringer: Ringer, round: Round, cues: [Cue], time: F64?) {
  pace = round.performance.piece.paces.of(ringer)

  <div class="lane by-{ringer.name}">
    <div class="carpet"></div>
    <p class="pace"><b>{ringer.title}</b>" walks {pace.with_noun("place", "places")} a beat"</p>
    <div class="ringer" style.--position={round.position(ringer, time else 0.0)}>
      <RingerPicture ringer={ringer} swing={motion.swing(cues, ringer, time)}/>
    </div>
  </div>
}

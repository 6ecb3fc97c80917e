// The hall, seen from above and in front: Jade's carpet, then the rack, and then Amber's.
import ./bell_picture { Bronze }
import ./game { game }
import ./motion
import ./performance { Performance }
import ./rack { Ringer }
import ./rack_view { RackView }
import ./ringer_picture { RingerPicture }

// `time` is the moment of the performance to show. Without one, the ringers wait to begin.
pub view Stage(game: game, time: F64?, on.disturb) {
  <div class="stage" style.--places={game.rack.places.size}>
    <Bronze/>
    <Carpet ringer={:jade} performance={game.performance} time={time}/>
    <RackView game={game} time={time} on.disturb={on.disturb()}/>
    <Carpet ringer={:amber} performance={game.performance} time={time}/>
  </div>
}

view Carpet(ringer: Ringer, performance: Performance, time: F64?) {
  live cues = performance.cues()

  pace = performance.piece.paces.of(ringer)

  <div class="lane by-{ringer.name}">
    <div class="carpet"></div>
    <p class="pace"><b>{ringer.title}</b>" walks {pace.with_noun("place", "places")} a beat"</p>
    <div class="ringer" style.--position={performance.position(ringer, time else 0.0)}>
      <RingerPicture ringer={ringer} swing={motion.swing(@cues, ringer, time)}/>
    </div>
  </div>
}

// The hall, seen from above and in front: Jade's carpet, then the rack, and then Amber's.
import ./bell_picture { Bronze }
import ./game { game }
import ./performance { Performance }
import ./rack { Ringer }
import ./rack_view { RackView }
import ./ringer_picture { RingerPicture }

pub view Stage(game: game) {
  <div class="stage" style.--places={game.rack.places.size}>
    <Bronze/>
    <Carpet ringer={:jade} performance={game.performance}/>
    <RackView game={game}/>
    <Carpet ringer={:amber} performance={game.performance}/>
  </div>
}

view Carpet(ringer: Ringer, performance: Performance) {
  pace = performance.piece.paces.of(ringer)

  <div class="lane by-{ringer.name}">
    <div class="carpet"></div>
    <p class="pace"><b>{ringer.title}</b>" walks {pace.with_noun("place", "places")} a beat"</p>
    <div class="ringer" style.--position={performance.position(ringer, 0.0)}>
      <RingerPicture ringer={ringer}/>
    </div>
  </div>
}

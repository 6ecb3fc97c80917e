// A chart of where each ringer is at each moment. Time runs across it in ticks, as in the score
// above it, and the rack runs down it in steps.
import ./performance { Performance }
import ./piece { Strike, steps_per_place }
import ./rack { Ringer }

pub view Walks(performance: Performance) {
  piece = performance.piece
  (ticks, last_step) = (performance.route.size, piece.floor_size() - 1)

  <p>
    "Their walks, with the leftmost bell on top. A cross is a bell that nobody got to. Press a note to see why."
  </p>
  <div class="walks" style.--steps={last_step}>
    <ol class="bells" aria-label="The chart's rows">
      for place, hung in piece.rack.places key place { <li>{hung.bell.name()}</li> }
    </ol>
    <div class="chart" role="img" aria-label="The ringers' walks">
      <svg viewBox="0 0 {ticks} {last_step}" preserveAspectRatio="none">
        for place in 0..piece.rack.places.size {
          <line x2={ticks} y1={place * steps_per_place} y2={place * steps_per_place}/>
        }
        for ringer in Ringer.all {
          <polyline class="walk by-{ringer.name}" points={points(performance, ringer)}/>
        }
      </svg>
      for cue in performance.cues() {
        if cue.strike is some(strike) {
          <Mark tick={cue.tick} strike={strike}/>
        } else {
          for strike in piece.ways_to_sound(cue.pitch) key strike.place {
            <Mark tick={cue.tick} strike={strike} is_missed={true}/>
          }
        }
      }
    </div>
  </div>
}

view Mark(tick: Int, strike: Strike, is_missed: Bool = false) {
  <i
    class="mark by-{strike.ringer.name}"
    class.missed={is_missed}
    style.--tick={tick}
    style.--step={strike.place * steps_per_place}
  ></i>
}

fn points(performance: Performance, ringer: Ringer) -> Text {
  route = performance.route
  List.filled_by(route.size, tick => "{tick},{route[tick].of(ringer)}").join(" ")
}

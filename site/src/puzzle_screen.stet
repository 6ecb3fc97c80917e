import ./controls { Controls }
import ./game { game }
import ./playback { playback }
import ./puzzle { Puzzle }
import ./score { Score }
import ./stage { Stage }

pub view PuzzleScreen(puzzle: Puzzle) {
  // A change of rack ends the performance, or the ringers would leap to their new routes.
  live state = game(puzzle, on.change: @show.stop())
  live show = playback(@state.performance, puzzle.seconds_per_tick())

  <main>
    <section class="hall" class.solved={@state.misses == 0}>
      <hgroup><h2>{puzzle.title}</h2><p>{puzzle.source}</p></hgroup>
      <p class="tally" role="status">
        if @state.misses == 0 {
          <b>"Every note"</b>" is in reach"
        } else {
          <b>"{@state.misses} silent"</b>" of {puzzle.tune.notes().size} notes"
        }
      </p>
      <Stage game={@state} time={@show.stage_time}/>
      <p class="how">"Press a bell to turn it. Drag it to move it. Leave no note out of reach."</p>
    </section>
    <Controls playback={@show}/>
    <Score performance={@state.performance} playhead={@show.playhead}/>
  </main>
}

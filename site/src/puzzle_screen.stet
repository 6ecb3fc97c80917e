import ./game { game }
import ./puzzle { Puzzle }
import ./score { Score }
import ./stage { Stage }

pub view PuzzleScreen(puzzle: Puzzle) {
  live state = game(puzzle)

  <main>
    <section class="hall" class.solved={@state.misses == 0}>
      <hgroup><h2>{puzzle.title}</h2><p>{puzzle.source}</p></hgroup>
      <p class="tally" role="status">
        if @state.misses == 0 {
          <b>"Every note"</b>" is in reach"
        } else {
          <b>"{@state.misses} silent"</b>" of {puzzle.tune.notes().size} notes"
        }
      </p>
      <Stage game={@state}/>
      <p class="how">"Press a bell to turn it. Drag it to move it. Leave no note out of reach."</p>
    </section>
    <Score performance={@state.performance}/>
  </main>
}

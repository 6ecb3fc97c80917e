import icons { Icon }
import widgets/shortcuts { Command }
import ./address
import ./commentary
import ./controls { Controls }
import ./game { game }
import ./keyboard
import ./playback { playback }
import ./puzzle { Puzzle }
import ./score { Score }
import ./songbook
import ./stage { Stage }
import ./tune_list { NewAirButton }

pub type Shortcut = perform | repeat | undo | redo

pub const commands: List<Command<Shortcut>> = [
  Command { id: :perform, label: "Perform, or stop", keys: "p" },
  Command { id: :repeat, label: "Repeat, on or off", keys: "r" },
  Command { id: :undo, label: "Undo", keys: "mod+z" },
  Command { id: :redo, label: "Redo", keys: "mod+shift+z" },
]

// The page's header comes as `children`, since only the outermost element hears every key.
pub view PuzzleScreen(puzzle: Puzzle, is_set_aside: Bool, children: view()) {
  // A change of rack ends the performance, or the ringers would leap to their new routes.
  live state = game(puzzle, on.change: @show.stop())
  live show = playback(@state.performance, puzzle.seconds_per_tick())
  var keys = shortcuts.Listener()

  // The form has the speaker to itself.
  task make_way {
    run while is_set_aside

    @show.stop()
  }

  fn caption() -> Text {
    if @show.inspected is some(cue) { return commentary.about(@state.performance, cue) }
    if @state.hint is some(hint) {
      return "{hint.words(@state.rack)} It's a step toward one answer, and may not help at once."
    }

    if @state.misses == 0 {
      "Between them, Amber and Jade can now perform the whole tune."
    } else {
      puzzle.advice
    }
  }

  fn press(key: KeyEvent) {
    shortcut = @keys.press(keyboard.in_latin(key), commands) else return
    match shortcut {
      :perform => if not key.repeat { @show.toggle(:performance) }
      :repeat => if not key.repeat { @show.set_repeat(not @show.is_repeating) }
      :undo => @state.undo()
      :redo => @state.redo()
    }
  }

  <main on.keydown={press(event)}>
    children()
    <section class="hall" class.solved={@state.misses == 0}>
      <hgroup class.own={address.is_own(puzzle.id)}>
        <h2>{puzzle.title}</h2><p>{puzzle.source}</p>
      </hgroup>
      <Outcome puzzle={puzzle} misses={@state.misses}/>
      <Stage
        game={@state}
        round={@show.stage_round}
        time={@show.stage_time}
        on.disturb={@show.stop()}
      />
      <p class="caption" role="status">{caption()}</p>
    </section>
    <Controls game={@state} playback={@show}/>
    <Score
      performance={@state.performance}
      playhead={@show.playhead}
      on.choose={@show.inspect(value)}
    />
  </main>
}

view Outcome(puzzle: Puzzle, misses: Int) {
  <p class="tally" role="status">
    if misses == 0 {
      <b>"Every note"</b>" is in reach"
    } else {
      <b>"{misses} silent"</b>" of {puzzle.tune.notes().size} notes"
    }
  </p>
  if misses == 0 {
    <div class="onward">
      if songbook.id_after(puzzle.id) is some(next) {
        <a class="button gilded" href="?tune={next}">"Next tune"<Icon name={icons.arrow_right}/></a>
      } else {
        <NewAirButton/>
      }
    </div>
  }
}

import icons { Icon }
import ./game { game }
import ./playback { playback }

pub view Controls(game: game, playback: playback) {
  <div class="controls">
    <div class="performing">
      <button class="primary play" on.click={playback.toggle(:performance)}>
        if playback.program is some(:performance) {
          <Icon name={icons.square}/>
          "Stop"
        } else {
          <Icon name={icons.play}/>
          "Perform"
        }
      </button>
      <label class="repeat">
        <input
          type="checkbox"
          role="switch"
          checked={playback.is_repeating}
          on.change={playback.set_repeat(checked)}
        />
        "Repeat"
      </label>
    </div>
    <button
      class="ghost"
      aria-pressed={playback.program is some(:preview)}
      on.click={playback.toggle(:preview)}
    >
      <Icon name={icons.ear}/>
      "Hear the whole tune"
    </button>
    <p>"Press a bell to turn it. To move it, hold it and drag."</p>
    <div class="tools">
      <Tool
        label="Hint"
        icon={icons.lightbulb}
        disabled={game.misses == 0}
        on.click={
          playback.stop()
          game.ask_for_hint()
        }
      />
      if game.answer is not none {
        <Tool
          class="answer"
          label="My answer"
          icon={icons.bookmark_check}
          on.click={game.hang_answer()}
        />
      }
      <Tool
        label="Undo"
        icon={icons.undo_2}
        disabled={not game.board.can_undo()}
        on.click={game.undo()}
      />
      <Tool
        label="Redo"
        icon={icons.redo_2}
        disabled={not game.board.can_redo()}
        on.click={game.redo()}
      />
      <Tool
        label="Start over"
        icon={icons.rotate_ccw}
        disabled={game.is_at_start}
        on.click={game.start_over()}
      />
    </div>
  </div>
}

view Tool(label: Str, icon: icons.Drawing, ...button) {
  <button class="ghost" ...>
    <Icon name={icon}/>
    {label}
  </button>
}

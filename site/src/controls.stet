import icons { Icon }
import ./playback { playback }

pub view Controls(playback: playback) {
  <div class="controls">
    <button class="primary play" on.click={playback.toggle(:performance)}>
      if playback.program is some(:performance) {
        <Icon name={icons.square}/>
        "Stop"
      } else {
        <Icon name={icons.play}/>
        "Perform"
      }
    </button>
    <button
      class="ghost"
      aria-pressed={playback.program is some(:preview)}
      on.click={playback.toggle(:preview)}
    >
      <Icon name={icons.ear}/>
      "Hear the whole tune"
    </button>
  </div>
}

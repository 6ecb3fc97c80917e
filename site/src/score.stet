// The tune from left to right, colored by who plays each note, and under it the ringers' walks.
import browser
import ./performance { Cue, Performance }
import ./pitch
import ./tune
import ./walks { Walks }

// A tune of more ticks than this scrolls on any screen, so it may as well be given room.
const longest_to_fit = 64

pub view Score(performance: Performance, playhead: F64?, on.choose: Cue) {
  live cues = performance.cues()
  live pitches = performance.piece.tune.pitches()
  live current = @cues.last_where(cue => playhead is some(time) and F64(cue.tick) <= time)?.tick

  // On a narrow screen the score scrolls sideways, to keep the note that's sounding in the middle.
  task follow_the_playhead {
    restart on @current

    tick = @current else return
    pane = document.element("section#score")
    along = F64(pane.scroll_width * tick) / F64(performance.route.size)
    pane.scroll_left = along - F64(pane.client_width) / 2.0
  }

  <section id="score" aria-label="Score">
    <div
      class="sheet"
      class.quick={@cues.any(cue => cue.length == 1)}
      class.sharp={@cues.any(cue => cue.length == 1 and pitch.name(cue.pitch).contains("♯"))}
      class.long={performance.route.size > longest_to_fit}
      style.--ticks={performance.route.size}
      style.--rows={@pitches.size}
    >
      <div class="beats" aria-hidden="true">
        for tick in 0..performance.route.size by tune.ticks_per_beat {
          <span style.--tick={tick}>{tune.beat_name(tick)}</span>
        }
      </div>
      <div class="notes">
        for cue in @cues {
          <NoteMark
            cue={cue}
            row={@pitches.count(other => other > cue.pitch)}
            is_current={@current == cue.tick}
            on.press={on.choose(cue)}
          />
        }
      </div>
      <Walks performance={performance}/>
      if playhead is some(time) {
        <div class="playhead" style.--time={time.clamp(0.0, F64(performance.route.size))}></div>
      }
    </div>
  </section>
}

view NoteMark(cue: Cue, row: Int, is_current: Bool, on.press) {
  ringer = cue.strike?.ringer
  player = ringer?.title else "silent"

  <button
    class="plain note"
    class.by-amber={ringer is some(:amber)}
    class.by-jade={ringer is some(:jade)}
    class.silent={ringer is none}
    class.current={is_current}
    style.--tick={cue.tick}
    style.--length={cue.length}
    style.--row={row}
    aria-label="{pitch.name(cue.pitch)} on beat {tune.beat_name(cue.tick)}, {player}"
    on.click={on.press()}
  >
    {pitch.name(cue.pitch)}
  </button>
}

// The tune from left to right, colored by who plays each note, and under it the ringers' walks.
import ./performance { Cue, Performance }
import ./pitch
import ./tune
import ./walks { Walks }

pub view Score(performance: Performance) {
  live cues = performance.cues()
  live pitches = performance.piece.tune.pitches()

  <section aria-label="Score">
    <div
      class="sheet"
      class.quick={@cues.any(cue => cue.length == 1)}
      style.--ticks={performance.route.size}
      style.--rows={@pitches.size}
    >
      <div class="notes">
        for cue in @cues {
          <NoteMark cue={cue} row={@pitches.count(other => other > cue.pitch)}/>
        }
      </div>
      <Walks performance={performance}/>
    </div>
  </section>
}

view NoteMark(cue: Cue, row: Int) {
  ringer = cue.strike?.ringer
  player = ringer?.title else "silent"

  <button
    class="plain note"
    class.by-amber={ringer is some(:amber)}
    class.by-jade={ringer is some(:jade)}
    class.silent={ringer is none}
    style.--tick={cue.tick}
    style.--length={cue.length}
    style.--row={row}
    aria-label="{pitch.name(cue.pitch)} on beat {tune.beat_name(cue.tick)}, {player}"
  >
    {pitch.name(cue.pitch)}
  </button>
}

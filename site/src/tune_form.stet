// The form in which a player writes a tune.
import icons { Icon }
import router
import unicode
import widgets/dialog { Dialog }
import ./chime
import ./draft { Draft }
import ./piece { Pace }
import ./progress
import ./puzzle { Puzzle }
import ./rack { Ringer }
import ./search
import ./song { Song, most_beats, quickest_pace, quickest_tempo, slowest_tempo }
import ./speaker { Speaker, hush_on_leaving }
import ./tune

const lead_in_seconds = 0.1

// It outlasts the form.
var typed = Draft {}

// What was last made into a puzzle, or copied from one, and so can be had again.
var kept = Draft {}

// Returns false if the player would rather keep what they were writing.
pub fn fill_in(puzzle: Puzzle) -> Bool {
  if not unicode.trim(@typed.notes).is_empty() and @typed != @kept {
    is_sure = await dialog.confirm(
      "Replace the tune that you were writing?",
      accept: "Replace",
      is_destructive: true,
    )
    if not is_sure { return false }
  }

  @typed = Draft.copy_of(puzzle)
  @kept = @typed
  true
}

pub view TuneForm(on.close) {
  var problem: Text? = none

  // The song that's being searched for, and the fields that it came from, which may change
  // meanwhile.
  var wanted: Song? = none
  var submitted = Draft {}
  live _hushes = hush_on_leaving()

  action hear() {
    restart if running

    Speaker.hush()
    (melody, tempo) = (@typed.tune(), @typed.beats_a_minute()) catch refusal {
      @problem = refusal.words
      return
    }

    @problem = none
    seconds_per_tick = tune.seconds_per_tick(tempo)
    Speaker.ring(chime.of_tune(melody, seconds_per_tick, Speaker.wake() + lead_in_seconds))
    await sleep(2s + 1m * melody.ticks.size / (tempo * tune.ticks_per_beat))
  }

  fn make() {
    (@problem, @submitted) = (none, @typed)
    @wanted = some(@typed.song()) catch refusal {
      @problem = refusal.words
      none
    }
  }

  // Unlike an action, a task stops when the form is closed.
  task find_the_puzzle {
    restart on @wanted

    song = @wanted else return
    own = await search.puzzle_for(song) catch why {
      (@problem, @wanted) = (why.words, none)
      return
    }

    @kept = @submitted
    router.push("?tune={progress.add(own)}")
    on.close()
  }

  <Dialog class="writing" aria-label="Write a tune" on.close={on.close()}>
    <header>
      <h2>"Write a tune"</h2>
      <button class="ghost icon" aria-label="Close" on.click={on.close()}>
        <Icon name={icons.x}/>
      </button>
    </header>
    <form on.submit={make()}>
      <Fields/>
      <footer>
        if @problem is some(words) { <p class="alert warning" role="alert">{words}</p> }
        if @wanted is not none {
          <p role="status"><span class="spinner"></span>"Casting the bells…"</p>
        }
        <button class="primary">"Make the puzzle"</button>
        <button type="button" on.click={hear()}><Icon name={icons.ear}/>"Hear it"</button>
        if hear.running {
          <button
            type="button"
            class="ghost"
            on.click={
              hear.stop()
              Speaker.hush()
            }
          >
            "Stop"
          </button>
        }
      </footer>
    </form>
  </Dialog>
}

view Fields() {
  <label>"Title" <input autofocus placeholder="My tune" value={edit @typed.title}/></label>
  <label>
    "Notes"
    <textarea
      rows="3"
      spellcheck="false"
      autocapitalize="off"
      autocorrect="off"
      aria-describedby="notation"
      value={edit @typed.notes}
    ></textarea>
  </label>
  <p id="notation">
    "For example: "<code>"C4 D4:0.5 Eb4:0.5 | G4 R F#4:2"</code><br/>
    "Notes go from C3 to C6. Each lasts a beat, unless a colon gives its beats in whole halves. "
    "R is a rest, and a tune can have {most_beats} beats."
  </p>
  <div class="settings">
    <label>
      "Tempo"
      <input inputmode="numeric" aria-describedby="speeds" value={edit @typed.tempo}/>
    </label>
    <PaceField ringer={:amber} pace={edit @typed.paces.amber}/>
    <PaceField ringer={:jade} pace={edit @typed.paces.jade}/>
  </div>
  <p id="speeds">
    "The tempo is from {slowest_tempo} to {quickest_tempo} beats a minute. "
    "A pace is how many places a ringer walks in a beat."
  </p>
}

view PaceField(ringer: Ringer, edit pace: Pace) {
  <label>
    "{ringer.title}'s pace"
    <select value={edit @pace}>
      for choice in 1..=quickest_pace { <option value="{choice}">"{choice}"</option> }
    </select>
  </label>
}

import ./draft { Draft }
import ./piece { Pace }
import ./rack { Ringer }
import ./song { most_beats, quickest_pace, quickest_tempo, slowest_tempo }

pub view TuneFields(edit draft: Draft) {
  <label>"Title" <input autofocus placeholder="My tune" value={edit @draft.title}/></label>
  <label>
    "Notes"
    <textarea
      rows="3"
      spellcheck="false"
      autocapitalize="off"
      autocorrect="off"
      aria-describedby="notation"
      value={edit @draft.notes}
    ></textarea>
  </label>
  <p id="notation">
    "For example: "<code>"C4 D4:0.5 Eb4:0.5 | G4 R F#4:2"</code><br/>
    "Notes go from C3 to C6. Each lasts a beat, unless a colon gives its beats in whole halves. "
    "R is a rest, and a tune can have {most_beats} beats."
  </p>
  <div class="settings">
    <label>
      "Tempo"
      <input inputmode="numeric" aria-describedby="speeds" value={edit @draft.tempo}/>
    </label>
    <PaceField ringer={:amber} pace={edit @draft.paces.amber}/>
    <PaceField ringer={:jade} pace={edit @draft.paces.jade}/>
  </div>
  <p id="speeds">
    "The tempo is from {slowest_tempo} to {quickest_tempo} beats a minute. "
    "A pace is how many places a ringer walks in a beat."
  </p>
}

view PaceField(ringer: Ringer, edit pace: Pace) {
  <label>
    "{ringer.title}'s pace"
    <select value={edit @pace}>
      for choice in 1..=quickest_pace { <option value="{choice}">"{choice}"</option> }
    </select>
  </label>
}

import ./pitch { Pitch }

// Time is counted in ticks, and the quickest note lasts for one.
pub const ticks_per_beat = 2

// Each tick has the note that's due then, if there is one.
pub data Tune { ticks: List<Pitch?> }

// A bell rings on, so a note lasts until the next one.
pub data Note { key tick: Int, pitch: Pitch, length: Int }

pub fn Tune.add(edit self, note: Pitch, length: Int) {
  require length >= 1

  @ticks.push(note)
  @ticks.grow_by(length - 1, none)
}

pub spec fn Tune.is_due(self, tick: Int) -> Bool {
  0 <= tick < @ticks.size and @ticks[tick] is not none
}

// The ticks at which a note is due, in order.
pub spec fn Tune.due_ticks(self) -> [Int] {
  range_list(0, @ticks.size).filter(tick => @is_due(tick))
}

pub fn Tune.notes(self) -> List<Note> {
  claim result.map(note => note.tick) == @due_ticks()
  claim every note in result {
    0 <= note.tick < @ticks.size and @ticks[note.tick] == note.pitch
  }

  claim every index, note in result {
    note.tick + note.length == (result.get(index + 1)?.tick else @ticks.size)
  }

  var notes = List<Note>()
  for tick, due in @ticks {
    if due is some(note) {
      notes.push(Note { tick, pitch: note, length: 1 })
    } else if not notes.is_empty() {
      notes[notes.size - 1].length += 1
    }
  }

  notes
}

// Each different pitch that the tune has.
pub fn Tune.pitches(self) -> Set<Pitch> { Set.of(@notes().map(note => note.pitch)) }

pub fn seconds_per_tick(beats_a_minute: Int) -> F64 { 60.0 / F64(beats_a_minute * ticks_per_beat) }

// Musicians count from 1, so the first ticks are beats "1", "1½" and "2".
pub fn beat_name(tick: Int) -> Text {
  beat = tick / ticks_per_beat + 1
  if tick % ticks_per_beat == 0 { "{beat}" } else { "{beat}½" }
}

expect [0, 1, 2].map(beat_name) == ["1", "1½", "2"]

test "a tune may be empty, or begin with a rest" {
  expect Tune { ticks: [] }.notes().is_empty()
  expect Tune { ticks: [none, 60, none] }.notes() == [Note { tick: 1, pitch: 60, length: 2 }]
}

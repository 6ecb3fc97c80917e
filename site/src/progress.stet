// What the browser remembers: how each rack was left, its answer, and whether it was ever solved.
import json { Json }
import storage
import ./address
import ./attempt { Attempt }
import ./own_tune { OwnTune }
import ./puzzle { Puzzle }
import ./rack { HungBell, Rack }
import ./salvage
import ./songbook

// The attempts are in the order that their racks were last changed. `is_salvaged` says that the
// saved text is damaged, which the next change mends.
pub data Progress { attempts: Map<Text, Attempt> = Map(), is_salvaged: Bool = false }
pub Progress is Json { skip is_salvaged }

// The fields' names are taken from a save that has something of every saved type.
const known_names: List<Text> = Set.of(salvage.names_in(sample_save()).map(name => "{name}")).keys()

fn sample_save() -> Text {
  puzzle = songbook.puzzles[0]
  var sample = Progress {}
  sample.record(puzzle, puzzle.first_rack, false)
  json.encode(sample)
}

// It always gives something, or the next change would be saved over all that's left.
pub fn read(text: Str) -> Progress? {
  if salvage.knows_every_name(text, known_names)
      and json.try_decode<Progress>(text) is some(whole) {
    return whole
  }

  Progress { attempts: salvage.attempts_in(text), is_salvaged: true }
}

fn Progress.record(edit self, puzzle: Puzzle, rack: Rack, is_solved: Bool) {
  // Every other tune's work is left as it was.
  claim every id, other in old @attempts { id == puzzle.id or @attempts.get(id) == other }

  var attempt = copy @attempts.get(puzzle.id) else Attempt {}
  attempt.record(puzzle, rack, is_solved)
  @attempts.retain((id, _) => id != puzzle.id)
  @attempts[puzzle.id] = attempt
  @is_salvaged = false
}

fn Progress.forget(edit self, id: Str) {
  claim not @attempts.has(id)
  claim every other, attempt in old @attempts { other == id or @attempts.get(other) == attempt }

  @attempts.retain((other, _) => other != id)
  @is_salvaged = false
}

const slot_name = "bells-with-two-voices"

live saved = storage.slot(slot_name, Progress {}, from_text: read)

// This outlasts the change that mends the save, until the player has been told.
pub var has_lost_work = false

task notice_damage {
  run while @saved.value.is_salvaged

  @has_lost_work = true

  // The slot only keeps a copy like this of a text that `read` gives up on.
  _ = Storage.set(:local, "{slot_name}.unread", Storage.get(:local, slot_name))
}

pub fn dismiss_loss() { @has_lost_work = false }

// A tab that's frozen in the background doesn't hear what the others save.
task catch_up_when_shown {
  loop {
    await Window.wait_for(["visibilitychange"])
    @saved.read_again()
  }
}

pub fn was_solved(puzzle: Puzzle) -> Bool {
  @saved.value.attempts.get(puzzle.id)?.was_solved else false
}

pub fn saved_places(puzzle: Puzzle) -> List<HungBell> {
  @saved.value.attempts.get(puzzle.id)?.places else []
}

pub fn answer(puzzle: Puzzle) -> Rack? {
  attempt = try @saved.value.attempts.get(puzzle.id)
  attempt.answer(puzzle)
}

// Each tune that has been begun, and whether it was solved. The one that was made or changed last
// comes first.
pub fn begun() -> List<(Text, Bool)> {
  @saved.value.attempts.map((id, attempt) => (id, attempt.was_solved)).reversed()
}

// Lists a tune that has just been made, and gives its id. If there's work on the same puzzle
// already, this is another copy.
pub fn add(own: OwnTune) -> Text {
  var copy_number = 0
  while has_work(address.id_of(own, copy_number: copy_number), own.first_rack) { copy_number += 1 }

  id = address.id_of(own, copy_number: copy_number)
  save(address.find(id) else panic("an id gives back its puzzle"), own.first_rack, false)
  id
}

fn has_work(id: Str, first_rack: Rack) -> Bool {
  @saved.value.attempts.get(id) is some(attempt) and attempt.has_work(first_rack)
}

pub fn forget(id: Str) { @saved.change(it => it.forget(id)) }

pub fn save(puzzle: Puzzle, rack: Rack, is_solved: Bool) {
  @saved.change(it => it.record(puzzle, rack, is_solved))
}

// What the browser remembers: how each rack was left, its answer, and whether it was ever solved.
import json { Json }
import storage
import ./attempt { Attempt }
import ./puzzle { Puzzle }
import ./rack { HungBell, Rack }

data Progress is Json { attempts: Map<Text, Attempt> = Map() }

live saved = storage.slot("bells-with-two-voices", Progress {})

// A tab that's frozen in the background doesn't hear what the others save.
task catch_up_when_shown {
  loop {
    await Window.wait_for(["visibilitychange"])
    @saved.read_again()
  }
}

pub fn was_solved(puzzle: Puzzle) -> Bool {
  @saved.value.attempts.get(puzzle.id)?.was_solved else false
}

pub fn saved_places(puzzle: Puzzle) -> List<HungBell> {
  @saved.value.attempts.get(puzzle.id)?.places else []
}

pub fn answer(puzzle: Puzzle) -> Rack? {
  attempt = try @saved.value.attempts.get(puzzle.id)
  attempt.answer(puzzle)
}

pub fn save(puzzle: Puzzle, rack: Rack, is_solved: Bool) {
  @saved.change(
    it => it.attempts.get_or_insert(puzzle.id, Attempt {}).record(puzzle, rack, is_solved)
  )
}

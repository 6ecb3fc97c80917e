// What the browser remembers: how each rack was left, and which tunes have ever been solved.
import json { Json }
import storage
import ./puzzle { Puzzle }
import ./rack { HungBell, Rack }

data Attempt is Json { places: List<HungBell> = [], was_solved: Bool = false }

data Progress is Json { attempts: Map<Text, Attempt> = Map() }

live saved = storage.slot("bells-with-two-voices", Progress {})

// A tab that's frozen in the background doesn't hear what the others save.
task catch_up_when_shown {
  loop {
    await Window.wait_for(["visibilitychange"])
    @saved.read_again()
  }
}

pub fn was_solved(puzzle: Puzzle) -> Bool {
  @saved.value.attempts.get(puzzle.id)?.was_solved else false
}

pub fn saved_places(puzzle: Puzzle) -> List<HungBell> {
  @saved.value.attempts.get(puzzle.id)?.places else []
}

pub fn save(puzzle: Puzzle, rack: Rack, is_solved: Bool) {
  @saved.change(it => {
    edit attempt = it.attempts.get_or_insert(puzzle.id, Attempt {})
    attempt.places = rack.places
    if is_solved { attempt.was_solved = true }
  })
}

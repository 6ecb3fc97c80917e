import tasks
import worker { Workers }
import ./helpers { birthday, fur_elise, song_of }

// Each job takes this long.
data SlowWorkers { delay: Duration }

SlowWorkers is Workers {
  fn wait(self) -> Workers.wait {
    if tasks.sleep(@delay) is :woke { :ok } else { :canceled }
  }
}

test "after ten seconds it settles for the fewest bells that it has found"
    with Workers = SlowWorkers { delay: 6s } {
  (song, start) = (song_of(birthday, amber: 2), Clock.monotonic())
  first = casting.cast(song, 8) else panic("eight bells are enough")
  expect puzzle_for(song).solution.places == first.solution and first.solution.size > 4
  expect Clock.monotonic() - start == 10s
}

test "if it has found none by then, it doesn't say that there are none"
    with Workers = SlowWorkers { delay: 11s } {
  expect puzzle_for(song_of(each(birthday, fur_elise))) fails NoPuzzle.out_of_time
}

test "nor that a tune is too easy, before it has tried every set of bells"
    with Workers = SlowWorkers { delay: 6s } {
  expect puzzle_for(song_of("C4")) fails NoPuzzle.out_of_time
}

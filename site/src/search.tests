import sim
import tasks
import worker { Workers }
import ./helpers { birthday, fur_elise, song_of }

// Each job takes `delay`, but the first of all lasts until the search has been downloaded.
data SlowWorkers { delay: Duration, arrives: MonotonicTime? = none }

SlowWorkers is Workers {
  fn wait(self) -> Workers.wait {
    now = Clock.monotonic()
    time = if @arrives is some(arrival) and now < arrival { arrival - now } else { @delay }
    if tasks.sleep(time) is :woke { :ok } else { :canceled }
  }
}

// There's no earlier download to drop. test/download.mjs tries those.
fn search_for(song: Song) -> OwnTune {
  load_and_search(song, () => {})
}

test "after ten seconds it settles for the fewest bells that it has found"
    with Workers = SlowWorkers { delay: 6s, arrives: Clock.monotonic() + 1s } {
  (song, start) = (song_of(birthday, amber: 2), Clock.monotonic())
  first = casting.cast(song, 8) else panic("eight bells are enough")
  expect search_for(song).solution.places == first.solution and first.solution.size > 4
  expect Clock.monotonic() - start == 1s + 10s
}

test "if it has found none by then, it doesn't say that there are none"
    with Workers = SlowWorkers { delay: 11s, arrives: Clock.monotonic() + 1s } {
  expect search_for(song_of(each(birthday, fur_elise))) fails NoPuzzle.out_of_time
}

test "nor that a tune is too easy, before it has tried every set of bells"
    with Workers = SlowWorkers { delay: 6s, arrives: Clock.monotonic() + 1s } {
  expect search_for(song_of("C4")) fails NoPuzzle.out_of_time
}

type Seconds = Int where 0 <= it <= 20

// What the form would be told, and how long after the press.
fn outcome(notes: Str, download: Duration, delay: Duration) -> (Text, Duration) {
  start = Clock.monotonic()
  with Workers = SlowWorkers { delay, arrives: start + download } {
    words: Text = "{search_for(song_of(notes)).solution.places.size} bells" catch why { why.words }
    (words, Clock.monotonic() - start)
  }
}

test "a download only puts the answer off, unless it takes over ten seconds, and then it's blamed" (
  download: Seconds,
  delay: Seconds,
) {
  sim.set_max_delay(0ms)
  notes = each("C4:0.5 D4 E4 F4 C4:2", "C4")
  (late_by, each_job) = (1s * download + 1ms, 700ms * delay)
  (words, time) = outcome(notes, 1ms, each_job)
  expect outcome(notes, late_by, each_job)
    == if late_by > 10s { (NoPuzzle.not_loaded.words, 10s) } else { (words, time + 1s * download) }
}

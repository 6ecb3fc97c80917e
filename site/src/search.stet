// Looks for a song's puzzle with fewer and fewer bells, off the page's thread, for a limited time.
import runs { race }
import worker
import ./casting { Casting }
import ./conditions { Room }
import ./own_tune { OwnTune }
import ./rack { Rack }
import ./song { Song, most_bells }
import ./stall

const download_limit = 10s
const time_limit = 10s

pub table NoPuzzle | words: Str {
  impossible       | "No eight bells can play this. Try a quicker ringer, or longer notes."
  too_easy         | "This is too easy: however its bells are hung, no note is missed."
  out_of_time      | "The search ran out of time. Try a shorter tune."
  not_loaded       | "The search couldn't be loaded. Check your connection, and try again."
}

pub fn puzzle_for(song: Song) -> OwnTune {
  own = await load_and_search(song, () => await stall.clear()) catch why {
    if why is not :not_loaded { stall.rule_out() }
    fail why
  }

  stall.rule_out()
  own
}

// `make_way` counts toward the download's time. It's passed in so that this can be tested without a
// browser.
fn load_and_search(song: Song, make_way: fn()) -> OwnTune {
  await download(make_way)
  deadline = Clock.monotonic() + time_limit
  var best: OwnTune? = none
  {
    var fewest = await ask(song, :cast(most_bells), deadline) else fail NoPuzzle.impossible
    loop {
      best = puzzle_from(song, fewest) else best
      count = fewest.solution.size
      if count == 1 { break }
      fewest = await ask(song, :cast(count - 1), deadline) else break
    }

    if fewest.first_rack is none {
      fewest = await ask(song, :recast(fewest.solution.size), deadline) else fail NoPuzzle.too_easy
    }

    puzzle_from(song, fewest) else panic("a recasting has a first rack")
  } catch why {
    if why is :out_of_time and best is some(settled) { return settled }
    fail why
  }
}

// The jobs that follow go to the same worker, so none of them has to wait for the network.
fn download(make_way: fn()) {
  _ = await race(
    () => {
      await make_way()
      await worker.run(() => casting.has_arrived()) else fail NoPuzzle.not_loaded
    },
    () => {
      await sleep(download_limit)
      fail NoPuzzle.not_loaded
    },
  )
}

fn puzzle_from(song: Song, found: Casting) -> OwnTune? {
  OwnTune.of(song, Rack(try found.first_rack), Rack(found.solution))
    else panic("that casting isn't a puzzle")
}

type Question = cast(Room) | recast(Room)

// When the time is up, the race stops the worker.
fn ask(song: Song, question: Question, deadline: MonotonicTime) -> Casting? {
  await race(
    () => await worker.run(() => answer(song, question)) else fail NoPuzzle.not_loaded,
    () => {
      await sleep(deadline - Clock.monotonic())
      fail NoPuzzle.out_of_time
    },
  )
}

fn answer(song: Song, question: Question) -> Casting? {
  match question {
    :cast(room) => casting.cast(song, room)
    :recast(fewest) => casting.recast(song, fewest)
  }
}

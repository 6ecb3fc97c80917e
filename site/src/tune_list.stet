import icons { Icon }
import router
import widgets/dialog { Dialog }
import ./composer
import ./dialog_header { DialogHeader }
import ./progress { ListedTune }
import ./puzzle { Puzzle }
import ./songbook
import ./tune { Tune }

const air_count = 99_999

pub view TuneList(current_id: Str, on.close, on.write) {
  <Dialog class="tunes" aria-label="Tunes" on.close={on.close()}>
    <DialogHeader title="Choose a tune" on.close={on.close()}/>
    <ol>
      for index, puzzle in songbook.puzzles {
        <li>
          <a
            href="?tune={puzzle.id}"
            class.solved={progress.was_solved(puzzle)}
            aria-current={if puzzle.id == current_id { "page" }}
            on.click={on.close()}
          >
            <Outline tune={puzzle.tune}/>
            <b>"{index + 1}. {puzzle.title}"</b>
            <small>
              "{puzzle.first_rack.places.size} bells"
              if progress.was_solved(puzzle) { " · Solved" }
            </small>
          </a>
        </li>
      }
    </ol>
    <footer>
      <p>"Or write one, or have the page make one up."</p>
      <button class="gilded" on.click={on.write()}>
        <Icon name={icons.pencil}/>"Write a tune"
      </button>
      <NewAirButton/>
    </footer>
    <OwnTunes current_id={current_id} on.choose={on.close()}/>
    <BegunAirs current_id={current_id} on.choose={on.close()}/>
  </Dialog>
}

view OwnTunes(current_id: Str, on.choose) {
  live tunes = progress.own_tunes()

  action remove(tune: ListedTune) {
    skip if running

    is_sure = await dialog.confirm(
      "Remove “{tune.title}”?",
      detail: "Your work on it will be forgotten. Its link will still open it.",
      accept: "Remove",
      is_destructive: true,
    )
    if is_sure { progress.forget(tune.id) }
  }

  if not @tunes.is_empty() {
    <h3>"Tunes of your own"</h3>
    <ol class="own">
      for tune in @tunes {
        <li>
          <a
            href="?tune={tune.id}"
            class.solved={tune.was_solved}
            aria-current={if tune.id == current_id { "page" }}
            on.click={on.choose()}
          >
            <b>{tune.title}</b>
            <small>
              "{tune.bells} bells"
              if tune.was_solved { " · Solved" }
            </small>
          </a>
          <button class="ghost" aria-label="Remove {tune.title}" on.click={remove(tune)}>
            "Remove"
          </button>
        </li>
      }
    </ol>
  }
}

view BegunAirs(current_id: Str, on.choose) {
  live airs = progress.begun_airs()

  if not @airs.is_empty() {
    <h3>"Airs that you've begun"</h3>
    <ol class="airs">
      for air in @airs {
        <li>
          <a
            href="?tune={air.id}"
            class.solved={air.was_solved}
            aria-current={if air.id == current_id { "page" }}
            on.click={on.choose()}
          >
            <b>{air.title}</b>
            if air.was_solved { <small>"Solved"</small> }
          </a>
        </li>
      }
    </ol>
  }
}

pub view NewAirButton() {
  <button
    class="gilded"
    on.click={router.push("?tune={composer.id_of(1 + Random.below(air_count))}")}
  >
    <Icon name={icons.dices}/>
    "A new air"
  </button>
}

// The shape of a melody, in a box that's 20 semitones high.
view Outline(tune: Tune) {
  notes = tune.notes()
  pitches = notes.map(note => note.pitch)
  middle = ((pitches.min() else 0) + (pitches.max() else 0)) / 2

  <svg viewBox="0 -10 {tune.ticks.size} 20" preserveAspectRatio="none" aria-hidden="true">
    for note in notes {
      <rect x={note.tick} y={middle - note.pitch - 1} width={F64(note.length) - 0.3} height="2"/>
    }
  </svg>
}

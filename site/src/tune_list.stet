import icons { Icon }
import router
import widgets/dialog { Dialog }
import ./catalog
import ./composer
import ./dialog_header { DialogHeader }
import ./progress
import ./songbook
import ./tune { Tune }

const air_count = 99_999

// These come after the twelve tunes. Each name is also its list's class.
table Shelf | heading: Str {
  own       | "Tunes of your own"
  airs      | "Airs that you've begun"
}

// An air has no count of bells, since composing it would take a while.
data Row { key id: Text, title: Text, bells: Int?, was_solved: Bool }

fn shelve(id: Str, was_solved: Bool) -> (Shelf, Row)? {
  match try catalog.look_up(id) {
    :in_songbook(_) => none
    :air(number) => (:airs, Row { id, title: composer.title_of(number), bells: none, was_solved })
    :own(title, bells) => (:own, Row { id, title, bells, was_solved })
  }
}

pub view TuneList(current_id: Str, on.close, on.write) {
  live shelved = progress.begun().filter_map(((id, was_solved)) => shelve(id, was_solved))

  <Dialog class="tunes" aria-label="Tunes" on.close={on.close()}>
    <DialogHeader title="Choose a tune" on.close={on.close()}/>
    <ol>
      for index, puzzle in songbook.puzzles {
        row = Row {
          id: puzzle.id,
          title: "{index + 1}. {puzzle.title}",
          bells: puzzle.first_rack.places.size,
          was_solved: progress.was_solved(puzzle),
        }

        <li>
          <TuneLink row={row} current_id={current_id} on.choose={on.close()}>
            <Outline tune={puzzle.tune}/>
          </TuneLink>
        </li>
      }
    </ol>
    <footer>
      <p>"Or write one, or have the page make one up."</p>
      <button class="gilded" on.click={on.write()}>
        <Icon name={icons.pencil}/>"Write a tune"
      </button>
      <NewAirButton/>
    </footer>
    for shelf in Shelf.all {
      rows = @shelved.filter(((its_shelf, _)) => its_shelf == shelf).map(((_, row)) => row)
      <ShelfList shelf={shelf} rows={rows} current_id={current_id} on.choose={on.close()}/>
    }
  </Dialog>
}

view ShelfList(shelf: Shelf, rows: [Row], current_id: Str, on.choose) {
  action remove(row: Row) {
    skip if running

    is_sure = await dialog.confirm(
      "Remove “{row.title}”?",
      detail: "Your work on it will be forgotten. Its link will still open it.",
      accept: "Remove",
      is_destructive: true,
    )
    if is_sure { progress.forget(row.id) }
  }

  if not rows.is_empty() {
    <h3>{shelf.heading}</h3>
    <ol class="{shelf.name}">
      for row in rows {
        <li>
          <TuneLink row={row} current_id={current_id} on.choose={on.choose()}/>
          if shelf == :own {
            <button class="ghost" aria-label="Remove {row.title}" on.click={remove(row)}>
              "Remove"
            </button>
          }
        </li>
      }
    </ol>
  }
}

// `children` is a picture to go above the title.
view TuneLink(row: Row, current_id: Str, children: view(), on.choose) {
  <a
    href="?tune={row.id}"
    class.solved={row.was_solved}
    aria-current={if row.id == current_id { "page" }}
    on.click={on.choose()}
  >
    children()
    <b>{row.title}</b>
    if row.bells is some(bells) {
      <small>
        "{bells} bells"
        if row.was_solved { " · Solved" }
      </small>
    } else if row.was_solved {
      <small>"Solved"</small>
    }
  </a>
}

pub view NewAirButton() {
  <button
    class="gilded"
    on.click={router.push("?tune={composer.id_of(1 + Random.below(air_count))}")}
  >
    <Icon name={icons.dices}/>
    "A new air"
  </button>
}

// The shape of a melody, in a box that's 20 semitones high.
view Outline(tune: Tune) {
  notes = tune.notes()
  pitches = notes.map(note => note.pitch)
  middle = ((pitches.min() else 0) + (pitches.max() else 0)) / 2

  <svg viewBox="0 -10 {tune.ticks.size} 20" preserveAspectRatio="none" aria-hidden="true">
    for note in notes {
      <rect x={note.tick} y={middle - note.pitch - 1} width={F64(note.length) - 0.3} height="2"/>
    }
  </svg>
}

import icons { Icon }
import router
import site
import widgets/dialog
import ./address
import ./catalog
import ./help { Help }
import ./progress
import ./puzzle { Puzzle }
import ./puzzle_screen { PuzzleScreen }
import ./sharing { Sharing }
import ./songbook
import ./speaker { Speaker, WebAudio }
import ./tune_form { TuneForm }
import ./tune_list { TuneList }

const config = site.Config { base: "./", wasm: ["site/src/casting"] }

with Speaker = WebAudio {}

// This is chosen once, as the page opens, so that solving it doesn't whisk it away.
var first_unsolved: Puzzle =
  songbook.puzzles.first_where(it => not progress.was_solved(it)) else songbook.puzzles[0]

live asked_for = router.query("tune") else ""
live found = catalog.find(@asked_for)
live puzzle = @found else @first_unsolved

view Page() {
  var is_writing = false

  // Like the other dialogs, the form goes when the browser moves to another tune.
  task close_the_form {
    restart on @puzzle.id

    @is_writing = false
  }

  action edit_a_copy() {
    skip if running

    if await tune_form.fill_in(@puzzle) { @is_writing = true }
  }

  <title>"{@puzzle.title} · Bells With Two Voices"</title>
  <PuzzleScreen key={@puzzle.id} puzzle={@puzzle} is_set_aside={@is_writing}>
    <Header on.write={@is_writing = true}/>
    if @is_writing { <TuneForm on.close={@is_writing = false}/> }
    if @found is none and not @asked_for.is_empty() { <NoSuchTune key={@asked_for}/> }
    if progress.has_lost_work {
      <Notice words="Some saved work couldn't be read." on.dismiss={progress.dismiss_loss()}/>
    }
    if address.is_own(@puzzle.id) { <Sharing id={@puzzle.id} on.edit={edit_a_copy()}/> }
  </PuzzleScreen>
  <dialog.ConfirmDialog/>
}

view NoSuchTune() {
  var is_dismissed = false

  if not @is_dismissed {
    <Notice
      words="There's no tune at that address, so here's another."
      on.dismiss={@is_dismissed = true}
    />
  }
}

view Notice(words: Str, on.dismiss) {
  <div class="alert warning" role="alert">
    <p>{words}</p>
    <button class="ghost icon" aria-label="Dismiss" on.click={on.dismiss()}>
      <Icon name={icons.x}/>
    </button>
  </div>
}

view Header(on.write) {
  var is_choosing = false
  var shows_help = false
  live solved = songbook.puzzles.count(it => progress.was_solved(it))

  <header>
    <h1>"Bells With Two Voices"</h1>
    <button class="ghost" on.click={@is_choosing = true}>
      <Icon name={icons.list_music}/>
      "Tunes "
      <small>"{@solved}/{songbook.puzzles.size}"</small>
    </button>
    <button class="ghost" aria-label="How to play" on.click={@shows_help = true}>
      <Icon name={icons.book_open}/>
      <span class="wide-only">"How to play"</span>
    </button>
  </header>
  if @shows_help { <Help on.close={@shows_help = false}/> }
  if @is_choosing {
    <TuneList
      current_id={@puzzle.id}
      on.close={@is_choosing = false}
      on.write={
        @is_choosing = false
        on.write()
      }
    />
  }
}

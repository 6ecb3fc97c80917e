// The form in which a player writes a tune.
import icons { Icon }
import router
import widgets/dialog { Dialog }
import ./audition { audition }
import ./dialog_header { DialogHeader }
import ./draft { Notepad }
import ./maker { Made, maker }
import ./progress
import ./puzzle { Puzzle }
import ./tune_fields { TuneFields }

// It outlasts the form.
var notepad = Notepad {}

// Returns false if the player would rather keep what they were writing.
pub fn fill_in(puzzle: Puzzle) -> Bool {
  if @notepad.has_unkept_tune() {
    is_sure = await dialog.confirm(
      "Replace the tune that you were writing?",
      accept: "Replace",
      is_destructive: true,
    )
    if not is_sure { return false }
  }

  @notepad = Notepad.copy_of(puzzle)
  true
}

pub view TuneForm(on.close) {
  var problem: Text? = none
  live hearing = audition()
  live making = maker(on.make: open(value), on.give_up: @problem = value.words)

  fn hear() {
    @problem = none
    @hearing.play(@notepad.typed) catch refusal { @problem = refusal.words }
  }

  fn make() {
    @problem = none
    @making.begin(@notepad.typed) catch refusal { @problem = refusal.words }
  }

  fn open(made: Made) {
    @notepad.kept = made.draft
    router.push("?tune={progress.add(made.own)}")
    on.close()
  }

  <Dialog class="writing" aria-label="Write a tune" on.close={on.close()}>
    <DialogHeader title="Write a tune" on.close={on.close()}/>
    <form on.submit={make()}>
      <TuneFields draft={edit @notepad.typed}/>
      <footer>
        if @problem is some(words) { <p class="alert warning" role="alert">{words}</p> }
        if @making.is_casting {
          <p role="status"><span class="spinner"></span>"Casting the bells…"</p>
        }
        <button class="primary">"Make the puzzle"</button>
        <button type="button" on.click={hear()}><Icon name={icons.ear}/>"Hear it"</button>
        if @hearing.is_playing {
          <button type="button" class="ghost" on.click={@hearing.stop()}>"Stop"</button>
        }
      </footer>
    </form>
  </Dialog>
}

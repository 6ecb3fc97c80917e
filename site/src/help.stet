import widgets/dialog { Dialog }
import widgets/shortcuts
import ./dialog_header { DialogHeader }
import ./puzzle_screen

pub view Help(on.close) {
  <Dialog class="help" aria-label="How to play" on.close={on.close()}>
    <DialogHeader title="How to play" on.close={on.close()}/>
    <p class="story">
      "In about 433 BC, Marquis Yi of Zeng was buried with a great rack of bronze bells. They're "
      "almond-shaped rather than round, and so sound one note at the center and another near the "
      "edge. These bells do the same."
    </p>
    <ol>
      <li>
        <b class="by-amber">"Amber"</b>" and "<b class="by-jade">"Jade"</b>
        " stand on opposite sides, and can strike only the notes that face them. They start "
        "wherever suits them, but once the tune begins they walk slowly."
      </li>
      <li>
        <b>"Press a bell"</b>" to turn it, which swaps who gets which note. "
        "To hang it somewhere else, "<b>"hold it and drag"</b>"."
      </li>
      <li>
        "The page shares out the tune so that as few notes as possible are missed. Those are "
        <b class="silent">"silent"</b>". Press one in the score to see why, and hang the bells so "
        "that there are none."
      </li>
    </ol>
    <h3>"Keys"</h3>
    <p>
      "To move a bell, Tab to the grip beside it. Press Space, the arrow keys, and Space again."
    </p>
    <shortcuts.Sheet commands={puzzle_screen.commands}/>
  </Dialog>
}

import ./puzzle_screen { PuzzleScreen }
import ./songbook
import ./speaker { Speaker, WebAudio }

with Speaker = WebAudio {}

view Page() {
  <PuzzleScreen puzzle={songbook.puzzles[0]}>
    <header><h1>"Bells With Two Voices"</h1></header>
  </PuzzleScreen>
}

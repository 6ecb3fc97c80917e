import ./puzzle_screen { PuzzleScreen }
import ./songbook
import ./speaker { Speaker, WebAudio }

with Speaker = WebAudio {}

view Page() {
  <div>
    <header><h1>"Bells With Two Voices"</h1></header>
    <PuzzleScreen puzzle={songbook.puzzles[0]}/>
  </div>
}

# Bells With Two Voices

This is a musical puzzle in a web page. Each bronze bell gives one note at its center and another near its edge. Amber stands in front of the rack and Jade behind it, and each can strike only the notes that face them. They walk slowly, so your job is to hang the bells so that no note of a tune is out of reach. The page then performs the tune, with sound that it synthesizes itself.

## Run it, and solve a tune

The page is written in Stet, whose pages are experimental, and it has only been tried in Chromium. With Stet and Node 22.15 or later, run this in the project's folder:

    stet run --watch

1. Open http://127.0.0.1:8080. On a first visit it shows Twinkle, Twinkle, and the tally says "3 silent of 14 notes". Amber has C4, F4, D4 and G4, from left to right.
2. The score below the rack shows who plays each note, and a chart shows where they walk. Press the score's first G4. The page explains: "G4 on beat 3 is silent. To get there from C4, Amber would have to walk 3 places in 1 beat."
3. Press the leftmost bell, C4–E4, to turn it. Now Jade has the C4, and the tally says "1 silent of 14 notes".
4. Hold the third bell, B3–D4, and drag it to the far left. Amber has D4, E4, F4 and G4 in a row. The tally says "Every note is in reach", and the button at the top says "Tunes 1/12".
5. Press **Perform**. The ringers play all fourteen notes, in about ten seconds, and **Next tune** leads on to London Bridge.

If you're stuck, **Hint** suggests a move, and **Undo** takes one back. You can perform an unsolved rack too, with silence for the notes that are missed, and **Hear the whole tune** plays it as it should go. Besides the twelve tunes, **Tunes** offers **A new air**, which the page makes up, and **Write a tune**, which makes a puzzle of a song that you type.

These commands check the page and ship it. The tests need Chromium.

    stet test           # runs the tests
    stet test --scripts # also tries the sound, the search and the keys in the built page
    stet prove          # proves the rules below
    stet release        # writes the site to site/dist

## What is proved

These rules hold for every rack, tune and pace. The proofs cover what the page works out, and not how it's drawn, sounded or saved. Only rule 6 says that the code can't panic.

1. **A bell keeps its two pitches.** The rack in play always has just its puzzle's bells. Turning a bell swaps which ringer gets which note, and leaves the other bells alone. Moving one turns none. A rack from a save, an undo or a redo is checked each time, and ignored if it has other bells. (rack.stet, board.stet)
2. **Nobody walks too fast.** Between any two half beats, a ringer moves no more than their pace allows, and they're at the bell for each of their notes. That holds in every round of Repeat, whenever it's switched. A round begins with the ringers where the last one left them, and the switch makes nobody jump. If it stays off, they walk the route that was planned. (piece.stet, division.stet, performance.stet, part.stet, round.stet)
3. **The performance misses the fewest notes.** No other way of sharing the notes between the ringers, at their paces, would miss fewer. (planner.stet, division.stet, performance.stet)
4. **Each note is played or silent, and no strike is wrong.** A performance has each note of the tune once, in order, and the tally is the number of silent ones. A ringer is given a note only if they're at a bell where it faces them, and a note is silent only if neither ringer is. (tune.stet, piece.stet, performance.stet)
5. **Just the struck notes are sounded.** In one time through the tune, each gets one stroke, at its own pitch and beat, which is damped at the next missed note. Hear the whole tune has a stroke for every note, and damps none. (chime.stet)
6. **Every silent note has a true reason.** For any bell that could have given it, the page finds another note that the same ringer does play, and the walk between the two really is too long for their pace. Explaining one of a performance's notes can't panic, at any pace that the page allows. (commentary.stet)
7. **A performance's clock never goes backward.** It stays at the start until there's sound or two seconds pass. Once there's sound, it keeps in step with it, and so waits whenever the sound does. (timekeeper.stet)
8. **Rounds keep the beat.** They begin a whole number of beats apart, and never before the last note has had its length. However late a round is told to go on, it gets another after it, on a beat that hasn't passed. (round.stet)
9. **My answer has the tune's own bells, and misses no note,** whatever was saved. A rack that misses no note becomes the answer, and one that misses notes leaves the answer alone. (attempt.stet)
10. **One tune's work never disturbs another's.** Changing a rack leaves every other tune's work as it was, and Remove forgets just one puzzle's. (progress.stet)
11. **A tune of your own can be solved, and doesn't start that way,** whether it comes from the form or from a link. This is checked each time that one is opened, and it's proved that none opens without passing. (own_tune.stet, address.stet)
12. **The search for bells overlooks no rack that can play your tune.** If some rack of up to eight bells, no two alike, can play it, a search with room for that many never answers that there's none. It may run out of time instead. The search checks each of its deductions as it goes, and that check is proved. (casting.stet, conditions.stet, thirds.stet, solver.stet, logic.stet)

## What is only tested

Everything else is only tested, including the rules in the sections that follow. These are the main parts.

- **The wiring.** Page tests check that a mouse, a finger or a key reaches the right bell, that the tally, the score and the ringers show the performance, and that the speaker is sent its strokes. After every event, they check that the puzzle in play is the one on the screen, and that a performance with Repeat on has another round to follow. They also check the layout at 360 and 1,280 pixels.
- **The sound.** Scripts record the built page, and measure its pitch, tempo, damping, left and right, and clipping. Page tests check that each note is heard once and as it's struck, when the sound is late or held up, when Repeat is switched, and for a hundred rounds in a hidden tab. No test can say whether it sounds like a bell.
- **Answers that are compared with a plain model.** These are the choice among equally good performances, the words of an explanation, undo and redo, the soonest that a round can begin, which addresses name a tune, the order of the begun airs, and when Edit a copy asks.
- **The puzzles.** Each of the twelve tunes, and a sample of the airs, begins unsolved and has a solution that the hints reach from random racks. All 99,999 airs that the page hands out were checked once, outside the tests, to begin unsolved and have a solution. A hundred and one of them are pinned, so that shared airs stay the same.
- **The search's verdicts.** A model tries every rack of up to three bells, to check that the page casts the fewest, and is right to say "No eight bells" or "too easy". The search for a starting rack is compared with every rack of up to four. The time limits are tried with simulated delays, and with real workers and downloads that hang.
- **Links and saves.** Tests check that a good link opens and a damaged one doesn't, that each change is added to its tune's saved work, that tabs share it, and that damage to one entry loses no other. They cut links and saves at every point, and drop, change or add to each character.
- **What's typed.** Tests cover the notation and the form's limits, and a script presses the keys of eleven layouts that aren't Latin, and of Dvorak.

## The other rules

### The ringers

- They start wherever suits the tune. They're on opposite sides, so they never block each other.
- Each tune sets each ringer's pace, at one or two places a beat. The quickest note is half a beat, which at a pace of one is too short to reach the next bell.
- If several ways of sharing the notes miss equally few, the page takes the one whose silences come latest on average, and then the one that walks least.
- The explanation of a silent note gives each bell's reason in turn, and names the ringer's nearest note.

### The controls

- A finger has to rest on a bell for a moment before dragging it, so that a swipe can still scroll. With the keys, Tab to the bell's grip, and use Space and the arrows.
- P performs or stops, and R switches Repeat. A Latin layout goes by the letter that's typed. A key that types a letter of any other script counts as the one in its place on a US keyboard.

### Performing

- Changing the rack stops a performance, and so does holding a bell out of its place, or opening Write a tune.
- The first note comes 0.4 s after the wait for sound in rule 7, and Stop works during that wait. Sound that starts within it loses no note. Sound that comes later joins in where the ringers have got to, and the notes that they've passed aren't heard. The same goes for Hear the whole tune.
- The speaker is kept about a hundred notes ahead, so that a hidden tab's slow timers lose nothing. If the browser freezes the page for longer than those last, the notes in between are skipped, and it carries on in time.

### Repeat

- Repeat plays a performance round and round. It's off at first, and stays as it's set in each tab, from tune to tune, until a reload. It starts nothing, and Hear the whole tune and Hear it always play once.
- Every round has the score's notes, ringers and silences, and only the first has the wait for sound and the lead-in. A bell that's still ringing from one round is damped at the next round's first missed note.
- After their last note, each ringer walks back to the bell of their first, and has until that note is due to get there. The chart doesn't show that walk. The next round begins on the first beat that allows for it, so on some racks there's a pause, in which the playhead waits at the end of the score.
- Switching it on makes a performance go on at any moment while its button says Stop. The ringers only set off once it's on, so the next round may wait a few beats for them.
- Switching it off lets the round under way finish, and a ringer who has already set off walks on. The button says Perform 0.8 s after the last note has had its length, or at once if it's switched off later than that in a long pause.

### Tunes and their addresses

- The twelve tunes are excerpts, and some are shortened or simplified. A tune stays marked as solved, with or without hints, and the count on the Tunes button is of the twelve alone.
- Every puzzle can be shared by its address. An air's address always gives the same puzzle, so a new way of composing would need a new kind of address. No air has a negative number.
- The address of a tune of your own has its title, notes, tempo, paces, first rack and one answer, in under 2,000 characters, with a checksum. One that's damaged, or that holds anything but a puzzle, names no tune. Whatever follows an `&` or a `#` is no part of the puzzle.
- An address that names no tune opens the first unsolved one, with a notice that stays until it's dismissed or you leave that address. The page doesn't guess what was meant. An address with no tune, or an empty one, gets no notice.
- Tunes lists an air, or a tune from a link, once its rack has been changed, and a tune that you make at once. The one that was made or changed last comes first, and opening one doesn't move it. Airs from a save that kept no order come last.
- **Remove** asks first, and then forgets a tune of your own and its work. A tab that has it open goes back to its first rack, with nothing to undo.

### Writing a tune

- The form has a title, the notes, a tempo from 40 to 200, and each ringer's pace, 1 or 2. It keeps what's typed until a reload. A title has up to 40 of Unicode's code points, not counting spaces at its ends, and is "My tune" if it's blank.
- A note is a letter in either case, perhaps `#`, `♯`, `b` or `♭`, and an octave, and its pitch is from C3 to C6. It lasts a beat, unless a colon gives its beats in whole halves, as in `Bb4:1.5`. `R` or `r` lengthens the note before it, and at the start is dropped and not counted. Spaces, new lines and `|` separate notes. A tune has at least one note, and at most 64 beats. A bad word is reported before a tune's length is.
- **Hear it** plays the notes from the beginning at each press.
- **Edit a copy** fills in the form from a tune of your own, with sharps for flats and no bar lines. It first asks "Replace the tune that you were writing?", and canceling opens nothing and changes nothing. It doesn't ask if the notes are blank, or if every field is as it was when last made into a puzzle or filled in by Edit a copy. A tune that was refused wasn't made, and nor was what's typed during the search.

### Making the puzzle

- **Make the puzzle** casts the fewest bells that can play every note. They're thirds, no two alike, and eight at most. A bell's other note needn't be in the tune, or between C3 and C6.
- A tune is refused as too easy only if no set of the fewest bells that can play it has a rack that misses a note. The page never adds a bell to make it harder.
- The search is downloaded at the first press. If any part of it fails to arrive, or hasn't arrived ten seconds after the press, the form says that it couldn't be loaded, and never blames the tune. The next press drops a download that's still unfinished and starts afresh, so no reload is needed.
- Ten seconds after it has arrived, the search settles for the fewest bells that it has found, or says that it ran out of time. Bells count as found once it has a rack of them to start from.
- Closing the form cancels the search. Changing the fields doesn't change it, but pressing Make the puzzle again does.
- Making the same puzzle again moves it to the top of its list, unless there's work on it. Then the new one is a separate puzzle, so that it starts unsolved and the work is left alone.

### Saved work

- The browser remembers each tune's rack. Tabs that have the same tune open share one rack, and Undo takes back the last change whichever of them made it.
- While the rack in play misses notes, **My answer** hangs the last one that missed none, as a change like any other. It may come from any tab, and Start over never erases it. In a save that kept no answer, the rack is the answer if it misses no note.
- An entry that can't be read costs only its own tune, which starts afresh. An air or a tune of your own keeps its place in Tunes, unless its id is what's damaged. Every other entry is kept, in order, even if the save is no longer JSON or has been cut short.
- After such damage, or if the save has a name that the page doesn't know, the page says "Some saved work couldn't be read." until that's dismissed, from tune to tune. The next change mends the save, so that a reload doesn't bring the notice back. The damaged text is kept in the browser's storage, under `bells-with-two-voices.unread`.
- A saved rack that can be read, but has other bells, brings no notice, and its tune keeps its solved mark and its answer.

## The code

The page is in site/src, where a view's style sheet and a file's tests are beside it. The longer proofs are in site/src/proofs.

| Part | Files |
|-|-|
| The rules | pitch, rack, tune, notation, piece, division, planner, performance, part, round |
| The puzzles | puzzle, catalog, songbook, composer, hints |
| Tunes of your own | song, draft, own_tune, address |
| Casting their bells | search, stall, casting, thirds, conditions, opening, solver, guesser, logic |
| From a performance to sound, movement and words | chime, recital, timekeeper, speaker, motion, commentary |
| The state | board, game, playback, audition, maker |
| The save | attempt, progress, salvage |
| The views | app, puzzle_screen, stage, rack_view, bell_picture, ringer_picture, controls, score, walks, tune_list, tune_form, tune_fields, sharing, help, dialog_header, keyboard |

The tests share helpers.tests, page_helpers.tests and fake_speaker.tests, and write tunes in the form's notation, as the songbook does. In test/, the scripts listen, rounds, write, download and keys drive the built page through browser.mjs, and the other files are their helpers.

To cast bells, conditions.stet says what a rack has to do as clauses, and a small SAT solver satisfies them or shows that nothing can. That runs as Wasm in a worker. Most melodies take under a second, but 64 beats of quick notes at random often use up all ten, and about 140 MB. Serve the site's named.txt with the rest, since a retry finds the worker's script by it.

The page uses Stet's look, icons, dialog, shortcuts, extra/sortable and extra/undo. It leaves out tooltips and toasts, since an explanation, a hint or a notice has to stay up while you play, and mustn't cover the rack or the buttons on a phone. Each notice is the look's alert. It leaves out tabs, since each tune is a link with an address of its own.

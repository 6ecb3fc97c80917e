# Bells With Two Voices

A musical puzzle in a web page. Each bronze bell gives one note at its center and another near its edge. Amber stands in front of the rack and Jade behind it, and each can strike only the notes that face them. They walk slowly, so your job is to hang the bells so that no note of the tune is out of reach.

- **Press a bell** to turn it, and **hold it and drag** to move it. A finger has to rest on it for a moment, so that a swipe can still scroll. With the keys, Tab to its grip, and use Space and the arrows.
- **Perform** plays what the ringers can manage, with silence for the rest. The page synthesizes all of its sound. With **Repeat** on (its key is R), they play it round and round.
- The score shows who plays each note, and where they walk. **Press a silent note** to see which walk was too long.
- There are twelve tunes, with hints and undo, and the browser remembers your racks. **My answer** brings back the last one that solved a tune. **A new air** makes up another puzzle, which you can share by its address, and find again in **Tunes** once you've begun it.
- **Write a tune**, in Tunes, makes a puzzle of any song that you type. The page casts the fewest bells that can play it, and the puzzle's address holds all of it.

It's written in Stet, whose pages are experimental. It has only been tried in Chromium.

    stet run --watch    # serves it at http://127.0.0.1:8080
    stet test           # needs Node 22.15 or later, and Chromium
    stet test --scripts # also tries the sound, the search and the keys in the built page
    stet prove
    stet release        # writes the site to site/dist

## Its rules, and what's proved

Each rule is proved for every rack, tune and pace, apart from any part that's said to be tested or checked. The proofs cover what the page works out. Passing your presses to that code, and drawing, sounding and saving its answers, are only tested. Only rule 6 says that the code can't panic.

1. **A bell keeps its two pitches.** The rack in play always has just its puzzle's bells. Turning a bell swaps which ringer gets which note, and leaves the other bells alone. Moving one turns none. A rack from a save, an undo or a redo is checked each time, and ignored if it has other bells. (rack.stet, board.stet)
2. **Nobody walks too fast.** Between any two half beats of a performance, a ringer moves no more than their pace allows. So they always have time to get from one of their notes to the next. (piece.stet, division.stet, performance.stet)
3. **The performance misses the fewest notes.** No other way of sharing the notes between the ringers, at their paces, would miss fewer. (planner.stet, division.stet, performance.stet)
4. **Each note is played or silent, and no strike is wrong.** A performance has each note of the tune once, in order, and the tally is the number of silent ones. A ringer is given a note only if they're at a bell where it faces them, and a note is silent only if neither ringer is. (tune.stet, piece.stet, performance.stet)
5. **Just the struck notes are sounded.** Each gets one stroke, at its own pitch and beat, which is damped at the next missed note. Hear the whole tune has a stroke for every note, and damps none. This is for one time through the tune. That the beats go at the tune's tempo is only tested. (chime.stet)
6. **Every silent note has a true reason.** For any bell that could have given it, the page finds another note that the same ringer does play, and the walk between the two really is too long for their pace. Putting that into words is only tested. Explaining one of a performance's notes can't panic, at any pace that the page allows. (commentary.stet)
7. **A performance's clock never goes backward.** It stays at the start until there's sound or two seconds pass. Once there's sound, it keeps in step with the sound. That sound which starts late joins in at the right note is only tested. (timekeeper.stet)
8. **My answer has the tune's own bells, and misses no note,** whatever was saved. A rack that misses no note becomes the answer, and one that misses notes leaves the answer alone. So does a change to another tune. That each change is added to the tune's saved work, without losing what was there, is only tested. (attempt.stet, progress.stet)
9. **A tune of your own can be solved, and doesn't start that way,** whether it comes from the form or from a link. This is checked each time that one is opened, and it's proved that none opens without passing. That a good link does open, and a damaged one doesn't, is only tested. For the twelve tunes and the airs, this whole rule is only tested. (own_tune.stet, address.stet)
10. **The search for bells overlooks no rack that can play your tune.** If some rack of up to eight bells, no two alike, can play it, a search with room for that many never answers that there's none. It may run out of time instead. The search checks each of its deductions as it goes, and that check is proved. That the page ends up with the fewest bells, and is right to say "No eight bells" or "too easy", is only tested. (casting.stet, conditions.stet, thirds.stet, solver.stet, logic.stet)
11. **Remove forgets one puzzle's work, and no other's.** (progress.stet)
12. **Nobody walks too fast with Repeat either,** whenever it's switched. In every round, each ringer keeps to their pace, and is at the bell for each of their notes in the score. A round begins with the ringers where the last one left them. Rounds begin a whole number of beats apart, and never before the last note has had its length. Pressing the switch makes nobody jump, and if it stays off, the ringers walk just as the chart shows. However late a round is told to go on, it gets another after it, on a beat that hasn't passed. That the switch always tells it to, that the next round comes as soon as it can, and that each round's notes are heard once and in time, are only tested. (part.stet, round.stet)

## What's only tested

- **The page's wiring.** That the puzzle in play is the one on the screen, which is checked after every event of every page test. That a press or a drag reaches the right bell, that the tally and the score show the performance, and that the speaker is sent its chimes.
- **The sound.** test/listen.mjs records the built page in Chromium, and measures a few tunes and single notes for pitch, timing, damping, left and right, Stop, starting late, being held up, repeating and clipping. No test can say whether it sounds like a bell.
- **Undo and redo** bring back the right rack, on random changes, against a plain list.
- **The tie-breaks** below, on small random pieces, against a model that tries every division.
- **The explanations' words,** that they give each bell's reason in turn, and that they name the ringer's nearest note, against a model.
- **The ringers are drawn** at the bells that they strike, keeping to their pace between half beats, and in time with the speaker's clock. Each note is heard as it's struck, for drawn delays and hold-ups of the sound.
- **Repeat.** That a performance with it on always has another round to follow, which is checked after every event of every page test. The time between rounds, against a model that tries each number of beats on every pair of notes. What's heard and when, for a hundred rounds in a hidden tab, as the switch is pressed, after Stop and with late sound. That it leaves the tally alone, and that the switch fits at 360 pixels.
- **The puzzles.** Each of the twelve tunes, and a sample of the airs, begins unsolved and has a solution that the hints reach from random racks. All 99,999 airs that the page hands out were checked once, outside the tests, to begin unsolved and have a solution.
- **Shared airs stay the same.** One is written out in the tests, and a hundred more are pinned by a hash.
- **Addresses.** Mistyped ones are drawn, against a model of which name a tune.
- **The list of begun airs,** and its order when several tabs take turns.
- **Too easy, and the fewest bells,** against a model that tries every rack of up to three bells. The search for a rack that misses a note is compared with every rack of up to four, and has examples with eight.
- **The search's time limits,** and that a late download is never blamed on the tune, for drawn times of the download and the workers. test/write.mjs also has a real worker run out of time, be canceled and fail to load, and checks that the page goes on answering. test/download.mjs has each of the search's files hang, before its reply or halfway through it, or come slowly, and presses again.
- **Edit a copy** loses typing only after a yes, and asks no needless question, in drawn sessions against a model.
- **Damage to one tune's saved work loses no other's.** Each character of five entries is dropped, changed and added to, drawn junk is written over them, and the save is cut at every point.
- **Links.** One is written out in the tests. A few are cut at every point, and have each character changed, dropped or added to.
- **The keys on other layouts.** test/keys.mjs sends Chromium what eleven of them type, and Dvorak too.
- **The looks** at 360 and 1,280 pixels: the mallets, the grips, the beats' numbers, the chart's labels, and the longest title and tune.
- Reading what's typed in the form, the songbook's notation, the other drawings, saving, sharing a rack between tabs, and the controls by mouse, finger and keys.

## Tunes of your own

- The form has a title of up to 40 characters ("My tune" if it's blank), the notes, a tempo from 40 to 200, and each ringer's pace, 1 or 2. It keeps what's typed until a reload. **Edit a copy** fills in that same form, with sharps for flats and no bar lines.
- Edit a copy first asks "Replace the tune that you were writing?", and canceling opens nothing and changes nothing. It doesn't ask if the notes are blank, or if every field is as it was when last made into a puzzle or filled in by Edit a copy, whichever came later. A tune that was refused wasn't made, and nor was what's typed during the search.
- A note is a letter in either case, perhaps `#`, `♯`, `b` or `♭`, and an octave, and its pitch is from C3 to C6. It lasts a beat, unless a colon gives its beats in whole halves, as in `Bb4:1.5`. `R` or `r` lengthens the note before it, and at the start is dropped and not counted. Spaces, new lines and `|` separate notes. A tune has at least one note, and at most 64 beats. A bad word is reported before a tune's length is.
- A title's characters are Unicode's code points, not counting spaces at its ends.
- **Make the puzzle** casts the fewest bells that can play every note: thirds, no two alike, and eight at most. A bell's other note needn't be in the tune, or between C3 and C6. The puzzle starts from a rack that misses a note.
- A tune is too easy only if that's so of every set of the fewest bells that can play it. The page never adds a bell to make it harder.
- The search is downloaded at the first press. If any part of it fails to arrive, or hasn't arrived ten seconds after the press, the form says that it couldn't be loaded, and never blames the tune. The next press drops a download that's still unfinished and starts afresh, so no reload is needed.
- Closing the form cancels the search. Ten seconds after it has arrived, it settles for the fewest bells that it has found, or says that it ran out of time. Bells count as found once it has a rack of them to start from.
- **Hear it** starts from the beginning at each press, and opening the form stops a performance. Changing the fields doesn't change a search that's under way, but pressing Make the puzzle again does.
- The address has the title, the tune, the tempo, the paces, the first rack and one answer, in under 2,000 characters, with a checksum. One that's damaged, or that holds anything but a puzzle, names no tune. Whatever follows an `&` or a `#` is no part of the puzzle.
- Tunes lists one that was made here at once, and one from a link once its rack is changed, with the latest made or changed first. Making the same puzzle again moves it to the top, unless there's work on it. Then the new one is a separate puzzle, so that it starts unsolved and the work is left alone.
- **Remove** asks first, and then forgets the puzzle and its work. A tab that has it open goes back to its first rack, with nothing to undo.

## A damaged save

- An entry that can't be read costs only its own tune, which starts afresh. An air or a tune of your own keeps its place in Tunes, unless its id is what's damaged. Every other entry is kept, in order, even if the save is no longer JSON or has been cut short.
- The page then says "Some saved work couldn't be read." until that's dismissed, from tune to tune. The next change mends the save, so that a reload doesn't bring the notice back. The damaged text is kept in the browser's storage, under `bells-with-two-voices.unread`.
- A name in the save that the page doesn't know brings the notice too. A rack that can be read, but has other bells than its tune's, is ignored with no notice, and the tune keeps its solved mark and its answer.

## Repeat

- It's off at first, and stays as it's set, from tune to tune, until a reload. Each tab has its own. It starts nothing, and Hear the whole tune and Hear it play once.
- Every round has the score's notes, ringers and silences. A bell that's still ringing from one round is damped at the next round's first missed note.
- **Nobody hurries between rounds either.** After their last note, each ringer walks back to the bell of their first, and has until that note is due to get there. The chart doesn't show that walk.
- The next round begins on the first whole beat at which the last note has had its length and both ringers can be back in time. So on some racks there's a pause between rounds, in which the playhead waits at the end of the score.
- Switching it on makes a performance go on at any moment while its button says Stop, even after the last note has had its length. The next round begins on the first whole beat, of those still to come, for which both ringers can be back in time. They only set off once it's on, so it may wait a few beats for them.
- Switching it off lets the round under way finish. A ringer who has already set off walks on. The button says Perform 0.8 s after the last note has had its length, or at once if it's switched off later than that in a long pause.
- The wait for sound and the lead-in come only before the first round. Sound that's late joins whichever round is under way.
- The speaker is kept about a hundred notes ahead, so that a hidden tab's slow timers lose nothing. If the browser freezes the page for longer than those last, the notes in between are skipped, and it carries on in time.

## Where the brief was silent

- The ringers start wherever suits the tune. They're on opposite sides, so they never block each other.
- Each tune sets each ringer's pace, at one or two places a beat. The quickest note is half a beat, which at a pace of one is too short to reach the next bell.
- If several divisions miss equally few notes, the page takes the one whose silences come latest on average, and then the one that walks least.
- The bells are damped at a missed note, so that it's really silent.
- Changing the rack stops a performance, and so does holding a bell out of its place.
- The page can't know whether sound will ever come, so the ringers wait at the start for up to two seconds. If it starts by then, they begin with it, and no note is lost. If not, they go on without it, and sound that comes later joins in where they've got to: notes that they've passed aren't heard. Either way, the first note is 0.4 s after the wait. Stop works during the wait, and the same goes for Hear the whole tune.
- If the browser holds the sound up after it has started, the ringers wait for it.
- P performs or stops, and R switches Repeat. A Latin layout goes by the letter that's typed. A key that types a letter of any other script counts as the one in its place on a US keyboard.
- A tune stays marked as solved, with or without hints.
- Each tune, airs included, remembers the last rack that missed no note, whichever tab made it. While the rack in play misses notes, **My answer** hangs that one again, as a change like any other. Start over never erases it. One that has other bells, or misses a note, is ignored. In a save from before answers were kept, the rack is the answer if it misses no note.
- Tunes lists each air whose rack has ever been changed, with the latest change first, and airs from older saves last. Opening an air neither lists it nor moves it. The count on the button is of the twelve tunes alone.
- Tabs that have the same tune open share one rack, and Undo takes back the last change whichever of them made it.
- An address that names no tune opens the first unsolved one, with a notice that stays until it's dismissed or the player leaves that address. The page doesn't guess what was meant, and no air has a negative number. An address with no tune, or an empty one, gets no notice.
- An air's address always gives the same puzzle. A new way of composing would need a new kind of address.
- The tunes are excerpts, and some are shortened or simplified.

## The code

It's all in site/src, where each view has its style sheet beside it. The longer proofs are in site/src/proofs.

| Part | Files |
|-|-|
| The rules | pitch, rack, tune, piece, division, planner, performance, part, round |
| The puzzles | puzzle, songbook, composer, hints |
| Tunes of your own | song, notation, draft, own_tune, address |
| Casting their bells | search, stall, casting, thirds, conditions, opening, solver, guesser, logic |
| From a performance to sound, movement and words | chime, speaker, motion, commentary |
| The state | board, game, timekeeper, playback, attempt, progress, salvage |
| The views | app, puzzle_screen, stage, rack_view, bell_picture, ringer_picture, controls, score, walks, tune_list, tune_form, sharing, help, keyboard |

To cast bells, conditions.stet says what a rack has to do as clauses, and a small SAT solver satisfies them or shows that nothing can. That runs as Wasm in a worker, which is only downloaded when it's needed. Most melodies take under a second, but 64 beats of quick notes at random often use up all ten, and about 140 MB. Serve the site's named.txt with the rest, since a retry finds the worker's script by it.

It uses Stet's look, icons, dialog, shortcuts, extra/sortable and extra/undo. It leaves out tooltips and toasts, since an explanation, a hint, a link that couldn't be copied or the notice of a wrong address or a damaged save has to stay up while you play, and mustn't cover the rack or the buttons on a phone. Each notice is the look's alert. It leaves out tabs, since each tune is a link with an address of its own.

# Bells With Two Voices

A musical puzzle in a web page. Each bronze bell gives one note at its center and another near its edge. Amber stands in front of the rack and Jade behind it, and each can strike only the notes that face them. They walk slowly, so your job is to hang the bells so that no note of the tune is out of reach.

- **Press a bell** to turn it, and **drag it** to move it. With the keys, Tab to its grip, and use Space and the arrows.
- **Perform** plays what the ringers can manage, with silence for the rest. The page synthesizes all of its sound.
- The score shows who plays each note, and where they walk. **Press a silent note** to see which walk was too long.
- There are twelve tunes, with hints and undo, and the browser remembers your racks. **A new air** makes up another puzzle, which you can share by its address.

It's written in Stet, whose pages are experimental. It has only been tried in Chromium.

    stet run --watch    # serves it at http://127.0.0.1:8080
    stet test           # needs Node 22.15 or later, and Chromium
    stet prove
    stet release        # writes the site to site/dist

## Its rules, and what's proved

These are proved for every rack, tune and pace. The proofs don't say that the code can't panic.

1. **A bell keeps its two pitches.** No change to a rack loses, adds or retunes a bell, and that includes restoring a save. Turning a bell swaps which ringer gets which note, and leaves the other bells alone. Moving one turns none. (rack.stet)
2. **Nobody walks too fast.** Between any two half beats of a performance, a ringer moves no more than their pace allows. (piece.stet)
3. **The performance misses the fewest notes.** No other route that keeps to the paces would miss fewer, and the count of silent notes is that route's. (planner.stet, performance.stet)
4. **No strike is wrong.** A note is given to a ringer only if they're at a bell where it faces them, and is marked silent only if neither is. (piece.stet, performance.stet)

## What's only tested

- Rule 3 compares routes that are made of half places and half beats. That this loses nothing is tested on small random pieces, against a model that tries every division of the notes.
- That the score lists every note, that the speaker is sent just the struck ones at the right times, and that the ringers are drawn keeping to their pace between half beats.
- That each of the twelve tunes, and a sample of the airs, begins unsolved and has a solution. That the hints solve the twelve from random racks.
- The tie-breaks below, the explanations, the drawings, saving, and the controls by mouse, finger and keys.

No test listens to the synthesizer. One performance was rendered by hand and measured, for its pitches, its silences and its peak.

## Where the brief was silent

- The ringers start wherever suits the tune. They're on opposite sides, so they never block each other.
- Each tune sets each ringer's pace, at one or two places a beat. The quickest note is half a beat, which at a pace of one is too short to reach the next bell.
- If several divisions miss equally few notes, the page prefers to miss later ones, and then to walk less.
- The bells are damped at a missed note, so that it's really silent.
- Changing the rack stops a performance.
- A tune stays marked as solved, with or without hints. If two tabs have the same tune open, the rack that was changed last is the one that's kept.
- The tunes are excerpts, and some are shortened or simplified.

## The code

It's all in site/src, where each view has its style sheet beside it.

| Part | Files |
|-|-|
| The rules | pitch, rack, tune, piece, planner (with proofs/planner), performance |
| The puzzles | puzzle, songbook, composer, hints |
| From a performance to sound, movement and words | chime, speaker, motion, commentary |
| The state | game, playback, progress |
| The views | app, puzzle_screen, stage, rack_view, bell_picture, ringer_picture, controls, score, walks, tune_list, help |

It uses Stet's look, icons, dialog, shortcuts, extra/sortable and extra/undo. It leaves out tooltips and toasts, since an explanation or a hint has to stay up while you study the rack, on a phone too. It leaves out tabs, since each tune is a link with an address of its own.

# Reviews

## 2027-01-09, at 825712d

**No bug was found.** I read the code, and drove the built page in Chromium with real keys, a real mouse and a running audio clock. Sound was judged by the notes that were scheduled and not dropped or faded. Nobody listened, and no other browser was tried.

- **The proved rules, against a separate model.** For about 700 short random tunes typed into the form, it agreed on the fewest bells (up to five) and on "too easy". It agreed on the tally of 1,100 racks, and the walks in 4,100 notes' explanations kept to the pace or broke it as they said. The hints solved every puzzle.
- **Repeat.** In 76 performances with R and Stop pressed at random, no note was lost, doubled, late or off the beat, and no ringer leapt. A tab that was really hidden kept exact time for 1,000 rounds of a one-beat tune, and for over six minutes of a 64-beat one with long silences. I also tried sound that came 14 s late, a page blocked for 35 s, 200 quick presses of R, switching off just before a round, and leaving the page and coming back.
- **The rest.** Keys in dialogs and on the switch, dragging during a performance, odd titles and notation, long melodies, forged links, huge air numbers, Edit a copy, Remove, two tabs, full storage (which shows a warning), and a 360-pixel screen.

### For the owner to decide

README.md allows the first three.

1. **Repeat sometimes pauses between rounds, and the page doesn't say why.** The ringers are walking back. Ode to Joy's first rack comes round every 33 beats, and the tune has 32. Switching on late can do it too: on Twinkle's first rack, switching on at 8.3 s begins the second round at 9.81 s, and at 9.15 s begins it at 10.38 s. It's usually 9.23 s.
2. **Switching Repeat off and on again during that pause ends the performance,** though the switch is left on. To see it, repeat Ode to Joy's first rack, and press R twice at 17.25 s. At any earlier moment, that carries on.
3. **A search that runs out of time may give more bells than are needed, without saying so.** Of about 400 random tunes of nearly 64 beats, one settled for eight bells at ten seconds, and seven were refused for time. A real jig of 48 beats took 3 to 5 s here, so a slower device may refuse it.
4. **One damaged entry in the save hides every tune's work, without a warning.** After I changed one of Twinkle's saved bells from C4–E4 to C4–F♯4, Sakura was back at its first rack too. I found no way to get there but editing the save by hand.

# Reviews

## 2027-01-08, at c92e9b1

I drove the built page in headless Chromium, in real time, with a mouse, keys and several fingers.
I tried paces with Undo, Redo, Pause, Remove and a phrase; double clicks and held keys; whole and cut
links, Back and Forward; six loops and a seventh stroke in four windows; stirred dough and a turn back
at a tear; sheets of up to 1,990 moves; and twelve minutes in a hidden tab. I tried no other browser,
real phone or screen reader. Places are millimeters from the table's middle, on Apple at 1280 by 800.

### Bugs, worst first

**1. In a hidden tab, a slowed loop with a long rest misses most of its laps.**
- Input: with Loop, go from (0, 0) to (0, 300) in 2 s, stay there on bare cloth for 4 s, and lift.
  Press its pace three times, for a lap of 48.0 s, and switch to another tab.
- Right: D5 sounds for about 8 s in every 48. README.md says that loops "play on in a window that
  you've left", and that a slowed loop takes the lap that the list shows.
- Seen: in twelve minutes, it began to sound at 0, 48, 149, 389 and 629 s, and the last three lasted
  3 s each. That's 5 laps of 15, with silences of four minutes. That run opened the loop from a link.
  Drawn by hand, it counted a layer in 3 laps of 8. As drawn, the same loop came in on time for all
  70 laps of seven hidden minutes.

**2. Drifting on a bare row stalls the loops on a worked sheet, and again after each pull.**
- Input: open Apple's link followed by `_p0.0`, 250 of `.1.0.-1.0`, the four folds of
  test/support/pictures.mjs, `_l-100.-70` and 20 of `.1.0`. Play the loop, touch bare cloth at (0, 290),
  and press Let a finger drift. Then pull from (-90, -60) to (-75, -60).
- Right: the loop keeps going. README.md says that it keeps to its own time, and its ticket says
  "within a tenth of a second, … whatever I do to the dough".
- Seen: the page froze, loop and all, for 0.3 s at the press, and for 0.3 s more after the pull. With
  1,990 moves it was 1.1 s and 0.9 s, and on 1,900 moves of random kneading, 1.7 s at the press. The
  loop then jumps ahead. With no drift, that pull held it up for 0.07 s, and 0.18 s on 1,990 moves.

**3. After a long run of Undo and Redo, Copy link can copy an earlier state.**
- Input: make 200 steps, such as presses of a loop's pace. Hold Ctrl+Z for 6 s until they're all undone,
  hold Ctrl+Shift+Z for 23 steps, and press Copy link at once.
- Right: the link has the pace that the list shows, since it "gives back exactly the loops that it was
  made from".
- Seen: the list said "as drawn", but the copied link and the address had the loop at a quarter, `s4.…`.
  The address catches up within seconds. It took over 200 changes in about 7 s, so it will be rare.

### For the owner to decide

- **Undo keeps only 200 steps, and neither the page nor README.md says so.** I tore the sheet, left a
  loop and pressed its pace 201 times. Undo then ran out with the tear still there, though only Undo
  mends one. Each press of a pace uses a step, so trying all four on six loops uses 24.
- **Stirring makes a row of one layer play out of order,** as README.md allows. Pull from (100, 0) three
  times round the table's middle. Along the middle row, x = -120, 0, 120, 200 and 240 then have 3.10,
  2.40, 2.89, 1.66 and 3.40 s. Is that within SPEC.md's "never … reorders the moments within a layer"?
- **Undo seems to do nothing under a still press with Pull,** which README.md calls "only a touch". Pull
  the dough, hold a press at (0, 0), and press Ctrl+Z once. The pull stays.
- **A stroke that begins while there are six loops leaves none,** even if one is removed before it lifts.

A cut link still opens with no warning: the sweep at an eighth, less 25 characters, had a lap of 12.0 s
and not 16.0. The owner has already settled that.

## 2027-01-08, a second look, at de409e1

I looked where the review above didn't, again on the built page in headless Chromium, in real time.
Places and the window are as above, unless I give others. I didn't try its three bugs again.

These showed nothing wrong: 250 links with folds out to the table's edge; 4,000 random actions, with
no error; the picture against a touch, after stirring, bunching and folding; the view's size after 100
drags; the table's place in 18 windows as the hints change; keys after a button is disabled; a phone's
first touches, emulated; sound at 8 to 192 kHz; leaving the page and coming Back; and memory over eight
minutes of six loops. I tried no other browser, real phone or screen reader.

### Bugs, worst first

**1. While loops play on folded dough, a quick tap often makes no sound, and a loop skips short notes.**
- Input: fold from (0, 160) to (0, -160), from (0, -160) to (0, 0), and from (0, -80) to (0, 0). Rest
  loops at (-220, -20) and (-200, -20), on C4. With Touch, tap (30, -20) for 60 ms, about once a second.
- Right: each tap sounds D5. SPEC.md says "A touch sounds exactly the layers beneath it, and the
  displayed layer count agrees."
- Seen: 11 taps of 40 had no D5 in their sound, before the echo, though each counted 8 and lit the D5
  key. With the loops paused, all 40 sounded. Of 30 taps each, 12 were silent at 50 ms, 5 at 70 ms, and
  none at 200 ms. On a fresh sheet with one loop, none were silent at 50 ms, but 24 were at 10 ms.
- A loop does the same. Open `n1500.60_n1500.60_n1500.60_n250.74_n1500.60_n1500.60_n1500.60`, followed by
  `_f0.160.0.-160_f0.-160.0.0_f0.-80.0.0_l-220.-20_l-200.-20` and 20 of `.20.0`, and play the loops. The
  moving one crosses D5 in each lap, but D5 was missing for 7 laps in a row, of 30. Without the resting
  loop, it sounded in all 30.

**2. The readout hides layers of chords, and a mouse can't scroll to them.**
- Input: at 1024 by 768, open `n800.60.64.67_n800.62.65.69_f250.0.-200.0_f-100.150.-100.-120`, which is
  two triads folded twice. Point at (-100, -70).
- Right: all four layers can be read, as they can for single notes in that window.
- Seen: it says "4 layers", but each note takes a line, so only two layers show, and "plain" is cut off.
  Moving the mouse to the scroll bar crosses bare cloth, and the list becomes "0 layers". With 16 layers
  of triads, 8 show whole there, and 12 at 1280 by 800. The count is right.

### For the owner to decide

- **A chord keeps only four notes, and neither the page nor README.md says so.** Press A, D, G, J, K and
  L together. The page says "Listening: 1 of 12", but the sheet has no C5 or D5.
- **Escape doesn't drop a pull or a fold that's made with the mouse.** Drag from (100, 0) to (200, 0),
  press Escape and let go, and the pull stays. It does drop the keyboard's drag, and any stroke with Loop.
- **Playing chords over loops can clip.** Rest loops at x = -220, -120, -50, 30, 120 and 220 on the middle
  row, and play A D G K and S F H L by turns, 0.9 s apart. The output reached 1.1 of full scale in three
  runs of five, for up to 22 samples. The loops alone reached 0.71.
- **Loops drop out at each new note of a phrase,** as README.md allows. With twelve four-note chords, 1.4 s
  apart, the gaps grew to 0.45 s before the echo. Single notes left almost none.
- **In high contrast mode, the piano's keys have no outlines.** With forced colors emulated, only each
  key's bottom edge shows, and a sounding key doesn't light.

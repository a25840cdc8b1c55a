# Reviews

## 2027-01-08, at c92e9b1

I drove the built page in headless Chromium, in real time, with a mouse, keys and several fingers.
I tried paces with Undo, Redo, Pause, Remove and a phrase; double clicks and held keys; whole and cut
links, Back and Forward; six loops and a seventh stroke in four windows; stirred dough and a turn back
at a tear; sheets of up to 1,990 moves; and twelve minutes in a hidden tab. I tried no other browser,
real phone or screen reader. Places are millimeters from the table's middle, on Apple at 1280 by 800.

### Bugs, worst first

**1. In a hidden tab, a slowed loop with a long rest misses most of its laps.**
- Input: with Loop, go from (0, 0) to (0, 300) in 2 s, stay there on bare cloth for 4 s, and lift.
  Press its pace three times, for a lap of 48.0 s, and switch to another tab.
- Right: D5 sounds for about 8 s in every 48. README.md says that loops "play on in a window that
  you've left", and that a slowed loop takes the lap that the list shows.
- Seen: in twelve minutes, it began to sound at 0, 48, 149, 389 and 629 s, and the last three lasted
  3 s each. That's 5 laps of 15, with silences of four minutes. That run opened the loop from a link.
  Drawn by hand, it counted a layer in 3 laps of 8. As drawn, the same loop came in on time for all
  70 laps of seven hidden minutes.

**2. Drifting on a bare row stalls the loops on a worked sheet, and again after each pull.**
- Input: open Apple's link followed by `_p0.0`, 250 of `.1.0.-1.0`, the four folds of
  test/support/pictures.mjs, `_l-100.-70` and 20 of `.1.0`. Play the loop, touch bare cloth at (0, 290),
  and press Let a finger drift. Then pull from (-90, -60) to (-75, -60).
- Right: the loop keeps going. README.md says that it keeps to its own time, and its ticket says
  "within a tenth of a second, … whatever I do to the dough".
- Seen: the page froze, loop and all, for 0.3 s at the press, and for 0.3 s more after the pull. With
  1,990 moves it was 1.1 s and 0.9 s, and on 1,900 moves of random kneading, 1.7 s at the press. The
  loop then jumps ahead. With no drift, that pull held it up for 0.07 s, and 0.18 s on 1,990 moves.

**3. After a long run of Undo and Redo, Copy link can copy an earlier state.**
- Input: make 200 steps, such as presses of a loop's pace. Hold Ctrl+Z for 6 s until they're all undone,
  hold Ctrl+Shift+Z for 23 steps, and press Copy link at once.
- Right: the link has the pace that the list shows, since it "gives back exactly the loops that it was
  made from".
- Seen: the list said "as drawn", but the copied link and the address had the loop at a quarter, `s4.…`.
  The address catches up within seconds. It took over 200 changes in about 7 s, so it will be rare.

### For the owner to decide

- **Undo keeps only 200 steps, and neither the page nor README.md says so.** I tore the sheet, left a
  loop and pressed its pace 201 times. Undo then ran out with the tear still there, though only Undo
  mends one. Each press of a pace uses a step, so trying all four on six loops uses 24.
- **Stirring makes a row of one layer play out of order,** as README.md allows. Pull from (100, 0) three
  times round the table's middle. Along the middle row, x = -120, 0, 120, 200 and 240 then have 3.10,
  2.40, 2.89, 1.66 and 3.40 s. Is that within SPEC.md's "never … reorders the moments within a layer"?
- **Undo seems to do nothing under a still press with Pull,** which README.md calls "only a touch". Pull
  the dough, hold a press at (0, 0), and press Ctrl+Z once. The pull stays.
- **A stroke that begins while there are six loops leaves none,** even if one is removed before it lifts.

A cut link still opens with no warning: the sweep at an eighth, less 25 characters, had a lap of 12.0 s
and not 16.0. The owner has already settled that.

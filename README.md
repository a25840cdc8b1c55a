# Stretch a Sound Thin

This web page turns a few notes into a sheet of strudel dough, for people who like slow, ambient
sound. You pull the sheet until it's translucent, fold it into chords, and run your fingers through
it. The page synthesizes all of its own sound. It's written in Stet, whose pages are experimental,
and it has been tried only in Chromium.

## Getting started

Run `stet run --watch`, which needs Node 22.15 or later, and open http://127.0.0.1:8080.

1. **Play a few notes** on the piano, or on the keys from A to semicolon. Or choose a ready-made
   phrase, such as Apple. Each note becomes a band of color on a fresh sheet.
2. **Pull** (key 1) by dragging the dough in any direction. It thins behind your hand, and bunches in
   front. Thin dough sounds airy, and dough that's pulled too far tears into silence.
3. **Fold** (key 2) by dragging. The place where you began is laid on the place where you end.
4. **Touch** (key 3) to listen without moving anything. Folded places play chords.
5. **Loop** (key 4) sounds like Touch, but leaves a finger playing when you lift.

For an example, open this link. It's the Apple phrase after one pull and one fold, with one loop.

    http://127.0.0.1:8080/#n700.60_n600.67_n700.76_n500.74_n700.69_n800.64_p220.0.20.0.20.0.20.0.20.0.20.0.20.0.20.0.20.0.20.0.20.0_f170.0.0.0_l0.0

Until you point at the table, the readout under "Under your finger" describes the table's middle,
where the loop's ring is. It says "2 layers", and lists them:

    A4   at 2.90 s   0.69 mm   airy
    D5   at 2.00 s   2.00 mm   plain

So a stretched A4, from 2.9 seconds into the phrase, lies on a D5 that's as thick as it began. Press
**Play loops** to hear the two together.

## The rules

### Phrases

- A phrase has up to 12 notes or chords, and a chord keeps its first four notes. Each lasts until the
  next, within the limits of 0.25 to 1.5 seconds.
- A quick first note is lengthened to a twentieth of the phrase, so that the rim can't cut it off. A
  link keeps just the lengths that it gives.
- A pause of 2.5 seconds ends a phrase, and so does any press on the table, even with Loop. It
  carries on while loops play, or are paused, slowed or removed.
- A new phrase is silent while it's recorded, which takes about a second for the largest.

### The dough

- A sheet starts about 2 mm thick, and tears only below 0.25 mm. Each layer tears by itself, and only
  Undo mends it. Bunched dough stops getting thicker at a meter.
- A sheet takes 4 folds, and 2,000 moves in all. A pull is cut into moves called tugs, one for each
  20 mm and one for each turn back of over 5 mm, so a sheet can be pulled about 40 meters at most.
- Stretching never reorders the moments within a layer. Many tugs can still bend or turn a layer, as
  with real dough, so a straight row may run backward across it.
- A hand that only trembles never uses up the sheet, and never mends a tear. A press that stays within
  5 mm of where it began is only a touch. While your hand wavers in mid-pull, the dough waits for it,
  up to 5 mm away.
- The last tug isn't final while your hand is moving. A small step straight on can't be told from a
  slow pull, so it lengthens that tug, and may shift the very edge of a new tear. A swerve or a turn
  back that jumps over 5 mm at once can replace the tug, and close a tear that it had just opened.
- If the browser cancels a touch, as a phone may for a call, a pull is kept as far as it had got, a
  fold falls back, and a stroke leaves no loop. Leaving the window counts as lifting.

### Touching

- A finger or a playing loop sounds exactly the layers beneath it, whatever else is playing. Its count
  and the piano's lit keys agree, so over a tear or bare cloth it counts 0. Several fingers can touch
  at once.
- Stretching never transposes a note. A note softens gradually as it thins, and its own pitch stays
  the strongest in its sound. An echo lingers for about two seconds.
- Even the quickest tap sounds. One that comes before the sound is ready is heard as soon as it is.
- The readout lists every layer under your newest finger, from the top, and never lists a loop. Up to
  four layers give their moment, thickness and feel, and more give just their notes.
- With the focus on the table, the arrow keys move a finger, Space puts it down or lifts it, and
  Escape drops what it was doing. An arrow goes 15 mm, or 1 mm with Shift, and stops at the edge of
  the view. Escape doesn't drop a pull or a fold that's made with a pointer.

### Drifting

- **Let a finger drift** plays slowly along the row that you last touched, from end to end, while you
  go on working. If that row is bare, it goes through the middle of the dough.
- On a worked sheet it may take up to two seconds to set off, and it waits where it is for as long
  after each change to the dough.

### Loops

- If your press stays within 5 mm of where it began, the loop rests there. Otherwise it repeats your
  stroke at your pace, from the moment that you lift. At each tenth of a second it's where your hand
  was, and it glides in between. It stops at the table's edge.
- A lap is the time from press to lift, rounded up to a tenth of a second, and is at least 1 second.
  Only the first 30 seconds count, so a press that's still for that long rests.
- Each finger leaves its own loop, and so does the keyboard. Escape or Undo drops every stroke that's
  under way.
- Six loops is the most. A stroke that begins while there are six is only a touch, even if one is
  removed before it lifts. If two fingers are after the last place, the first to lift gets it. The
  notice of a seventh has its own line, under the list.
- Each loop has a color and a numeral, on its ring and in the list under the table, and keeps them
  when others are removed. A playing loop has its count inside its ring. On a phone that's upright,
  the list takes two rows, or three on the narrowest.
- A moving loop has a button for its pace. A new loop plays as drawn, and presses go to half speed, a
  quarter, an eighth, and back. The path stays the same and the whole lap slows alike, with its pauses
  and any wait at its end, so the longest takes 4 minutes. The list shows the pace and that lap.
- A change of pace never moves a loop, plays a paused one, or changes the dough or another loop. That
  goes for one that Undo or Redo makes too.
- **Pause loops** silences them all, and **Play loops** goes on from where they stopped. Leaving a new
  loop sets them all playing.
- Loops lie on the table and never change the dough, which moves under them. They and their paces
  outlast a fresh sheet and a new phrase. They keep their time in a window that you've left, however
  long their silences are.
- A loop in view sounds each note that it's over for 50 ms or more. If the page was too busy just
  then, the note comes late, unless it was over a second ago.
- If the loops could have more than 32 layers between them, as three can on a sheet with four folds,
  their sound is made a tenth of a second ahead so that it doesn't skip. It's heard that much later.

### Undo

- Ctrl+Z or ⌘Z undoes, and with Shift it redoes. Undo keeps 200 steps.
- A drag is one step, even a pull that the browser cancels. If a note, a recipe or a link interrupts a
  drag, Undo brings that drag back. Under a still press with Pull, the first Undo only drops that press.
- Leaving a loop, removing it or changing its pace is a step, and uses none of the sheet's moves. If
  that comes in mid-phrase, the notes after it are a step of their own.
- A loop that comes back has the pace that it had, and begins its lap again. Undo and Redo never pause
  the loops, or play them.

### Links

- **Copy link** shares exactly the dough and the loops that are on the table, with any drag as far as
  it has got.
- The address holds the finished dough and its loops, so they outlast a reload. Undo's history
  doesn't. After a reload, Undo goes straight to the Apple sheet, and a sheet that a stray note
  replaced can't be had back.
- A link replaces your loops with its own, in the same step as its dough, and numbers them afresh.
  They keep their paces, and wait paused at their starts, as they do after a reload. A loop that's
  given no pace plays as drawn.
- A link is refused if it has seven loops, a lap that's too short or too long, a place that's off the
  table, a pace that isn't one of the four, or a slowed loop that rests. It has no check digit, so one
  that's cut short may open as other dough, or with fewer or shorter loops, with no warning.

### The view and the picture

- The view holds steady while you pull, fold or make a loop. It then glides to a frame that has all
  the dough on the table and every loop in it. That frame is roomy, and counts dough that has torn.
- No heading, button or help lies where dough can. The line under the title is left out of a narrow or
  a short window.
- The table ends 2 meters from its middle, on each of its four sides. Dough past that edge can't be
  picked up, and the view doesn't follow it. Any that shows can be heard, and Undo brings it back.
- The picture is a mesh that's made afresh every 200 moves, a little at a time, while the old one goes
  on following your hand. Until that's done the picture is rougher: for under a second at first, for
  about 13 seconds on the most worked sheet, and for longer if your hand never rests.

### Known faults

- Chords played over six loops can clip briefly, and loops drop out at each new chord.
- High contrast mode loses the piano's outlines and lights.

## What's proved, and what's only tested

A sheet is a list of folds and tugs. To find what lies at a point, the code follows that point back
through each move to the fresh sheet. Each move rounds to a micron, which hard kneading can magnify to
a few millimeters of the fresh sheet. A *voice* is the sound of one layer under one finger, and it's
played as *grains*, which are short pieces of a note's recording.

### Proved

These hold for every input. They're about the calculations, and not the page around them, and they say
nothing of a calculation that stops with an error.

- **Phrases.** The rules for how long a played note lasts are kept, and a first note is lengthened by
  no more than it needs. The phrase is spread evenly from left to right, over the oblong that a fresh
  sheet is cut from.
- **Order.** After any pulls and folds, each layer has the moment of the place that it came from, and
  no bit of it has overtaken another. Each tug leaves any two bits in the same order along the line
  that joins them, and each fold mirrors both or neither. Bits that are within three microns may be
  rounded to one place.
- **Folds.** A fold lifts the dough that's nearer to the drag's start than to its end, and mirrors it
  to within two microns. It lays each lifted layer upside down on those that stay, and loses and tears
  none. The place that was picked up lands exactly where it was put down.
- **Tears.** A tug keeps just the layers that it leaves at or above the limit, so nothing thinner ever
  sounds. Bunching never tears, and nor does one tug at dough that's twice the limit.
- **Voices.** Each finger and each loop has one voice for each layer beneath it, with that layer's
  moment and thickness. Putting them together adds none and loses none, and the readout's are just the
  newest finger's.
- **Grains.** Whenever grains start, every voice gets one, however many there are. It's cut from that
  voice's own note, and its middle is within 30 ms of that voice's moment, give or take three samples.
  A moment within 115 ms of either end of its note is played from 115 ms in. A grain plays its
  recording sample for sample and to its end, however thin the dough is.
- **Making loops.** The rules for whether a loop rests, for its lap, and for where it is at each tenth
  of a second are kept. The one for the lap assumes that the browser's times are in order. Between two
  tenths, a loop is between those two places, and it never leaves the table. At the lift it's refused
  only if there are six, and leaving or removing one changes no other.
- **A loop's time.** A playing loop never drifts early or late, and a paused one stands still. Pausing,
  playing, and other loops' coming and going don't move it, and one that's new or comes back begins at
  its start. If the page was busy, the times that it looks back at take in every 50 ms of the last
  second.
- **Paces.** A new loop plays as drawn, each press gives a moving loop the next pace on the same path,
  and a resting loop is never slowed. A slowed loop takes 2, 4 or 8 times as long to reach each place,
  and is back there a lap later. At a change of pace, every loop is exactly where it was, paused loops
  stay paused, and the others go on just as they would have.
- **The frame.** It has every spot of the table where a touch finds dough, with 40 mm to spare. It has
  every loop's whole path, with a tenth of the frame to spare on each side, to the millimeter, and
  making that room never shrinks it.
- **Drifting.** All the dough on the table in the finger's row lies between the two ends of its course.

### Only tested

Everything else is only tested, on chosen or random cases. That includes how much a tug thins the
dough, which recording a note gets and how it sounds, gestures, Undo, the piano, links and the picture.
It's also only tested that the page gives the calculations the right keys, places and times, that it
shows and plays their answers, that it keeps up, and that no calculation stops with an error. This is
how closely the tests look.

- **The sheet.** A fresh sheet is whole, and its rim leaves at least 8 mm of each note that you played
  along the middle row. After lengthwise pulls, each row still reads from left to right. After random
  pulls and folds, a touch finds just the layers that never tore in a plain model, where thickness
  falls as area grows, and each is within 0.4% of the model's thickness.
- **Tremors.** Wavering in a patch 5 mm across costs three moves at most, and a slip backward changes
  nothing. Straight pulls are followed to the millimeter, and no dough regains over 1.5% of its least
  thickness.
- **Pitch.** All 17 keys are tried at 44.1 and 48 kHz. Each one's longest recording is within 3 cents
  all along. So is a held touch, before the echo, at a sample of moments and of thicknesses from a meter
  down to the limit. Held for four seconds as it thins, the note is at least 3 dB stronger than each
  overtone, and doesn't sink in patches. The built page's notes are checked to the nearest semitone,
  once at 32 kHz too.
- **Brief touches.** Each layer gets a grain within 90 ms, even if its finger has gone, and they've ended
  350 ms after the lift. Layers that slide right past a note in that time share one grain, as loud as
  all of them. On the built page, taps are heard while it's busy and before its sound is ready. So are
  80 taps of 20 and 60 ms among loops, and a loop's short note in each of 30 laps.
- **Many voices.** Each can be heard in a crowd of up to 160. After every event of the page's tests, the
  speaker's voices are compared with the layers and the readout. On the built page, the right notes
  reach the loudspeaker from 16 layers, from three fingers on 8 layers each, and from loops. Six loops
  on 16 layers each neither clip nor leave a gap.
- **Loops.** Their places are rounded to the right millimeter, they glide evenly, and links give back
  random paths at every pace. One is followed for ten minutes of simulated time, mostly in a hidden
  window. On the built page, they go on in a hidden tab with every timer stopped, and laps of 48 seconds
  and 4 minutes come in within half a second for up to twelve minutes. The very first lap also waits
  for the sound to start, which for six loops on folded dough can take slightly longer than that.
- **Keeping up.** Six loops never wait a tenth of a second on the most worked sheet, while no hand is on
  it. Drifting adds less than that to a loop's wait, on sheets of up to 1,994 moves. A pull past 200
  moves waits at most three times as long for a picture as its neighbors. Copy link is right after
  random steps, in mid-drag, and while the address lags.
- **The view.** The frame isn't far too large, and the view glides all the way to it after a drag, Undo,
  Redo, a link or a change in the window's size. Each spot is touched where it's drawn, even while the
  view glides.
- **The picture.** After a few drags it shows dough where a touch finds some, to within 6 mm, and after
  up to 1,900 tugs it still does at 99% of places. It ends up just as its link paints it.
- **The layout.** The frame is clear of words and buttons in windows of 35 sizes, and loops' rings,
  counts and buttons fit in 15, with no button on the table. At 14 widths from 320 pixels up, six of the
  longest laps fit the list. At 17 such widths, the readout shows 1 to 16 layers of up to four notes,
  uncut and without scrolling, in type of at least 11 pixels, and the table doesn't move as they
  change. In six windows, the notice of a seventh loop is on the first screen, and covers nothing.

## Working on it

    stet prove --thorough             # proves the claims
    stet test --thorough --scripts    # runs the tests, and needs Chromium
    stet release                      # writes site/dist, which needs https for its sound

| Folder | What's in it |
|-|-|
| site/src/dough | It has tugs, creases, tears, the sheet's outline, and how a drag becomes moves. course.stet runs as Wasm in a worker. |
| site/src/music | It has phrases, touches, the synthesizer, the grains, and links. |
| site/src/loops | It has a loop's route and pace, how a stroke becomes one, the six seats, and their timer. sounding.stet runs as Wasm. |
| site/src/picture | It has the meshes and the painter, which runs as Wasm in a worker. |
| site/src/page | It has the page's state, its views and its sound. |
| test | These scripts listen to the built page, read it and time it. test/support has their driver, ears and links. |
| slow | These scripts go by real time. The gate doesn't run them, and their tops say how to. |

In site/src/page, read the state in this order, since each file uses only earlier ones: audio, looper,
history, composer, seating, fingers, drift, mix and kitchen. Then parts and speaker make the sound.

The page uses Stet's look, icons, toasts, shortcuts and extra/undo. It leaves out extra/gestures and
extra/zoomable, which turn all the fingers into one pan or zoom, since here each finger is a voice.
The piano's keys don't use shortcuts, because they go by their position and not by their letter.
The loops are a strip of at most six chips, with nothing to sort or filter, so they don't use
extra/data_table.

# Stretch a Sound Thin

A web page where a few notes become a sheet of strudel dough. Pull it until it's translucent, fold
it into chords, and run your fingers through it. The page synthesizes all of its own sound.

It's written in Stet, whose pages are experimental, and it has been tried only in Chromium.

    stet run --watch                  # serves the page
    stet prove --thorough             # proves the claims
    stet test --thorough --scripts    # needs Node 22.15 or later, and Chromium
    stet release                      # writes site/dist, which needs https for its sound

## How to play

- **Play a few notes** on the piano, or on the keys from A to semicolon, or try a ready-made phrase.
  Each note becomes a band of color that lasts until the next. A pause of 2.5 seconds ends the
  phrase, and so does touching the dough. A quick first note is lengthened to a twentieth of the
  phrase, so that the rim can't cut it off. A link keeps just the lengths that it gives.
- **Pull** (1) drags the dough in any direction. It thins behind your hand, and bunches in front. A
  press that stays within 5 mm of where it began is only a touch. While your hand wavers in
  mid-pull, the dough waits for it, up to 5 mm away.
- **Fold** (2) lays the place where your drag began on the place where it ends.
- **Touch** (3) listens without moving anything. Several fingers can touch at once, and even the
  quickest tap sounds. One that comes before the sound is ready is heard as soon as it is.
- **Loop** (4) sounds like Touch, and leaves a finger behind when you lift. See below.
- **Let a finger drift** plays slowly along the row that you last touched, while you go on working.
  If that row is bare, it goes through the middle of the dough. On a worked sheet it may take up to
  two seconds to set off, and it waits where it is for as long after each change to the dough.
- **Copy link** shares the dough and its loops as they stand, with any drag as far as it has got.
  They're kept in the address too, so they outlast a reload.
- **The readout** lists every layer under your finger, from the top. Up to four give their moment,
  thickness and feel, and more give just their notes.

Ctrl+Z or ⌘Z undoes. With the focus on the table, the arrow keys move a finger, Space puts it down
or lifts it, and Escape drops what it was doing. An arrow goes 15 mm, or 1 mm with Shift, and stops
at the edge of the view. If a note, a recipe or a link interrupts a drag, Undo brings that drag back.
If the browser cancels a touch, as a phone may for a call, a pull is kept as far as it had got, as one
step for Undo, and a fold falls back.

A sheet starts about 2 mm thick, and tears below 0.25 mm. Each layer tears by itself, and only Undo
mends it. A sheet takes 12 notes or chords, 4 folds, and 2,000 moves in all. A pull is one move for
each 20 mm and one for each turn back of over 5 mm, so that's at most about 40 meters.

The view holds steady while you pull, fold or make a loop, and then steps back or comes in to fit the
dough and the loops. The table ends 2 meters from its middle, on each of its four sides. Dough that
goes past that edge can't be picked up, and the view doesn't follow it. Any that shows can be heard,
and Undo brings it back.

## Loops

- **Making one.** If your press stays within 5 mm of where it began, the loop rests there. Otherwise
  it repeats your stroke at your pace, from the moment that you lift. At each tenth of a second it's
  where your hand was, and it glides in between. It stops at the table's edge.
- **A lap** is the time from press to lift, rounded up to a tenth of a second, and is at least 1
  second. Only the first 30 seconds count, so a press that's still for that long rests.
- **A moving loop has a button for its pace,** in the list. Presses go from as drawn to half speed, a
  quarter, an eighth, and back. The whole lap slows alike, with its pauses and any wait at its end, so
  the longest takes 4 minutes. The list shows the pace and that lap. A new loop plays as drawn.
  On a phone that's upright, the list takes two rows, or three on the narrowest.
- **A change of pace never moves a loop,** or plays a paused one. That goes for Undo and Redo too.
- **Each finger leaves its own,** and so does the keyboard. A canceled touch leaves none, and Escape
  or Undo drops every stroke that's under way. Leaving the window in mid-stroke counts as lifting.
- **Six is the most,** and another stroke is only a touch. If two fingers are after the last place,
  the first to lift gets it. The notice of a seventh has its own line, under the list.
- **Loops lie on the table,** and the dough moves under them. They and their paces outlast a fresh
  sheet and a new phrase, and they play on in a window that you've left, however long their silences
  are. Over a tear or bare cloth, a loop counts 0.
- **A loop in view sounds each note that it's over for 50 ms or more.** If the page was too busy just
  then, the note comes late, unless it was over a second ago.
- **Each has a color and a numeral,** on its ring and in the list under the table. It keeps them when
  others are removed, but a link numbers its loops afresh. A playing loop has its count inside its
  ring, and lights its keys. The readout never lists a loop.
- **Pause loops** silences them all, and **Play loops** goes on from where they stopped. Leaving a new
  loop sets them all playing.
- **Leaving a loop, removing it or changing its pace is a step** for Undo, and uses none of the sheet's
  moves. A loop that comes back has the pace that it had, and begins its lap again. Undo and Redo
  never pause the loops, or play them.
- **A phrase carries on** while loops play, or are paused, slowed or removed. If a loop is left,
  removed or given another pace in mid-phrase, the notes after that are a step of their own. A press
  with Loop ends a phrase, as any touch does.
- **A link replaces your loops** with its own, in the same step as its dough. They keep their paces,
  and wait paused at their starts, as they do after a reload. A link that gives no pace plays as drawn.

## Limits

- Only the finished dough and its loops outlast a reload, and Undo's history doesn't. After a reload,
  Undo goes straight to the Apple sheet, and a sheet that a stray note replaced can't be had back.
- A link has no check digit. One that's cut short may open as other dough, or with fewer or shorter
  loops, with no warning.
- If the loops could have more than 32 layers between them, as three can on a sheet with four folds,
  their sound is made a tenth of a second ahead so that it doesn't skip. It's heard that much later.
- Undo keeps 200 steps. Under a still press with Pull, the first Undo only drops that press.
- A chord keeps its first four notes.
- Escape doesn't drop a pull or a fold that's made with a pointer.
- A stroke that begins while there are six loops leaves none.
- Chords played over six loops can clip briefly, and loops drop out at each new chord.
- High contrast mode loses the piano's outlines and lights.

## The rules, and how they're checked

A sheet is a list of moves: folds, and the short tugs that a pull is cut into. To find what lies at a
point, the code follows that point back through each move to the fresh sheet. Each move rounds to a
micron, which hard kneading can magnify to a few millimeters of the fresh sheet. A voice is the sound
of one layer under one finger, and it's played as grains, which are short pieces of a note's recording.

The proofs share three gaps:
- They cover the rules, and not the page around them. It's only tested that the page gives the rules
  the right keys, places and times, and that it shows and plays their answers.
- They say what should sound at a given time, and not that the page keeps up. Scripts test that, on
  the built page.
- They say nothing of a calculation that stops with an error. That none does is only tested.

**Stretching never reorders the moments within a layer.**
- Proved: the phrase is spread evenly from left to right, over the oblong that a fresh sheet is cut
  from. After any pulls and folds, each layer under a touch has the moment of the place on the fresh
  sheet that it came from.
- Proved: through any pulls and folds, no bit of a layer overtakes another. Each tug leaves any two
  in the same order along the line that joins them, and each fold mirrors both or neither. Bits that
  are within three microns may be rounded to one place.
- Many tugs can still bend or turn a layer, as with real dough, so a straight row may run backward
  across it. It's tested that after lengthwise pulls, each row still reads from left to right.

**On a fresh sheet that you played yourself, every note can be touched along the middle row.**
- Proved: as each note is added, the first note or chord stays at least a twentieth of the phrase.
  It's lengthened by no more than that takes, and each other note that has ended is as long as it
  was played, within the limits of 0.25 to 1.5 seconds.
- Only tested: that the rim then leaves at least 8 mm of each note along that row.

**Stretching never transposes a note.**
- Proved: a grain plays its note's recording sample for sample and to the grain's end, however thin
  the dough is.
- Only tested: that each note gets the right recording, that it's in tune, and that so is the sum of
  its grains. For all 17 keys, at 44.1 and 48 kHz, the longest recording is within 3 cents all
  along. So is a held touch, before the echo, at a sample of moments and of thicknesses from a meter
  down to the limit. The built page's notes are checked to the nearest semitone, once at 32 kHz too.

**However far a note is stretched, its own pitch stays the strongest in its sound.**
- Only tested, by holding one layer for four seconds, before the echo, at 44.1 and 48 kHz. For every
  key, at a sample of moments and of thicknesses down to the limit, the note is at least 3 dB stronger
  than each overtone. It softens gradually as it thins, and doesn't sink in patches.

**A touch sounds exactly the layers beneath it, whatever else is playing, and they can all be read.**
- Proved: each finger has one voice for each layer beneath it, with that layer's moment and
  thickness. Putting the fingers' voices together adds none and loses none, and the readout's are
  just the newest finger's.
- Proved: whenever grains start, every voice gets one, however many there are. It's cut from that
  voice's own note, and its middle is within 30 ms of that voice's moment, give or take three
  samples. A moment within 115 ms of either end of its note is played from 115 ms in.
- Only tested: that a voice which comes and goes between two such starts gets a grain at the next.
  For random fingers that are down for any time, each layer gets one within 90 ms, and they've ended
  350 ms after the lift. Layers that slide right past a note in that time share one grain, as loud as
  all of them. On the built page, a tap is heard while that's busy, or before its sound is ready, and
  slow/taps.mjs listens for 80 taps of 20 and 60 ms among loops.
- Proved: a fold lifts the dough that's nearer to the drag's start than to its end, and mirrors every
  point of it, to within two microns. It lays each lifted layer upside down on those that stay, and
  loses none. The place that was picked up lands exactly where it was put down.
- Only tested: that a finger's place is the one under the pointer, even while the view glides, and
  that a fresh sheet is whole.
- Tested: the readout, the count at each finger and the lit keys show those voices. The page's tests
  compare the speaker's voices with the layers and the readout after every event.
- Tested: the readout shows 1 to 16 layers of up to four notes each, uncut and without scrolling, in
  type of at least 11 pixels, at 17 widths from 320 pixels up. The table doesn't move as they change.
- Only tested: that each voice can be heard, in crowds of up to 160. On the built page, the right
  notes reach the loudspeaker from 16 layers, and from three fingers on 8 layers each. An echo lingers
  for about two seconds after a finger leaves. A new phrase is silent while it's recorded, which takes
  about a second for the largest.

**The sheet tears only where its thickness falls below the limit.**
- Proved: at each point, a tug keeps just those layers that it leaves at or above the limit. So
  nothing thinner ever sounds, and folding tears nothing. Bunching never tears, and nor does one tug
  at dough that's twice the limit.
- Only tested: how much a tug thins or bunches the dough. Thickness falls by just as much as area
  grows. After random pulls and folds, a touch finds just the layers that were never under the limit
  in a plain model of that, each within 0.4% of the model's thickness. Bunched dough stops getting
  thicker at a meter.
- Tested: thin dough sounds airier, and a tear is silent.

**A hand that only trembles never uses up the sheet, and never mends a tear.**
- Only tested, with random tremors after random pulls. Wavering in a patch 5 mm across costs three
  moves at most, and a slip backward changes nothing. Straight pulls are followed to the millimeter.
- A small step that carries straight on can't be told from a slow pull, so it lengthens the last tug.
  That can shift the very edge of a new tear: it's tested that no dough regains over 1.5% of its
  least thickness.
- The last tug, of up to 20 mm, isn't final while the hand is moving. So a swerve or a turn back
  that jumps more than 5 mm at once can replace it, and close a tear that it had just opened.

**Once the view has settled, all the dough that's on the table can be seen and touched.**
- The view glides toward a frame, which is an oblong around the dough. That errs on the roomy side,
  and counts dough that has torn.
- Proved: after any pulls and folds, each spot on the table where a touch finds dough is inside that
  frame, with 40 mm to spare.
- Only tested: that the frame isn't far too large, that the view glides all the way to it, and that
  each spot in it is touched where it's drawn. On the page, the view follows a drag, Undo, Redo, a
  link and a change in the window's size.
- Tested: in windows of 35 sizes, neither the heading, a button nor the keyboard's help lies where
  dough can. The line under the title is left out of a narrow or a short window.

**A loop never changes the dough, and keeps to its own path and time.**
- Proved: a loop rests if its stroke stayed within 5 mm of its start for the first 30 seconds, and
  otherwise moves. Its lap is then the time from press to lift, rounded up to a tenth of a second and
  kept from 1 to 30 seconds, so long as the browser's times are in order.
- Proved: at each tenth of a second of every lap as drawn, a loop is where the hand was last seen by
  that time. In between, it's between one such place and the next. It never leaves the table. Only
  tested: that those places are rounded to the right millimeter, and that it glides evenly.
- Proved: a playing loop's place is worked out from the clock, so it never drifts early or late, and a
  paused one stands still. Pausing, playing, and other loops' coming and going don't move it. A loop
  that's new, or comes back, begins at its start.
- Proved: at the lift, a loop is refused only if there are six, and leaving or removing one changes no
  other. The page also turns a stroke away if there are six at its press, which is only tested.
- Only tested: that loops leave the dough alone and outlast changes to it, and Undo. One loop is
  followed for ten minutes, mostly in a hidden window, but in a simulated browser. slow/crowd.mjs
  checks that six never wait a tenth of a second on the most worked sheet, while no hand is on it.
- Only tested: that loops keep their time in a hidden tab. On the built page, they go on there with
  every timer stopped. slow/hidden.mjs listens for up to twelve minutes, and checks that laps of 48
  seconds and 4 minutes each come in within half a second.
- Only tested: that drifting adds under a tenth of a second to a loop's wait, on sheets of up to 1,994
  moves. slow/drift.mjs also checks that the finger sets off within two seconds.

**A slowed loop follows just the path that it had as drawn, and takes the lap that the list shows.**
- Proved: a new loop plays as drawn. Each press gives a moving loop the next of the four paces, and
  leaves its path alone. A resting loop is never slowed.
- Proved: a slowed loop takes 2, 4 or 8 times as long to get from its start to each place on its path.
  Its lap is that many times as long, and from anywhere it's back in the same place a lap later.
- Only tested: that the list shows that pace and that lap, and that a pace outlasts changes to the
  dough, a new phrase, and a removal that's undone.

**Changing a loop's pace never moves it, and never changes the dough or another loop.**
- Proved: at the moment of any change of pace, each loop is exactly where it was, and paused loops
  stay paused. The other loops keep their paths and paces, and go on just as they would have.
- Only tested: that each press, Undo and Redo changes the pace by that rule, and that a press leaves
  the dough and the phrase alone.

**Each playing loop sounds exactly the layers beneath it, and its count agrees.**
- Proved: a loop has the voices that a finger would have in its place, one for each layer.
- Tested: a loop's count and the lit keys show those voices. The page's tests compare the speaker's
  voices with the layers under the loops after every event. On the built page, the right notes reach
  the loudspeaker, and six loops on 16 layers each neither clip nor leave a gap.
- Proved: if two ticks are far apart, the times that are chosen to look at between them take in every
  50 ms of the last second. Only tested: that a note that's found at one of those is heard, and that
  a short note sounds in each of 30 laps.

**A copied link gives back exactly the dough and the loops that were on the table.**
- Only tested: that it's copied from the table as that stands, after random steps, in mid-drag, and
  while the address lags.
- Only tested: that it gives back its loops, on random paths of up to 30 seconds at every pace, and on
  the page. A link with seven loops, a lap that's too short or too long, a place that's off the table,
  a pace that isn't one of the four, or a slowed loop that rests, is refused.

**Once the view has settled, every loop can be seen.**
- Proved: the view's frame takes in every loop's whole path, with a tenth of the frame to spare on each
  side, to the millimeter. Making that room never shrinks the frame.
- Only tested: that rings, counts and buttons fit in windows of 15 sizes, with no button on the table.
  At 14 widths from 320 pixels up, six of the longest laps fit the list beside their two buttons. In
  six windows, the notice of a seventh loop is on the first screen, and covers nothing.

It's proved that all the dough on the table in a drifting finger's row lies between the two ends of its
course. It's only tested that the finger goes from end to end, and finds another row if that one is bare.

The picture is a mesh that follows the same moves, and is only tested. After a few drags it shows
dough where a touch finds some, to within 6 mm, and after up to 1,900 tugs it still does at 99% of
places. The mesh is made afresh every 200 moves, a little at a time, while the old one goes on
following your hand. Until that's done the picture is rougher: for under a second at first, for
about 13 seconds on the most worked sheet, and for longer if your hand never rests. On the built
page, it's tested that a pull past 200 moves waits at most three times as long for a picture as its
neighbors, and that the picture ends up just as its link paints it. Gestures, Undo, the piano and
links are only tested too.

## The code

| Folder | What's in it |
|-|-|
| site/src/dough | The rules of the sheet: tugs, creases, tears, its outline, and how a drag becomes moves. history.stet has the proofs about many moves. course.stet runs as Wasm in a worker |
| site/src/music | Phrases, touches, the synthesizer, the grains, and links |
| site/src/loops | A loop's route and pace, how a stroke becomes one, the six seats, and their timer. sounding.stet runs as Wasm |
| site/src/picture | The meshes and the painter, which runs as Wasm in a worker |
| site/src/page | The state, the views and the speaker |
| test | Scripts that listen to the built page, read its readout and links, and time it |
| slow | Scripts that go by real time: taps, hidden tabs, quick Undo, and the most worked sheets. The gate doesn't run them, and their tops say how to |

The page uses Stet's look, icons, toasts, shortcuts and extra/undo. It leaves out extra/gestures and
extra/zoomable, which turn all the fingers into one pan or zoom, since here each finger is a voice.
The piano's keys don't use shortcuts, because they go by their position and not by their letter.
The loops are a strip of at most six chips, with nothing to sort or filter, so they don't use
extra/data_table.

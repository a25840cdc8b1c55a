# Stretch a Sound Thin

A web page where a few notes become a sheet of strudel dough. Pull it until it's translucent, fold
it into chords, and run your fingers through it. The page synthesizes all of its own sound.

It's written in Stet, whose pages are experimental, and it has been tried only in Chromium.

    stet run --watch                  # serves the page
    stet prove --thorough             # proves the claims
    stet test --thorough --scripts    # needs Node 22.15 or later, and Chromium
    stet release                      # writes site/dist, which needs https for its sound

## How to play

- **Play a few notes** on the piano, or on the keys from A to semicolon, or try a ready-made phrase.
  Each note becomes a band of color that lasts until the next. A pause of 2.5 seconds ends the
  phrase, and so does touching the dough.
- **Pull** (1) drags the dough in any direction. It thins behind your hand, and bunches in front.
- **Fold** (2) lays the place where your drag began on the place where it ends.
- **Touch** (3) listens without moving anything. Several fingers can touch at once.
- **Let a finger drift** plays slowly along the row that you last touched, while you go on working.
- **Copy link** shares the dough. It's kept in the address, so it also outlasts a reload.

Ctrl+Z or ⌘Z undoes. With the focus on the table, the arrow keys move a finger, Space puts it down
or lifts it, and Escape drops what it was doing.

A sheet starts about 2 mm thick, and tears below 0.25 mm. Each layer tears by itself, and only Undo
mends it. A sheet takes 12 notes or chords, 4 folds, and up to 40 meters of pulling.

The view holds steady while you pull or fold, and then steps back or comes in to fit the dough. The
table ends 2 meters from its middle, on each of its four sides. Dough that goes past that edge can't
be touched, and the view doesn't follow it. Undo brings it back.

## The rules, and how they're checked

A sheet is a list of moves: short tugs, and folds. To find what lies at a point, the code follows
that point back through each move to the fresh sheet. The proofs are about those steps, in whole
microns, and say nothing of a call that panics.

**Stretching never reorders the moments within a layer.**
- Proved: a fresh sheet's moments run from left to right. A tug never makes two bits of dough change
  places on the axis along which they end up further apart, within a kilometer of the table.
  Each bit keeps the moment that it had. Many tugs can still bend or turn a layer, as with real dough.
- Tested: after lengthwise pulls, each row still reads from left to right.

**Stretching never transposes a note.**
- Only tested, by measuring the pitch of what fresh, thin and bunched dough play. Grains are played
  sample for sample, so the code has no speed to change.

**However far a note is stretched, its own pitch stays the strongest in its sound.**
- Only tested, by holding one layer for four seconds, before the echo, at 44.1 and 48 kHz. For every
  key, at a sample of moments and of thicknesses down to the limit, the note is at least 3 dB stronger
  than each overtone. It softens gradually as it thins, and doesn't sink in patches.

**A touch sounds exactly the layers beneath it, and the displayed count agrees.**
- Proved: a touch has one voice for each layer beneath it, with that layer's moment and thickness.
  Each round of grains has one for each voice, from that voice's own note.
- Proved: a fold lays every lifted layer upside down on those that stay, and loses none. The place
  that was picked up lands where it was put down. Where the rest of the flap lands is only tested.
- Tested: which moment lies where on a fresh sheet; that the readout, the count at each finger and
  the lit keys show those voices; and that just their notes reach the loudspeaker. An echo lingers
  for about two seconds after a finger leaves.

**The sheet tears only where its thickness falls below the limit.**
- Proved: at each point, a tug keeps just those layers that it leaves at or above the limit. So
  nothing thinner ever sounds, and folding tears nothing. Bunching never tears, and nor does one tug
  at dough that's twice the limit.
- Tested: thickness falls by just as much as area grows, thin dough sounds airier, and a tear is
  silent.

**Once the view has settled, all the dough that's on the table can be seen and touched.**
- The view takes in an outline, made of straight fences that give way as the dough moves. It errs on
  the roomy side, and counts dough that has torn.
- Proved: dough that's inside a fence is still inside it after any tug, within a kilometer of the table.
- Tested: that the fences surround a fresh sheet and a folded one, and that the view takes them in,
  by following specks of dough through random pulls and folds. On the page, the view follows a drag,
  Undo, Redo, a link and a change in the window's size.
- Tested: in windows of 35 sizes, neither the heading, a button nor the keyboard's help lies where
  dough can. The line under the title is left out of a narrow or a short window.

The picture is a mesh that follows the same moves, and is only tested. In those tests it shows dough
where a touch finds some, to within 6 mm of an edge. Dough that has been kneaded into threads is
drawn less exactly. Gestures, Undo, the piano and links are only tested too.

## The code

| Folder | What's in it |
|-|-|
| site/src/dough | The rules of the sheet: tugs, creases, tears, its outline, and how a drag becomes moves |
| site/src/music | Phrases, the synthesizer, the grains, and links |
| site/src/picture | The meshes and the painter, which runs as Wasm in a worker |
| site/src/page | The state, the views and the speaker |
| test | A script that listens to the built page |

The page uses Stet's look, icons, toasts, shortcuts and extra/undo. It leaves out extra/gestures and
extra/zoomable, which turn all the fingers into one pan or zoom, since here each finger is a voice.
The piano's keys don't use shortcuts, because they go by their position and not by their letter.

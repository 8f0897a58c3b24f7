# Reviews

## 2027-01-09, at 6e4c71d

One bug was found, and it shows only when the browser's storage is full. None was found in regrowing.

### Bug: after one "Dismiss", saves go on failing without a word, and that work is lost

- **Input.** Have six brushes, five of them with 8 examples of 30 strokes of 220 points, which is about
  4.7 MB. (These were put in storage beforehand.) With the sample clovers in hand, at size 40, press
  "Scatter a patch" until "Your changes couldn't be saved on this device." shows. Press "Dismiss".
  Scatter twice more, and regrow. Make room by removing one example of another brush. Scatter, and reload.
- **Right answer.** The page shows that the later work isn't saved either. README.md says "Her work is
  never dropped without a word", and "a save can fail, and the page says so". Once she has made room, the
  meadow should be saved if it fits, as a new brush's examples are.
- **What it did.** The notice came at 458 plants, with 389 saved. After "Dismiss" it never came back,
  even a minute later, and the page looked just as it does when all is saved. It showed 547 plants before
  the reload and 389 after. The 89 that she planted after the notice went unannounced, as did the
  regrowth. The last 63 were planted after she'd made room, when she would think the trouble over.
- **Quicker ways to see it,** on a first visit, with the rest of storage filled by another key:
  - Draw a stroke, dismiss the notice, and draw another. There's no notice, and a reload loses both.
  - Scatter, dismiss, scatter, delete the filler, and choose another brush. There's ample room and no
    notice, but the meadow isn't saved: 353 plants came back as 267.

### For the owner to decide

README.md names each of these, but for the last. Each was seen, and could hurt.

1. **A half-drawn example spoils a regrowth.** Add a sixth example to the clovers, draw only its stem, and
   regrow: 33 of 224 clovers became bare stems. With only a stray dot on that page, 2 of the 3 specimens
   became a lone dot. Undo mends it, but not after a reload. Should Regrow pass over such examples?
2. **In a full meadow, Regrow can be a matter of luck.** Erase one leaf's marking in one clover, fill the
   meadow, and press "Regrow" 20 times: 14 were refused, 6 of them in a row. The notice says to weed, and
   not that another press may work. The ticket allows this, but also says "It works in a full meadow".
3. **The sliders start over unasked.** Put both "Height" handles at the right end, and remove any one of the
   five clovers. "Height" is still the first slider, but its handles are reset, and Undo in the examples
   doesn't put them back. So the next Regrow ignores what she had set.
4. **The meadow's Undo holds 60 steps.** After 61 presses of "Regrow", the plants that she brushed can't
   be had back.

### What was tried, and held

All of it was on the built site in Chromium, with real pointer, key and touch events, but for the matching.

- The ticket's six cases. Regrowing by keyboard with the brush down, and specimens at the picture's side.
- 500 random steps with three brushes, 72 of them regrowths, against a model of Undo and Redo. No patch
  changed an earlier plant, and no regrowth moved one or changed another brush's.
- Three clovers drawn with the mouse, and again in reverse order and direction: the same average and
  sliders' pictures. The samples' rare parts were found in all 2,400 sets drawn anywhere, down to 0.3 size.
- Examples that are dots, flat lines, doubled strokes or of very unlike sizes, and 8 pages of 30
  scribbles or of 30 rings. None panicked, and the slowest opened in 1.6 s and regrew in 0.7 s.
- Two tabs, a frozen tab, and coming back with the Back button after another tab's work.
- Saves that are cut short, empty, damaged twice, or that repeat an id or misfile a specimen.
- Names with markup, control characters, emoji and Hebrew. The saved SVG was always sound XML.
- Drags that end outside the picture, a touch on a plant that's then weeded, and handles that meet.
- Six brushes and 24 specimens at 1280 by 800, and no sideways scroll at 390 wide.

## 2027-01-09, at cc6e9d1

A second review of the same code, which looked where the first didn't: at a hand that doesn't wait for the
page, and at things that aren't shaped like the samples. It found three bugs, given worst first. The first
review's bug is still open. Places and sizes are on the pad, which is 400 by 400.

### Bug: a stroke that's begun soon after the last one loses most of its path

- **Input.** Have 8 examples of a daisy with a stem and 29 oval petals, each about 100 by 22, with six
  petals missing from the last example. (These were put in storage beforehand.) Draw those six with the
  mouse, taking about 0.4 s for each and pausing 0.2 s between them. Send the moves by the clock, 50 to a
  petal, without waiting for the page to answer.
- **Right answer.** Six petals, as they were drawn. README.md allows a sketchbook of this size, and says that
  "the pad hands on the whole path" and "Her work is never dropped without a word".
- **What it did.** The first petal was whole, and the rest were cut short or flattened to slivers. In three
  runs, 12 of those 15 kept under a tenth of their area, and one was a single dot. They were saved like that,
  with no notice, and in each run 1 to 5 strokes then glowed as rare. The browser had received all 300 moves.
- **How far it reaches.** With 8 daisies of 24 petals, the later petals kept 11 to 83% of their area. With the
  processor slowed four times, to stand for a tablet, 5 daisies of 12 petals were enough: three of five kept
  12% or less. Strokes were whole after a pause of 1 s, and at full speed with the clovers or 5 daisies.

### Bug: a small flower that's drawn as one outline is planted as a square

- **Input.** Start over with a blank page. Draw a stem from (200, 380) to (200, 93). Draw a head of eight
  petals in one stroke round (200, 80), reaching 32 at their tips and 13 between them. That's
  `r = 32 × (0.4 + 0.6 × |cos 4a|)`. Scatter a patch.
- **Right answer.** Flowers with eight petals. SPEC.md promises new ones "in your hand", and with a single
  example README.md has them differ from it only by "a slight wobble".
- **What it did.** The heads were squares, with four corners and no petals. At a radius of 26 they were
  diamonds. Ten petals at 24 became a narrow bud, and twelve at 20 a plain disc. Three sets of three shaky
  eight-petaled examples gave mostly diamonds too, and the saved SVG has the same paths.
- **How far it reaches.** Eight petals survived at a radius of 40. But large outlines can suffer too: from
  one example, 20 petals at 90 became a ragged disc, and a fern with 12 leaflets a side lost its upper ones.

### Bug: a long, low thing is planted at about half size unless it's drawn dead level

- **Input.** On a blank page, draw a caterpillar of five rings of radius 33, at x = 70, 132, 194, 256 and 318,
  and scatter. Do it once with every y at 250, and once with y = 246, 248, 250, 252 and 254.
- **Right answer.** About the same size both times, since the slope is under 2 degrees. README.md says "An
  average plant has the chosen size".
- **What it did.** The level ones were 99% of the chosen size in length, and centered on their places. The
  sloping ones were 56%, and lay almost wholly to one side. The opposite slope put them on the other side.

### For the owner to decide

Each was seen, and could hurt. README.md names only the last two.

1. **A resting hand blocks the pen.** Touch the pad, as a palm would, and draw a ring with a pen meanwhile.
   The ring is dropped, and the touch is saved as a dot. Should a pen win over a touch?
2. **A plant floats if it lacks the lowest part.** With two of four flowers drawn in pots, 66 of 134 plants
   had no pot, and hung up to a third of the chosen size above their places. Should they stand on the ground?
3. **"Scatter a patch" can do nothing, and not say why.** On a first visit, press it 120 times. The ground is
   crowded at about 700 clovers, and half of the last 60 presses planted none. The meadow isn't "full", so
   the hint still says "Drag across the grass to plant."
4. **A leaf on either side of the stem shrivels.** With one flower's leaf on the left and another's on the
   right, 66 of 197 plants had a leaf of under half the size. With both on the right, none of 210 did.
5. **A second extra stroke can make the first common.** Draw a small ring beside the first clover's stem, and
   it glows. Draw a triangle beside the second's, and neither does: 20 of 51 ordinary plants then had one.
   "Mark rare" is the agreed cure, but the lost glow is her only sign that it's needed.

### What was tried, and held

All of it was on the built site in Chromium. Pen and touch events were simulated, with no real tablet.

- A meadow of 7,439 one-stroke grasses and specimens from six brushes, saved as 3.6 MB. It reloaded in 0.6 s,
  and the SVG had every plant. The goat found all 24 specimens in about 3 minutes.
- Quick, round weeding drags, sent by the clock. Four of five took nothing off their path. One, in that
  largest meadow, took 6 plants that were just outside it, among 1,962.
- Storage blocked by the browser: the page works, and says that it couldn't save. "Clear" outlasts a reload.
- Birds, apple trees, and grass that leans both ways were learned as a person would expect.
- 24 specimens round one or two plants, in the middle and in a corner: each had a place of its own.
- The sliders by keyboard and across a change of brush, a keyboard stroke that's left for another brush, and
  the right button pressed during a sweep.
- Nineteen widths from 320 to 1920, with six brushes and 24 specimens: no sideways scroll or clipped label.

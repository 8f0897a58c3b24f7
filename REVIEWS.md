# Reviews

## 2027-01-09, at 6e4c71d

One bug was found, and it shows only when the browser's storage is full. None was found in regrowing.

### Bug: after one "Dismiss", saves go on failing without a word, and that work is lost

- **Input.** Have six brushes, five of them with 8 examples of 30 strokes of 220 points, which is about
  4.7 MB. (These were put in storage beforehand.) With the sample clovers in hand, at size 40, press
  "Scatter a patch" until "Your changes couldn't be saved on this device." shows. Press "Dismiss".
  Scatter twice more, and regrow. Make room by removing one example of another brush. Scatter, and reload.
- **Right answer.** The page shows that the later work isn't saved either. README.md says "Her work is
  never dropped without a word", and "a save can fail, and the page says so". Once she has made room, the
  meadow should be saved if it fits, as a new brush's examples are.
- **What it did.** The notice came at 458 plants, with 389 saved. After "Dismiss" it never came back,
  even a minute later, and the page looked just as it does when all is saved. It showed 547 plants before
  the reload and 389 after. The 89 that she planted after the notice went unannounced, as did the
  regrowth. The last 63 were planted after she'd made room, when she would think the trouble over.
- **Quicker ways to see it,** on a first visit, with the rest of storage filled by another key:
  - Draw a stroke, dismiss the notice, and draw another. There's no notice, and a reload loses both.
  - Scatter, dismiss, scatter, delete the filler, and choose another brush. There's ample room and no
    notice, but the meadow isn't saved: 353 plants came back as 267.

### For the owner to decide

README.md names each of these, but for the last. Each was seen, and could hurt.

1. **A half-drawn example spoils a regrowth.** Add a sixth example to the clovers, draw only its stem, and
   regrow: 33 of 224 clovers became bare stems. With only a stray dot on that page, 2 of the 3 specimens
   became a lone dot. Undo mends it, but not after a reload. Should Regrow pass over such examples?
2. **In a full meadow, Regrow can be a matter of luck.** Erase one leaf's marking in one clover, fill the
   meadow, and press "Regrow" 20 times: 14 were refused, 6 of them in a row. The notice says to weed, and
   not that another press may work. The ticket allows this, but also says "It works in a full meadow".
3. **The sliders start over unasked.** Put both "Height" handles at the right end, and remove any one of the
   five clovers. "Height" is still the first slider, but its handles are reset, and Undo in the examples
   doesn't put them back. So the next Regrow ignores what she had set.
4. **The meadow's Undo holds 60 steps.** After 61 presses of "Regrow", the plants that she brushed can't
   be had back.

### What was tried, and held

All of it was on the built site in Chromium, with real pointer, key and touch events, but for the matching.

- The ticket's six cases. Regrowing by keyboard with the brush down, and specimens at the picture's side.
- 500 random steps with three brushes, 72 of them regrowths, against a model of Undo and Redo. No patch
  changed an earlier plant, and no regrowth moved one or changed another brush's.
- Three clovers drawn with the mouse, and again in reverse order and direction: the same average and
  sliders' pictures. The samples' rare parts were found in all 2,400 sets drawn anywhere, down to 0.3 size.
- Examples that are dots, flat lines, doubled strokes or of very unlike sizes, and 8 pages of 30
  scribbles or of 30 rings. None panicked, and the slowest opened in 1.6 s and regrew in 0.7 s.
- Two tabs, a frozen tab, and coming back with the Back button after another tab's work.
- Saves that are cut short, empty, damaged twice, or that repeat an id or misfile a specimen.
- Names with markup, control characters, emoji and Hebrew. The saved SVG was always sound XML.
- Drags that end outside the picture, a touch on a plant that's then weeded, and handles that meet.
- Six brushes and 24 specimens at 1280 by 800, and no sideways scroll at 390 wide.

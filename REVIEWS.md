# Reviews

## 2027-01-09, after "Let me give a circle a width"

Points are (x, y) on the floor, in cm. Each mark is one steady stroke, after **New window**. "The window" is
an arch with legs at x = 110 and 530, its foot at y = 750, its springing at 420 and its tip at (320, 56).
Each bug was seen on the page, in Chromium.

### Bugs, worst first

**1. Move leaves a rose's hub behind, off center.**
- Input: draw the window, then circles of radius 124 and 31, both at (320, 400). With **Move**, drag the
  larger from (320, 276) to (345, 106), into the window's head.
- Right: the two still have one center. README.md says that Move "drags a mark and whatever is in it", that
  carried marks "keep their places in it", and that such a mark "is only shifted, along with them".
- Seen: the larger ends at (320, 224.5), 260 wide, and the hub at (345, 230), which is 26 cm off center. The
  note says only "fitted to touch at 2 points".
- Also: bug 3's rose, dragged 25 cm right and 170 up, has its hub 8 cm off center. And if the two circles
  are drawn first, and then the window 60 cm further right, the larger shifts 12 cm and the hub doesn't.

**2. Giving the Rose pattern's hub a width pulls it off center, and leaves the rose lopsided.**
- Input: press **Rose**, choose "2. Octofoil", whose Width is 248, and give it 200.
- Right: README.md says "A hub stays on its rose's center", and that a rose is any circle that holds three or
  more marks. The eight circles should stay alike, as they do at 180 and at 210.
- Seen: the hub is 24 cm above the rim's center. The eight, which were all 154 wide, are now from 83 to 169.
  At 190 it's 34 cm off. At 300 it's 25 cm off, and two marks overlap by 103 cm. Every width from 185 to 205
  and from 291 to 311 leaves it over 3 cm off.

**3. A rose with a hub isn't fitted to the head of a window.**
- Input: the ticket's case 3 with a hub. Draw circles of radius 280 and 70 at (320, 400), and one of radius 70
  at (320, 190), with Repeat 8. Give the rim a Width of 248, and draw the window. With **Move**, drag the rim
  160 cm up. Undo, and drag it 200 cm up.
- Right: it touches both sides of the arch, as it does after both drags if there's no hub. SPEC.md says that
  neighbors just touch, and README.md that a slight overlap becomes a touch if it can. Shifting the whole
  rose to y = 216 breaks no rule.
- Seen: it stays just where it was dropped. That leaves a gap of about 16 cm on each side, or cuts 11 cm
  through the arch. It does touch if it's dropped right at y = 216.

### For the owner to decide

README.md allows each of these, but they could hurt a user.

- **A width resizes other marks, by up to 96 cm across, and the note doesn't say so.** In **Rose**, giving the
  hub 210 takes the rim from 556 to 470. A rim that was given 500 goes to 426 when the hub is then given 190.
- **Fitting deepens the overlap that a width makes.** In **Three circles**, give "7. Quatrefoil" 240. That
  overlaps its twin by 17 cm, but the twin is then grown to 240 too, and they overlap by 76. In **Great
  window**, giving the octofoil 300 lifts it 23 cm, out through the window's tip.
- **Stones can part at a petal's tip.** Give the ticket's case 2 rose a Width of 300. Each petal is then a
  different stone from the rim, and they meet at its tip, with no joint drawn. At 560 they're one stone,
  unless there are 24 spokes. SPEC.md says that joints never fall on a tip. Does a seam like this count?
- **Two scallops across a petal go to the rim.** In a rose of eight arched spokes, draw two from one of a
  petal's feet to the other, as its own two lobes would lie. The petals get none, and the rim gets two lobes
  that cross the whole rose. Four scallops in a petal of a 16-spoke rose were counted as three, 5 times in 16.
- **Arched spokes don't follow their hub.** In case 2, giving the hub 120 leaves all twelve 10 cm short of it.
- **Some roses can't be made small enough for the window's head,** which takes about 250. With 24 arched spokes
  the least width is 280. Twelve arched spokes with a circle in each gap are refused 248.
- **A width can hide lobes.** A circle with 20 lobes that's given 90 shows none in stone, with no warning.
- **Shallow scallops add a circle.** Fourteen that are 12 cm deep, in a circle of radius 200, give no lobes.

### Tried, and sound

- 1,500 generated sittings of 22 turns, which mixed widths with strokes, counts, drags, mirrors, presses and
  removals. None panicked, broke a set, or lost a width's proportions, lobes or inner touches. Each could be
  saved and read back, carved and glazed.
- Every count from 1 to 24 and back on a shrunken rose, and 2 to 24 steady scallops in circles 120 cm wide
  and over.
- On the page: odd text in the Width box, Ctrl+Backspace and the like in it, undoing twice from it, leaving it
  by **New window** and bringing that window back, a second tab, a reload, and full storage.
- In Chromium, a width on a rose of 59 marks takes about 0.3 s.

## 2027-01-09, a second look

The review above was of widths and roses, so this one is of the rest: strokes that are joined, lobes in
arches, scallops in several strokes, Mirror, the crane and the saved picture. Points and "the window" are as
above. Each bug was seen on the page, in Chromium.

### Bugs, worst first

**1. A stroke that starts at the end of a transom can erase it, and leave an arch that nobody drew.**
- Input: draw the window, and a transom from (110, 560) to (530, 560). Then draw a pointed head on it in two
  halves: a curve from (110, 560) up to (215, 378), and one from there down to (320, 560).
- Right: the transom stays, with an arch 210 cm wide standing on it. README.md says that an arch may be drawn
  "in one stroke or several", and that a line gives a bar. With no transom, the two strokes give that arch.
- Seen: the first half makes the transom vanish. In its place is a "Drop arch, 4.20 m wide", with its tip at
  (320, 316), over 100 cm from either stroke. The second half is left as a rib. The note doesn't say that a mark
  has gone, though Undo is there.
- Also: with a transom at y = 420, a straight line from (110, 420) to (320, 200) replaces it with an arch
  375 cm wide. An upright can go the same way. One at x = 320, from y = 420 to the sill, and a rib from its top
  through (162, 515) to (110, 690), become one circle 258 cm across.

**2. A lancet with an even count of lobes shows one too few.**
- Input: draw an arch with legs at x = 240 and 400, its foot at y = 700, its springing at 520 and its tip at
  (320, 200). Press + four times.
- Right: four lobes. SPEC.md says that an ornament gets exactly its count, and README.md that the lobes are
  even. Its one exception is for lobes that are too small to see, and these are over a meter across.
- Seen: the stepper says "4 lobes", but the floor, the stone and the glass show three. The top two lie almost
  on one circle. The cusp between them is about 1 cm deep, in stone that's 8 cm wide, and the other two cusps
  are 34 cm deep.
- Also: it's worse the steeper the arch is. If the head is 1.2 times as high as it's wide, the cusps are 27, 4
  and 27 cm deep, and even in an equilateral arch they're 22, 8 and 22. Six lobes go the same way.

**3. A scallop is dropped from the count if the rest of the ring is drawn in one stroke.**
- Input: draw a circle of radius 200 at (320, 400). Of a ring of 14 even scallops, draw one, lift the pen, and
  draw the other 13, stopping where the first began.
- Right: 14 lobes. README.md says that scallops may be drawn "a few at a time", and that only a whole ring
  starts the count again. Drawing the 13 first, and then the one, does give 14.
- Seen: "13 scallops counted", and 13 lobes. It's one short for every ring of 13 to 24 that's drawn so, in
  circles of radius 100, 200 and 280.

### For the owner to decide

- **A double rim becomes a crescent.** Draw circles of radius 280 and 250, both at (320, 400). The inner one
  grows to 265 and drops 15 cm, to touch at the bottom. README.md says both that close marks touch and that a
  nearly centered mark is centered. Which should win? With radii of 200 and 160, they stay concentric.
- **Repeat leaves behind what's in the chosen circle.** In a circle of radius 280 at (320, 400), draw circles of
  radius 70 and 30, both at (320, 190), and repeat the larger 16 times. The smaller stays put, so it's 24 cm off
  center and cuts 7 cm through the larger. README.md says only that it keeps its size.
- **Two scallops in an arch are often read as a rib.** Trace the two lobes that + would give it, in an
  equilateral arch or a lancet from 100 to 400 cm wide. That adds a rib across the arch, and no lobes.

### Tried, and sound

- Every run of scallops from rings of 2 to 12, steady and shaky, in circles 100 to 400 cm wide. Every other
  way to split a ring of 2 to 24 into two strokes, and 3, 5, 7 or 9 scallops in flat and steep arches.
- **Arch the lights** on 1,500 generated windows. It was never offered and then refused, one press was always
  enough, and no head left its window.
- A circle drawn near an arch, a circle, a bar or a rib, in either order. They came to touch, unless the first
  had been centered out of reach.
- In each pattern, dragging every mark four ways, and removing each mark and mirroring its twin back.
- On the page: lifting the pen off the floor, changing or replacing the design while the crane works, and
  saving the picture while it's zoomed, half built, being sketched or empty. Nothing panicked.

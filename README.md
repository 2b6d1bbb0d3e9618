# A Mason's Window Pen

This page is for drawing Gothic windows. You sketch one roughly, and the page redraws it with rule and
compass, carves it in stone, glazes it, and has a treadwheel crane put it up.

To start it, run this in the project's folder, and open http://127.0.0.1:8080. It needs Node 22.15 or
later.

    stet run --watch

The page is written in Stet, and has no server. Stet's pages are experimental, and this one has only
been tried in Chromium. Drawing and moving need a mouse, a pen or a finger, and the keyboard does all
the rest.

## Your first window

You draw on a plaster floor that's 640 cm wide and 800 cm high. The points below are (x, y) in
centimeters from its top left corner, and you needn't hit them exactly. Draw each thing in one stroke.

1. Press **New window** to clear the floor.
2. Draw a tall pointed arch. Go straight up from (110, 750) to (110, 420), curve in to a tip at
   (320, 56), and come down the same way to (530, 750).
3. Draw a line down the middle, from (320, 470) to (320, 750).
4. Draw a circle under the tip, with its center at (320, 210) and a radius of 115.
5. Draw six scallops all round the inside of the circle, like the edge of a flower. The note under the
   floor says "Sexfoil: 6 scallops counted. If that's wrong, press − or +."
6. Press **Arch the lights**, which puts a small arch on each side of the line. The list under the floor
   now has Equilateral arch, Mullion, Sexfoil, Equilateral arch and Equilateral arch. Six gold dots show
   where they were made to touch.
7. Press **Build it**, and the crane sets the stones. The slider winds it to any stone. You can zoom the
   picture, and save it as an SVG file.

Escape abandons a stroke, and Ctrl+Z undoes one. For more ideas, press a pattern such as **Rose**, and
watch it being sketched.

## What's proved and what's tested

It's proved that a circle or an arch gets one arc for each scallop that was counted, or the number that
you then chose. It's proved that the page only makes two lines touch if they were close when you drew or
changed them, and that the cuts between stones keep away from pointed tips. It's also proved that
repeated copies stay even, and that a circle gets exactly the width that you give it.

It's only tested that strokes are recognized, that scallops are found, and that close lines do come to
touch. So are the arithmetic of lines and arcs, and the page's controls, notes, pictures, saving and
undo. Each rule below says which part of it is proved.

## Words

| Word | What it means |
|-|-|
| Mark | One thing on the floor, such as an arch, a circle or a bar. Your own stroke stays under it as red *chalk*. |
| Bar | A single line. It's an *upright* or mullion if it's vertical, a *transom* if it's level, and a *rib* if it's curved. |
| Head, springing | An arch's head is its two arcs. The springing is the level at which they start, above any straight *legs*. |
| Equilateral, lancet | An equilateral head's tip is as far from each foot as they are from each other. A lancet is steeper, and a drop arch is flatter. |
| Window, sill | A window is an arch that stands alone, and its sill is the line across its foot. |
| Light | A space between a window's uprights, or between an upright and a leg. |
| Opening | Any mark but a bar. |
| Scallop, lobe, cusp | A scallop is a bump that you draw in an opening, and a lobe is the even arc that it becomes. A cusp is the point between two lobes, and all the lobes make an *ornament*. |
| Rose, rim | A rose is a circle that holds three or more marks. A circle is the rim of the marks in it. |
| Hub, spoke | A hub is a circle on the center of a larger one. A spoke is a bar that points at the center. |
| Petal | A head that stands between two spokes, and points outward. |
| Set, count | A set is the copies that **Repeat** makes of a mark, and its count is how many there are. |
| Tidying | Centering or leveling a mark that nearly was so. |
| Fitting | Shifting and resizing marks so that neighbors touch. |
| Move, carry | A move is a drag or a new width. The mark carries whatever is in it. |
| Press | A press of **Arch the lights**. |
| Course, joint | A course is a line of stone, and a joint is a cut between two of its blocks. The *surround* is the course round the outside. |

## The rules

"Proved by a check" means that the program tests its own answer on every call, and doesn't use one that
fails. All of the proofs share these gaps:

- They say what's true of a change that's accepted. Unless a rule says otherwise, it's only tested that
  a change which should work isn't refused, and that the reason which is given is the true one.
- They take the arithmetic of lines and arcs as it is. Gaps and crossings are tested against a ruler
  that shares no code with the program.
- Telling which marks are in a circle, or go with a move, is only tested.
- They don't rule out a crash, but for the step that records which marks are close. That reading a
  stroke, fitting and cutting stones don't crash is only tested, on generated doodles.

### Drawing

| Draw | To get |
|-|-|
| An arch, in one stroke or several | A pointed arch of two arcs. Even a round one is given a tip. |
| A line, or a single curve | An upright, a transom, a slanted bar or a rib. |
| A blob | A circle. It's refused if it's under 24 cm across. |

Tap a mark to choose it, and then you can mirror it or remove it. The floor holds 60 marks. Your strokes
stay as chalk, but for legs that are joined to a head and scallops that are replaced.

**A stroke never takes away a line that you drew, unless the mark that replaces it runs along that
line.** Strokes that can't be joined each stay a mark of their own, if they can be read alone. The
limits are for the mark as it's recognized, and it's then tidied and fitted as any other is.

- A stroke is joined to a bar if they have ends within 48 cm, and together make an arch or a circle.
  That has to follow every point of both, to within an eighth of a straight stroke's length or a sixth
  of a curved one's. It may always stray by 13 cm, and never by over 48. The two also have to cover 55%
  of its line, apart from its sill. So a line and half of an arch aren't joined, and three or more
  curves often aren't.
- An upright is joined to a head as its leg if both of its ends are within 32 cm of the whole window,
  and within a fifth of its span. One leg is enough, and the window is given the other.
- Proved: a stroke only takes a bar away if a new mark comes within 48 cm of every point of its chalk,
  or it's an upright with both ends within 32 cm of one.
- Only tested: the tighter limits above, and that strokes which should be joined are.

**An arch that stands alone is given a sill.** A sill isn't a mark, even if you drew over it. It goes
when a window is drawn round its arch, and moves down when the legs are made longer. An arch gets no
sill when its window is removed, but only once it's moved. One that's moved out of its window gets a
sill unless that would hide a mark, or touch one that it carries and wasn't close to.

### Lobes

Draw scallops in a circle all at once or a few at a time, or across the head of an arch in one stroke. A
whole ring of them starts the count again, and one or two give one or two lobes. Choose an opening to
see its scallops numbered, and to correct its lobes with − and +.

In a circle, an arch or a rib looks like a scallop, and is counted as one. A small closed circle there
is another circle, and going over the circle's own line adds nothing.

**An ornament gets exactly the lobes that were counted, and the count can be corrected.**

- Proved: an opening has one lobe for each scallop that was counted, or else the number that was chosen.
  Scallops change no opening outside its set, and are refused just when they would make more than 24
  lobes. The number is never rounded down. The ornament has an arc for each lobe, and is one of the
  courses.
- Proved: an opening keeps its lobes through any fitting, move or press, when other marks are drawn or
  removed, and when a window is joined to its legs. A mirror copy has its twin's lobes.
- Proved: no stroke, press or move takes an opening away, but that dragged spokes may lose their petals.
  If they get new ones, those have the same lobes.
- Only tested: finding the scallops in a stroke, and the opening that they're in.

**The lobes are even, of one size, and touch their opening.** In an arch or a petal, every cusp is at
least half as deep as the deepest, measured from the line that touches the lobes on both sides of it.
With an even number, the top two face each other under the tip, so in a steep lancet they leave its
point bare. All of this is only tested. The cusps are measured for 2 to 24 lobes, in arches from the
flattest to 20 times as high as wide.

Finding scallops has limits, so check the count.

- A whole ring of shallow ones, such as 12 cm deep and 70 cm wide, adds a plain circle and no lobes, and
  likewise in an arch.
- If you draw one of a ring of 13 to 24, and then all the rest in one stroke, that starts the count
  again, and it comes out one short.
- In an arch or a petal, a shallow cusp right under the tip is often missed, so four may be counted as
  three.
- Scallops that stay in the lowest two fifths of a head aren't counted for it. That's where two lobes
  lie, and four in a steep lancet, so use + for those. Two in an arch are often read as a rib, and two
  in a petal become lobes of the rim.
- Lobes aren't refused for being too small to see, and nor is a width that makes them so. With 20 in a
  circle that's 90 cm across, the circle's own stone hides them, and only the glass shows the count.

### Tidying and fitting

A mark that's nearly centered, nearly level with a neighbor or nearly the mirror image of another is
made exactly so, within the rules below. An arch's foot is never tidied off a line that it's exactly on.

**Marks are made to touch only when they were already close.** That's settled when the later of two is
drawn. Its recognized shape, before any tidying or fitting, has to be within 32 cm of the other as that
then stands. If it isn't, the two may drift, but never to within 13 cm, where their stones would touch.

The design keeps a *record* of this, through undo, redo and a reload. One that was saved without a
record is judged as it stands. A mirror copy, a joined mark, a press's heads and a set's copies count as
drawn at that moment. A sill or a second leg that the page adds counts as part of its arch, so a circle
can grow to touch one though it was far from every stroke.

- Proved: no design has two marks within 13 cm that are on record as not close. A gap is the least
  between any line or arc of one mark and any of the other, with legs and sills included.
- Proved: each stroke, mirror copy and press records its new marks by their gaps as drawn, and a move
  records what it carries afresh against what it leaves. None of them changes another pair's record, nor
  does removing a mark. Until the fitting they shift no other mark, though a sill may go or an upright
  be cut.
- Proved by a check: two marks that are within 13 cm after a fitting were within 32 cm just before it.
- Only tested: that close marks do come to touch. When they can't all touch within these rules, the
  nearest win, the other gaps are left, and no new mark is refused for it.

**A fitting changes no mark by much.** It shifts no center or end by more than 48 cm across or 48 cm up
or down, and changes no radius by more than 48 cm. It neither adds nor removes a sill. This is proved by
a check. If no fitting that's tried passes all the checks, the marks stay as they were drawn.

**Fitting never pushes a circle through another mark, or hops a line over it.** A circle and another
mark *cross* if either line cuts more than 1 cm through the other. Where you draw them crossing, a
slight overlap becomes a touch if it can, and a large one stays. A line that didn't cross a circle
*hops* if it goes from outside it to inside, or the other way. One that's outside also hops if it cuts
in by over a quarter of the radius, as both go straight from where they were drawn to their places.

- Proved by a check: a circle only crosses a mark after a fitting if it did as it was drawn, dropped or
  given its width. An overlap of up to 13 cm, which their stones hide, doesn't grow past 13 cm. No line
  is found to have hopped. All the heads from one press are one fitting.
- A larger overlap may get shallower or deeper, and nothing but the 48 cm limits it.
- Only tested: finding a hop, and that a slight overlap becomes a touch.

**Fitting never parts two circles that share a center,** to within 1 cm. They shift together, or the gap
is left, so a rose is fitted to a window just as it would be without its hub. You can still drag the
inner one away. The one exception is a new circle that's drawn within 32 cm inside another on the same
center. That comes to touch it, so a double rim becomes a crescent, unless the inner circle is drawn
first.

- Proved by a check: two circles that go into any fitting on one center come out so, but for that
  exception.
- Only tested: that they do shift together to close a gap, and that a rose with a hub comes to touch.

### Dragging, and keeping marks in sight

Press **Move** to drag a mark and all that it carries. If it carries anything, tidying only shifts it,
along with that. The chalk stays where it was dropped.

- Only tested: that carried marks keep their places in the one that's dragged. The fitting may then
  shift it without those that it doesn't touch, unless they're in its sets or share its center.
- If two marks that weren't close have drifted to a hair over 13 cm, rounding can bring them within it
  as they're carried. That move is refused.

**A move never leaves a mark lying along another that it didn't lie along before,** where it would be
hidden. Where tidying or closing a gap would hide a mark, the gap is left. A move is refused if it drops
one mark along another, or if the mark that's dragged is fitted onto one that it left behind.

- Proved by a check: after a move or a count, a mark only lies along another if it did before, and a
  dragged mark that's in no set lies along none that it left behind. Nor does a new mark lie along an
  older one.
- Only tested: telling that one mark lies along another, and that such a gap is left and the move goes
  ahead. So is that going back to an earlier count hides nothing new.

**Every mark has some of its line on the floor.** A stroke, a mirror copy, a move or a count that would
leave a mark with none is refused. A design that was saved with such a mark opens as it was, and can be
worked on.

- Proved by a check: after any of those or a press, a mark is only off the floor if it already was.
- Only tested: telling that a line is on the floor.

### Arching a window's lights

**Arch the lights** appears when a light has no head, and adds the heads. A light gets none if it's
under 30 cm wide, if it's so wide that its head can't fit under the window's arch, or if its head would
be off the floor.

An upright that stopped in midair above the heads is cut down to their springing. So is its twin, if
that ends on a circle above the springing. A twin is an upright within 20 cm of its mirror position.

**The heads that one press adds to one window spring from one level.** If tidying would put them out of
line, all the heads of that press stay on the levels that they were set out on, and any gap that this
leaves stays open.

- Proved by a check: the heads that are set out for one window end on one level.
- Only tested: finding the windows and their lights, which level that is, and which uprights are cut
  down.

### Roses

A circle or a straight bar that lies in a circle, off its center, has a **Repeat** count from 1 to 24.
That many stand at equal angles round the smallest circle that holds it, which is their rim. A mark is
on the center if its middle is within 20 cm of it, and within a fifth of its own size.

**A set stays a set.** It has exactly its count of marks, at equal angles round its rim's center, and
alike in size, distance and lobes. Fitting a later mark changes all of it alike, or none of it, and
every copy keeps the other rules here.

- Scallops, − and + give the whole set that many lobes. The first lobe of each circle points outward.
- Removing its rim leaves ordinary marks. **Mirror** copies only the chosen mark, as an ordinary one.
- A bar in a set is never joined to another stroke, or taken for a window's leg or mullion.
- Proved: in every design, a set's marks are copies of its first, at equal angles to within 0.01 cm, and
  have the same lobes. Arched spokes have one petal each, and the same holds of those. No mark is in two
  sets. The places and sizes are checked on every call, and when a saved design is read.
- Proved: no stroke, mirror copy, press or move breaks up a set. **Remove** takes a mark, the rest of
  its set and its spokes' petals, and nothing else.

#### Changing the count

- The chosen mark keeps its direction from the center, and what's inside it isn't copied. A bar that
  points within 10° of the center, as seen from its middle, becomes a spoke.
- Circles that would overlap are set out smaller, so that they just touch and reach as far out as
  before. What's in one keeps its size and its place, so it may end off center or cut through that
  circle. Only a set in it stays centered.
- Each count starts from the mark as it was before it was repeated, or as it was last dropped. A count
  that has been left comes back just as it stood, unless the lines have been changed in some other way.
  A count of 1 leaves just the chosen mark.
- A count is refused if it would make more than 60 marks, or if a copy would be too small to carve. The
  rules for keeping marks in sight also refuse a copy that lies along another mark, or newly hides a
  shorter one.
- Proved: a count of 2 or more gives a set of exactly that many, and at most 60 marks in all.
- Only tested: which circle is the rim, where the copies go, and which marks are recorded as close. So
  is that going back to a count gives the same set, and that a count keeps the lobes of every mark.

#### Dragging a set

- Dragging one mark moves them all round the center. A spoke swings round and stays a spoke, and
  dragging a petal only turns its spokes.
- What's in a circle or a petal goes with it, unless it's another set of the same rose.
- The drag is refused if the mark is dropped mostly outside its rim, or too far over it to be fitted
  back.
- Dragging the rim, or the window that holds it, carries the set. A mark that's drawn round part of a
  set doesn't carry it off.
- Proved: the set's marks are recorded afresh against every mark, and so is whatever went along with
  them against whatever didn't. Two marks that stayed keep their record. Until the fitting, each mark is
  where the drag showed it, though that's only tested of marks in sets.

#### Fitting the copies

After a count or a drag, the copies are fitted together, and a gap is only closed if every copy has one
like it. That changes no other mark, but that a hub which is a little off center is centered. So a gap
is left if only a larger or smaller hub could close it, or if that would part one of the set from a
circle on its center.

- Proved by a check: this fitting keeps the rules about touching, crossing, hopping and the 48 cm.
- Only tested: which gaps are closed.

#### Petals

Petals only come from **Arch the lights**. It gives a set of three or more spokes a petal in each gap,
or none if one has no room. The petals are a set, take lobes as any arch does, and are each glazed as a
light.

- A petal is equilateral, and its tip touches the rim, or the circle in the outer end of its gap. The
  spokes are cut down to the springing, and if they stop short of it, the petals spring from their ends.
- Petals cross no circle, and go under one whose center is in the outer half of the gap. If just some
  gaps have a circle, all the petals are as low as the lowest.
- A petal has no room if it's under 30 cm wide, or leaves under 20 cm of its spoke.
- Changing the spokes' count or place sets the petals out afresh, with the same lobes. If that leaves no
  room, they go, and the note says so. They come back, with their lobes, if the next change is to a
  count that has room.
- Removing the petals leaves the spokes cut down, until their count is changed.
- Proved: adding petals changes no other line but their spokes, and nothing is fitted afterward. Each
  petal is on the floor, lies along no earlier mark, and goes on record as close to a mark only if it
  is. If one press arches two roses, the proof doesn't compare the first one's petals with the second
  one's spokes.
- Only tested: where the petals go, that they cross no circle, and that they do come back after a drag
  if they have room.

### Widths

A chosen circle has a **Width** box, unless it's one of a set. That shows how far across it is, to the
nearest centimeter. Type a whole number from 24 to 640, and press Enter or leave the box. If you leave
it by pressing something else, that press counts too, and the note gives both. A width is one step to
undo, and once it has been entered, Ctrl+Z in the box undoes it.

**A circle gets exactly the width that's given, or nothing changes and the note says why.** It grows or
shrinks about its center, and so does all that it carries, in proportion. Lobes, sets, petals and chalk
go along, and what touched inside it still touches. It's then fitted to what's outside it, as if it had
been dropped there. It may shift, with all that's in it, but it keeps that width.

- Proved by a check: after the fitting, the circle is exactly that wide, and all that it carries is in
  proportion to within 0.5 cm. If that check ever failed, nothing would change, but the page would show
  an error in place of a reason.
- Proved: entering the width that's shown changes nothing. Any other width keeps every rule for a move.
- Only tested: reading the number, that the circle grows about its center, that the chalk goes along,
  and that what touched inside still touches.

An entry is refused if it isn't such a number, or if a mark would be too small to carve, lie along
another or be off the floor. Marks in the circle keep their record, so it's also refused if it would
bring two that were drawn apart within 13 cm. The box then shows the true width again.

**A hub that's given a width stays on its rim's center.** A set, or circles that stand alike round it,
all come to it if they can, and otherwise the gap or the overlap is left. Spokes follow it if its line
ends within 32 cm of their inner ends, and within three fifths of its radius. Those with petals do the
same, and the petals stay where they are. A width is refused if it would bring the hub within 20 cm of
their springing, or past it.

- Proved by a check: two circles in its rim that went into the fitting as wide as each other, and as far
  from the rim's center, come out so, each to within 2 cm. They needn't be a set.
- Only tested: telling that a circle is a hub, that circles and spokes come to it when they can, and
  that a width which leaves petals no room is refused. So is that it stays on the center, unless it's
  within the 1 cm of the rule for shared centers.

Widths have these limits.

- A rose can only be made so small. One of twelve spokes, with a hub a quarter of its width, goes down
  to about 202 cm. Some can't be made to fit a window's head, which takes about 250. With 24 arched
  spokes the least is 280, and twelve with a circle in each gap are refused 248.
- Marks outside the circle aren't held still. The fitting may shift them, and resize them by up to 96 cm
  across, and the note doesn't say so. In **Rose**, giving the hub 210 takes the rim from 556 to 470.
- A width isn't a lock. A later stroke, move or width may resize the circle, as it may any other.
- A circle that grows may cross its neighbors or the edge of the floor, as one that's drawn may, and the
  fitting may deepen the overlap. In **Three circles**, giving a quatrefoil 240 grows its twin to match,
  so an overlap of 17 cm becomes 76. In **Great window**, giving the octofoil 300 lifts it 23 cm, out
  through the window's tip.
- A touch may be up to 0.01 cm out, and growing widens that. It's closed again unless a mark would have
  to go over 0.2 cm. Then the two are still within a hair, but lose their gold dot.

### Stones

Lines that run together are carved from one stone. So outside a rose, a very crowded design has few
joints, and large stones. It's proved that the stone on the crane's hook is always the first one that
isn't yet set.

**Joints between blocks never fall on a pointed tip,** whichever way it points.

- Proved by a check: the middle of every joint is at least its stone's width and 14 cm more from the top
  of every arch or petal, from every cusp, and from each end and corner of every course. Nor is it where
  the two sides of a sharp corner of its own course are still within a stone's width. A joint that fails
  is left out.
- Proved: each bare stretch of stone that's found gets a joint, unless that fails the check or the
  stretch is under 5 cm long (90 cm on an ornament).
- Proved: the stones have those joints and no others. A course is cut only at them, and the lines for
  the page to draw go through their middles.
- Only tested: that the courses have an end or a corner at a surround's top, a sill's corners and a
  bar's ends. So is that bare stretches are found, and so that there are joints at all, and that the
  pieces end just at their joints and add up to the whole course.
- Only tested: that joints keep out of the point where two separate courses cross or run together. They
  stay only a stone's width from it, unless they cut both.

**A rose goes up in blocks.** One joint may cut through two courses that run together, and it keeps from
tips as all others do. Where the rim would go uncut for over half its width, it's cut along with each
circle that touches it. If a stone would still span over half the rose, and over 195 cm, each course in
it that's too short for a joint is set whole against its neighbors, with no joint drawn. So a hub and
its spokes may come apart.

- Such a seam isn't a joint, and may be on a tip. In a small or crowded rose, a petal and the rim can be
  two stones that meet at its tip.
- A course that's near a tip all the way round has no place for a joint, and stays one stone. That's so
  of the surround of a rose with 24 spokes, and can be of a rim whose circles have seven or more lobes.
- Only tested: how large the stones are, in roses 5.6 m wide with 8 to 24 spokes, petals or circles.

### Saving, and earlier windows

The design is kept in the browser. If it can't be read, the sample is shown, and the note says why.

**A window is never lost by being replaced.** A design that a pattern or **New window** replaces goes to
the front of **Earlier windows**, unless it's an empty floor or an unchanged pattern. Press its picture
to put it back exactly as it was left, which is one step to undo. It stays listed, and what it replaces
is kept in the same way. Undo and redo never change the list, which all tabs share.

- A window is kept until 20 newer ones are listed. So if you press the oldest of 20, and what it
  replaces is new to the list, the oldest makes way for that. It's on the floor by then, and is listed
  again when it's replaced.
- If the browser won't store a replaced window, the page says so, and tries again at each change. You
  can go on drawing, but until it's stored nothing new is saved, so a reload puts back the design that
  was saved last.
- Proved: of the windows that are kept, the list has at most 20, with the newest first and no design
  twice. A design is only left out if 20 are listed that are at least as new.
- Only tested: that the page keeps each design that it replaces, in front of the rest, and deletes only
  what isn't listed. So is telling an unchanged pattern, that a window comes back exactly, that one that
  can't be read doesn't cost the others, and what happens when storage is full.

## The code

Run `stet test` for the tests, of which most page tests need Chromium, and `stet prove` for the proofs.
Everything is in site/src, and only ui/ and app.stet have vars or views.

| Folder | What it does |
|-|-|
| geometry | It has lines, arcs, shapes, lobes, and the tracks that copies slide along. |
| sketch | It recognizes a stroke, counts scallops, and tells whether two strokes drew one shape. |
| fitting | It tidies a mark, solves for the sizes at which neighbors touch, and checks the rules. Start at cause.stet and settle.stet. |
| design | It has the marks, each way to change them, the pattern book, and which earlier windows are listed. Start at design.stet and pen.stet. |
| masonry | It works out the courses, joints, stones, glass and the crane's movements. |
| ui | It has the page's state and pictures. Start at studio.stet. |

The tests get their shapes from geometry/samples.tests and their designs from design/helpers.tests, and
they drive the page with helpers.tests. The ruler is in geometry/helpers.tests. It and the spec
functions repeat some of the program on purpose, so that one slip can't be in both, and they must never
be merged with it.

The page uses Stet's look, icons, tooltips, shortcuts, undo and zoomable. It leaves out toasts, since
what the mason says should stay beside the floor while you draw. It leaves out menus, since a plain
`<select>` does for its three lists, and dialog, since everything can be undone. The floor doesn't use
gestures, which reports motions and not the points of a stroke. The earlier windows are a plain row of
buttons. They have no columns for data_table, and the page sets their order, so sortable doesn't fit.

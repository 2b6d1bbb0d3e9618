# A Mason's Window Pen

Sketch a Gothic window roughly, and the page redraws it with rule and compass, carves it in stone,
glazes it, and has a treadwheel crane put it up.

It's a web page written in Stet, with no server. Stet's pages are experimental, and this one has only
been tried in Chromium.

    stet run --watch    # serves it at http://127.0.0.1:8080, and needs Node 22.15 or later
    stet test           # most of the page tests need Chromium
    stet prove

## Using it

Press **New window** and draw on the plaster floor, or press a pattern to watch one being sketched.

| Draw | To get |
|-|-|
| An arch, in one stroke or several | A pointed arch of two arcs. One that stands alone is given a sill |
| A line, or a single curve | An upright, a level or slanted bar, or a rib |
| A blob | A circle |
| Scallops in a circle, all at once or a few at a time | A lobe for each. A whole ring of them starts the count again |
| Scallops across the head of an arch, in one stroke | A cusped arch |

Your strokes stay as red chalk, but for legs that are joined to a head and scallops that are replaced.
A gold dot shows each place where two marks were made to touch.
Tap a mark to see its scallops numbered, to correct its lobes with − and +, or to mirror or remove it.
**Move** drags a mark and whatever is in it. **Arch the lights** appears when uprights have no heads,
and adds them, cutting down any upright that stopped in midair above them. If the upright in its mirror
position ends on a circle above the heads' springing, that's cut down to the same level. A light gets no
head if it's under 30 cm wide, or so wide that its head can't fit under the window's arch.
Escape abandons a stroke, and Ctrl+Z undoes one.

### Widths

A chosen circle has a **Width** box, unless it's one of a set. That shows how far across it is, to the
nearest centimeter. Type a whole number from 24 to 640, and press Enter or leave the box.

- The circle grows or shrinks about its center, and so does all that **Move** would carry with it, in
  proportion. Lobes, sets, petals and chalk go along, and what touched inside it still touches.
- It's then fitted to what's outside it, as if it had been dropped there. It may shift, with all that's
  in it, but it keeps that width.
- It's one step to undo. The number that the box already shows changes nothing.
- Any other entry is refused, and so is a width that can't be carved: if a mark would be too small, lie
  along another or be off the floor, if two that were drawn apart would touch, or if a hub would leave its
  petals no room. The note says why, and the box shows the true width again.

### Roses

A circle or a straight bar that lies in a circle, off its center, has a **Repeat** count from 1 to 24.
That many stand at equal angles round the smallest circle that holds it, and make a *set*.

- The chosen mark keeps its direction from the center, and what's inside it isn't copied. A bar that
  points within 10° of the center becomes a spoke. Circles that would overlap are set out smaller, so
  that they just touch and reach as far out as before.
- The copies count as drawn at that moment, and are fitted together. A gap is only closed if every
  copy has one like it.
- Going to another count and back gives the same set, and a count of 1 leaves just the chosen mark.
- A count is refused if it would make more than 60 marks, or if a copy would be too small to carve, lie
  along another mark or be off the floor.
- Scallops, − and + give the whole set that count, and the lobes turn with each copy.
- Dragging one moves them all round the center, and is refused if it leaves its circle. Dragging that
  circle, or the window that holds it, carries the set.
- **Remove** takes the whole set, and removing its circle leaves ordinary marks. **Mirror** copies only
  the chosen mark, as an ordinary one.

**Arch the lights** also gives a set of three or more spokes a *petal* in each gap, or none if one has no
room. That's an equilateral head whose tip touches the rim, or the circle in the outer end of the gap. The
spokes are cut down to the springing, and if they stop short of it, the petals spring from their ends.
The petals are a set, take lobes as any arch does, and are each glazed as a light. Changing the spokes'
count or place sets them out afresh, with the same lobes.

### Building and keeping

**Build it** starts the crane, and the slider winds it to any stone. You can zoom the picture, and
save it as an SVG file. The design is kept in the browser. If it can't be read, the sample is shown, and
the note says why. Drawing and moving need a mouse, a pen or a finger. The keyboard does all the rest.

A design that a pattern or **New window** replaces goes to the front of **Earlier windows**, unless it's
an empty floor or an unchanged pattern. Press its picture to put it back on the floor, which is one step
to undo. It stays listed, and what it replaces is kept in the same way. Undo and redo never change the
list, which all tabs share.

## The rules that it keeps

One unit of the floor stands for a centimeter, and the floor is 6.4 m wide. *Fitting* is the shifting and
resizing that makes neighbors touch. A *move* is a drag or a new width, and a *press* is a press of
**Arch the lights**. A set's *count* is its **Repeat**.

Each rule says which part of it is proved. "By a check on every call" means that the program tests its own
answer, and doesn't use one that fails. These gaps are shared by all the rules:
- The proofs say what's true of a change that's accepted. Unless a rule says otherwise, it's only tested
  that a change which should work isn't refused, and that the reason which is given is the true one.
- They take the arithmetic of lines and arcs as it is. Gaps and crossings are tested against a ruler that
  shares no code with the program (geometry/helpers.tests).
- Recognizing a stroke, and telling which marks are in a circle or go with a move, are only tested. So are
  the page's controls, notes, saving and undo, and that it draws what it's given.
- The proofs don't rule out a crash, but for the step that records which marks are close. That reading a
  stroke, fitting and cutting stones don't crash is only tested, on generated doodles.

**A window is never lost by being replaced.** It comes back exactly as it was left, until 20 newer ones
are listed. So if you press the oldest of 20, and what it replaces is new to the list, the oldest makes
way for that. It's on the floor by then, and is listed again when it's replaced. If the browser won't store a
replaced window, the page says so, and tries again at each change. You can go on drawing, but until it's
stored nothing new is saved, so a reload puts back the design that was saved last.
- Proved: of the windows that are kept, the list has at most 20, with the newest first and no design
  twice. A design is only left out if 20 are listed that are at least as new.
- Only tested: that the page keeps each design that it replaces, in front of the rest, and deletes only
  what isn't listed. So is telling an unchanged pattern, that a window comes back exactly, that one that
  can't be read doesn't cost the others, and what happens when storage is full.

**A stroke never takes away a line that you drew, unless the mark that replaces it runs along that line.**
Strokes that can't be joined within these limits each stay a mark of their own, if they can be read alone.
- A stroke is joined to a bar or a rib if they have ends within 48 cm, and together make an arch or a circle.
  That has to follow every point of both: to within an eighth of a straight stroke's length, or a sixth of
  a curved one's. It may always stray by 13 cm, and never by over 48. The two also have to cover 55% of its
  line, apart from its sill. So a line and half of an arch aren't joined, and the line stays a bar.
- An upright is joined to a head as its leg if both of its ends are within 32 cm of the whole window, and
  within a fifth of its span. One leg is enough, and the window is given the other.
- The limits are for the mark as it's recognized. It's then tidied and fitted, as any other is.
- Proved: a stroke only takes a bar away if a new mark comes within 48 cm of every point of its chalk, or
  it's an upright with both ends within 32 cm of one. No opening is taken away, as the next rule says.
- Only tested: the tighter limits above, and that strokes which should be joined are.
- A sill isn't a mark, even if you drew over it. It goes when a window is drawn round its arch, and moves
  down when the legs are made longer.

**An ornament gets exactly the lobes that were counted, and the count can be corrected.**
- Proved: an opening has one lobe for each scallop that was counted unless it has been corrected, and
  then it has the number that was chosen. Scallops change no opening outside its set, and are refused
  just when they would make more than 24 lobes. The number is never rounded down.
- Proved: an opening keeps its lobes through any fitting, move or press, when other marks are drawn or
  removed, and when a window is joined to its legs. A mirror copy has its twin's lobes. The ornament has an
  arc for each lobe, and is one of the lines of stone.
- Proved: no stroke, press or move takes an opening away, but that dragged spokes may lose their petals.
  If they get new ones, those have the same lobes.
- Only tested: finding the scallops in a stroke and the opening that they're in, and that the lobes are
  even and touch their opening. So is that changing **Repeat** keeps the lobes of the set, its petals and
  the other marks, and that petals do come back after a drag if they have room.
- Finding scallops has limits, so check the count. A whole ring of shallow ones, such as 12 cm deep and 70 cm
  wide, adds a plain circle and no lobes, and likewise in an arch. If you draw one of a ring of 13 to 24, and
  then all the rest in one stroke, that starts the count again, and it comes out one short.
- In an arch or a petal, a shallow cusp right under the tip is often missed. Scallops that stay in the lowest
  two fifths of the head aren't counted for it. That's where two lobes lie, and four in a steep lancet, so
  use + for those. Two in an arch are often read as a rib, and two in a petal become lobes of the rose's rim.
- Lobes aren't refused for being too small to see, and nor is a width that makes them so. With 20 in a circle
  that's 90 cm across, the circle's own stone hides them, and only the glass shows the count.

**Every lobe of an arch or a petal is parted from the next by a cusp that's at least half as deep as the
deepest.** A cusp's depth is from the line that touches the lobes on both sides of it. The lobes are of one
size and touch their opening. With an even count, the top two face each other under the tip, so in a steep
lancet they leave its point bare.
- Only tested: all of this, for 2 to 24 lobes, in arches from the flattest to 20 times as high as wide.

**A set stays a set.** It has exactly its count of marks, at equal angles round its circle's center, and
alike in size, distance and lobes. Fitting a later mark changes all of it alike, or none of it. Every
copy keeps the other rules here.
- Proved: in every design, a set's marks are copies of its first, at equal angles round its circle's
  center to within 0.01 cm, and have the same lobes. Arched spokes have one petal each, and the same holds
  of those. No mark is in two sets. The places and sizes are checked on every call, and when a saved
  design is read.
- Proved: a count of 2 or more gives a set of exactly that many, and at most 60 marks in all. No stroke,
  mirror copy, press or move breaks up a set. **Remove** takes a mark, the rest of its set and its spokes'
  petals, and nothing else.
- Proved, by a check on every call: fitting the copies keeps the rules below about touching, crossing,
  hopping and the 48 cm. A count or a set's drag takes no mark off the floor, and lays none along another.
  The last is only tested for going back to an earlier count.
- Proved: adding petals changes no other line but their spokes, and nothing is fitted afterward. Each petal
  is on the floor, lies along no earlier mark, and goes on record as close to a mark only if it is. If one
  press arches two roses, the proof doesn't compare the first one's petals with the second one's spokes.
- Only tested: which circle a mark is repeated round, where the copies and the petals go, that a petal
  crosses no circle, which gaps are closed, and that going back to a count gives the same set. So is which
  marks a count records as close.

**A circle gets exactly the width that's given, or nothing changes and the note says why.** What's in it
keeps its proportions and its lobes.
- Proved, by a check on every call: after the fitting, the circle is exactly that wide, and all that it
  carries is in proportion to within 0.5 cm. If that check ever failed, nothing would change, but the page
  would show an error in place of a reason.
- Proved: every opening keeps its lobes, and every set keeps its marks. Entering the width that's shown
  changes nothing.
- Proved, by a check on every call: if it's a hub, two circles in its rim that went into the fitting as wide
  as each other, and as far from the rim's center, come out so, each to within 2 cm. They needn't be a set.
  A hub that's within 1 cm of that center stays so, by the rule for shared centers below.
- Only tested: reading the number, that the circle grows about its center, that the chalk goes along, and
  that what touched inside still touches. So is telling that a circle is a hub, that circles and spokes
  come to it when they can, and that a width which leaves petals no room is refused.
- Marks outside the circle aren't held still. The fitting may shift them, and resize them by up to 96 cm
  across, even one that was given a width before. The note doesn't say so. In **Rose**, giving the hub 210
  takes the rim from 556 to 470.

**Marks are made to touch only when they were already close.** That's settled when the later of two is
drawn: its recognized shape, before any tidying or fitting, has to be within 32 cm of the other as that
then stands. If it isn't, the two may drift, but never to within 13 cm, where their stones would touch.
A mirror copy, a mark that's joined from several strokes and the heads from **Arch the lights** count as
drawn at that moment. **Move** judges a mark, and whatever it carries, afresh against the marks left
behind. The design keeps a record of this, through undo, redo and a reload. One that was saved without
a record is judged as it stands.
- Proved: no design has two marks within 13 cm that are on record as not close. A gap is the least
  between any line or arc of one mark and any of the other, with legs and sills included.
- Proved: each stroke, mirror copy and press records its new marks by their gaps as drawn, and a move
  records what it carries against what it leaves. None of them changes another pair's record, nor does
  removing a mark. Until the fitting they shift no other mark, though a sill may go or an upright be cut.
- Proved of a set's drag, in place of that: the set's marks are recorded afresh against every mark, and so
  is whatever went along with them against whatever didn't. Two marks that stayed keep their record.
  Until the fitting, each mark is where the drag showed it, though that's only tested of marks in sets.
- Proved, by a check on every call: two marks that are within 13 cm after a fitting were within 32 cm just
  before it. A fitting neither adds nor removes a sill. It shifts no center or end by more than 48 cm
  across or 48 cm up or down, and changes no radius by more than 48 cm, so a circle's **Width** may change
  by 96. If no fitting that's tried passes the check, the marks stay as they were drawn.
- Only tested: that close marks do come to touch. When they can't all touch within these rules, the
  nearest win, the other gaps are left, and no new mark is refused for it.
- Only tested: that marks which are carried keep their places in the one that's dragged. The fitting may
  then shift it without those that it doesn't touch, unless they're in its sets or share its center.

**Fitting never parts two circles that share a center,** to within 1 cm. They shift together, or the gap is
left. So a rose is fitted to a window just as it would be without its hub. You can still drag the inner one
away. The one exception is a new circle that's drawn within 32 cm inside another on the same center. That
comes to touch it, so a double rim becomes a crescent, unless the inner circle is drawn first.
- Proved, by a check on every call: two circles that go into a fitting with their centers within 1 cm come
  out so, but for that exception. That's for every stroke, mirror copy, press, move and count.
- Only tested: that they do shift together to close a gap, and that a rose with a hub comes to touch.
- A count or a set's drag doesn't shift what's in one of its circles to close a gap, so that gap is left.
  Setting the copies out smaller isn't a fitting, and does leave such a circle off center.

**Fitting never pushes a circle through another mark, or hops a line over it.** A circle and another mark
cross if either line cuts more than 1 cm through the other. Where you draw them crossing, a slight overlap
becomes a touch if it can. A large one stays, and may get deeper or shallower. A line that didn't cross
a circle hops if it goes from outside it to inside, or the other way. One that's outside also hops if it
cuts in by over a quarter of the radius, as both go straight from where they were drawn to their places.
- Proved, by a check on every call: a circle only crosses a mark after a fitting if it did just before.
  An overlap of up to 13 cm, which their stones hide, doesn't grow past 13 cm. No line is found to have
  hopped over a circle. All the heads from one press are one fitting.
- "Just before" is with the mark as it was drawn, dropped or given its width. So a circle that grows into
  its neighbor counts as drawn crossing it, and nothing but the 48 cm limits an overlap of over 13 cm.
- Only tested: finding a hop, and that a slight overlap becomes a touch.

**Move never leaves a mark lying along another that it didn't lie along before.** Where tidying or
closing a gap would hide a mark, the gap is left. A move is refused if it drops one mark along another,
or if the mark that's dragged is fitted onto one that it left behind.
- Proved, by a check on every call: after a move, a mark only lies along another if it did before, and
  a dragged mark that's in no set lies along none that it left behind. Nor does a new mark lie along an
  older one.
- Only tested: telling that one mark lies along another, and that such a gap is left and the move goes
  ahead.

**Joints between blocks never fall on a pointed tip.**
- Proved: the middle of every joint is at least its stone's width and 14 cm more from the top of every
  arch or petal, from every cusp, and from each end and corner of every line of stone. Nor is it where the
  two sides of a sharp corner of its own line are still within a stone's width. That's checked on every
  call, and a joint that fails is left out.
- Proved: each bare stretch of stone that's found gets a joint, unless that fails the check or the stretch
  is under 5 cm long (90 cm on an ornament).
- Proved: the stones have those joints and no others. A line of stone is cut only at them, and the lines
  for the page to draw go through their middles.
- Only tested: that the lines of stone have an end or a corner at a surround's top, a sill's corners and a
  bar's ends. So is that bare stretches are found, and so that there are joints at all, and that the pieces
  end just at their joints and add up to the whole line.
- Only tested: that joints keep out of the point where two separate lines cross or run together. They stay
  only a stone's width from it, unless they cut both.

**A rose goes up in blocks.** One joint may cut through two lines that run together. None falls on a
petal's tip or a cusp, whichever way it points. A rose is any circle that holds three or more marks.
Where its rim would go uncut for over half its width, it's cut along with each circle that touches it.
If a stone would still span over half the rose, and over 195 cm, each line in it that's too short for a
joint is set whole against its neighbors, with no joint drawn. So a hub and its spokes may come apart.
- Proved: these joints keep from tips, cusps, ends and corners as all others do, and petals' tips are
  among those tips.
- The seam where a line is set whole against its neighbor isn't a joint, and may be on a tip. In a small
  or crowded rose, a petal and the rim can be two stones that meet at its tip.
- Only tested: how large the stones are, in roses 5.6 m wide with 8 to 24 spokes, petals or circles.
- A line that's near a tip all the way round has no place for a joint, and stays one stone. That's so
  of the surround of a rose with 24 spokes, and can be of a rim whose circles have seven or more lobes.

**Every mark has some of its line on the floor.** A stroke or a mirror copy that would have none is
refused, and so is a move that would leave a mark with none. A light whose head would be off the floor
gets no head. A design that was saved with such a mark opens as it was, and can be worked on.
- Proved, by a check on every call: after a stroke, a mirror copy, a press or a move, a mark is only off
  the floor if it already was.
- Only tested: telling that a line is on the floor.

**The heads that one press adds to one window spring from one level.** If tidying would put them out of
line, all the heads of that press stay on the levels that they were set out on, and any gap that this
leaves stays open.
- Proved, by a check on every call: the heads that are set out for one window end on one level.
- Only tested: finding the windows and their lights, which level that is, and which uprights are cut down.

It's also proved that the stone on the crane's hook is always the first one that isn't yet set.

## What the brief left open

- Every arch is pointed, so a round one is given a tip.
- A small closed circle in a circle is another circle, and not a lobe. Under 24 cm across, it's refused.
  Going over a circle's own line adds nothing. One or two scallops give one or two lobes.
- An arch or a rib that's drawn inside a circle looks like a scallop, and is counted as a lobe. So
  petals only come from **Arch the lights**.
- A mark that's nearly centered, nearly level with a neighbor or nearly the mirror image of another is
  made exactly so, within the rule about touching. An arch's foot is never tidied off a line that it's
  exactly on. A moved mark that carries others is only shifted, along with them, and the chalk stays
  where it was dropped.
- An upright within 20 cm of another's mirror position counts as its twin.
- A sill, or a window's second leg, counts as part of the arch that was drawn or dropped. So a circle can
  grow to touch one, though it was far from every stroke.
- An arch gets no sill when its window is removed, but only once it's moved. One that's moved out of its
  window is given one, unless that would hide a mark, or touch one that it carries and wasn't close to.
- If two marks that weren't close have drifted to a hair over 13 cm, rounding can bring them within it
  as they're carried. That move is refused.
- Lines that run together are carved from one stone. So outside a rose, very crowded tracery has few
  joints, and large stones.
- The floor holds 60 marks.

And about roses:

- A mark is on a circle's center, and has no **Repeat**, if its middle is within 20 cm of it and within a
  fifth of its own size. A bar's aim is judged from its middle.
- Each count starts from the mark as it was before it was repeated, or as it was last dropped. A count
  that has been left comes back just as it stood, unless the lines have been changed in some other way.
- Counting or dragging a set changes no other mark, but that a hub which is a little off center is
  centered. So a gap that only a larger or smaller hub could close is left.
- A count is also refused if a copy would newly hide a shorter mark.
- The first lobe of each circle in a set points outward.
- What's in a circle or a petal goes with it when its set is dragged, unless it's another set of the
  same rose. When a count resizes a circle, what's in it keeps its size and its place, so it may end off
  center or cut through that circle. Only a set in it stays centered.
- A set is out of its circle if it's dropped mostly outside, or too far over the rim to be fitted back.
  A mark that's drawn round part of a set doesn't carry it off.
- A dragged spoke swings round the center and stays a spoke. Dragging a petal only turns its spokes.
- If just some gaps have a circle, all the petals are as low as the lowest. They cross no circle, and
  go under one whose center is in the outer half of the gap.
- A petal has no room if it's under 30 cm wide, or leaves under 20 cm of its spoke. A count or a drag
  that leaves no room takes the petals away, and the note says so. They come back, with their lobes, if
  the next change is to a count that has room.
- Removing spokes removes their petals. Removing the petals leaves the spokes cut down, until their
  count is changed.
- A bar in a set is never joined to another stroke, or taken for a window's leg or mullion.

And about widths:

- Marks in a circle keep their record, so a width is refused if it would bring two that were drawn apart
  within 13 cm. A rose of twelve spokes, with a hub a quarter of its width, goes down to about 202 cm.
  Some can't be made small enough for a window's head, which takes about 250. With 24 arched spokes the
  least is 280, and twelve with a circle in each gap are refused 248.
- A hub is a circle on a larger one's center, and it stays there. A set, or circles that stand alike round
  it, all come to it if they can, and otherwise the gap or the overlap is left.
- Spokes follow a hub whose line ends within 32 cm of their inner ends, and within three fifths of its radius.
  Those with petals do the same, and the petals stay where they are. A hub is refused a width that would
  bring it within 20 cm of their springing, or past it.
- A circle that grows may cross its neighbors, or the edge of the floor, as one that's drawn may. The fitting
  may then deepen the overlap, by growing its mirror twin to match, or by lifting it through a window's tip.
- A width isn't a lock. A later stroke or move may resize the circle, as it may any other.
- A touch may be up to 0.01 cm out, and growing widens that. It's closed again unless a mark would have to
  go over 0.2 cm. Then the two are still within a hair, but lose their gold dot.
- If the box is left by pressing something else, that press counts too, and the note gives both.
  Once a width has been entered, Ctrl+Z in the box undoes it.

## The code

Everything is in site/src. Only ui/ and app.stet have vars or views.

| Folder | What it does |
|-|-|
| geometry | Lines, arcs, shapes, foils, and the tracks that copies slide along |
| sketch | Recognizes a stroke, counts scallops, and tells whether two strokes drew one shape |
| fitting | Tidies a mark, solves for the sizes at which neighbors touch, keeps sets and rigid bodies in step, and checks the rules |
| design | The marks, each way to change them, the pattern book, and which earlier windows are listed |
| masonry | Courses, joints, stones, glass and the crane's movements |
| ui | The page's state and pictures |

The page uses Stet's look, icons, tooltips, shortcuts, undo and zoomable. It leaves out toasts, since
what the mason says should stay beside the floor while you draw. It leaves out menus, since a plain
`<select>` does for its three lists, and dialog, since everything can be undone. The floor doesn't use
gestures, which reports motions and not the points of a stroke. The earlier windows are a plain row of
buttons. They have no columns for data_table, and the page sets their order, so sortable doesn't fit.

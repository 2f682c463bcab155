# Chair Leg Angle Sheet

A chair maker's live worksheet for the terminal. Enter the seat, the hole positions and the legs'
leans. As you type, it works out each hole's sight line and tilt, the footprint and every length to
cut, and flags what won't go together. It saves an A4 bench sheet with top and side views.

    stet build
    tmp/main stool.svg

The sheet is an SVG file, which a browser can print. It's always 210 by 297 mm: one that would be
longer is shrunk evenly to fit. It also holds the design, so name it again to carry on. With no name,
it's chair.svg. The screen needs 80 by 24, and from 110 columns it keeps the views beside the figures.

| Key | |
|-|-|
| ↑ ↓ Enter | Go to another field. The line below the form explains it |
| 0-9 . - | Type a figure. Backspace or Ctrl-H corrects it, and Esc takes it back |
| ← → | Adjust by 1 mm, 0.5° or 1%, or by ten times that with Shift |
| Delete | Leave a rail out. Type its height, or Middle at, to put it back |
| Tab | Turn to Cuts, Rail holes, Views or Flags. Page Up and Page Down scroll |
| u, s, q | Undo, save, quit |
| v | Save as the next version, and carry on there |

To try a variation and keep both sheets, press `v`. It saves stool.svg's design as stool-v2.svg, in
the same folder, and then as stool-v3.svg. The old file stays as it was last saved, and the form's
title always names the file that `s` saves to. If the next name is taken, `v` asks before replacing it.
It won't save there if an old sheet's name is a link to it.

A star in the title means that the design is unsaved. A file also opens with one if it isn't exactly the
sheet of its design, as when you've added a note or an earlier version of this program drew it. It may
not match the screen, and `s` asks before replacing it. `q` looks at the file again, and asks whether to
save unless that holds exactly the sheet of what's on the screen.

## At the bench
Everything is in millimetres and degrees, and left and right are the sitter's. Legs are entered as a
front pair and a back pair. **Splay** (sideways) and **rake** (forward) are measured from square to
the seat, and holes are placed on its underside.

1. Mark each hole. Mark the centre line at **Crosses at** behind the front edge, and join the two.
   That's the sight line. If that mark is off the seat, use the **Sight line** angle, which goes from
   straight ahead to the way that the foot points, and is positive to the sitter's right.
2. Drill from the underside, leaning along the line toward where the foot will be, by **Tilt** from
   square. **Bevel** is the same angle, from the seat's face.
3. Cut each piece to **Cut**, and add nothing. A rail's **Joints** are its two tenons. A leg's are
   its tenon through the seat, the long side of each slanted end, and the two trims.
4. On a leg's blank, mark the seat's underside at **Top** from the top end, along the centre line.
   Top is the tenon, its slant and the top trim, and **Foot** is the foot's slant and the foot trim.
   They're the two parts of Joints, so both are already in Cut.
5. For each rail's hole, measure **Mark** from the same end, and square it round the leg. Mark is Top
   plus **Down**, so add nothing. The first hole listed for a leg can go anywhere on its ring. Draw a
   line along the leg through it.
6. Each other hole is **Turn** round from that line, or **Round** by a tape round the leg. Look down
   the leg from its top end: + is clockwise, and - is anticlockwise.
7. Start the drill there, and aim it at the leg's centre line, with **Angle** between the drill and the
   leg above it. Go in by Tenon length.

### Drilling an H
An H is two side rails joined by a middle one.

1. Enter Side height, and Delete the front and back rails unless you want them too. Enter **Middle
   at**, the percentage of the side rails' Clear from the front legs, so 50 is halfway. Enter the
   middle rail's diameter as **Middle size**, and how far each end goes in as **Middle tenon**.
2. Cut the side rails and the middle rail to Cut. The middle rail's Clear is between the side rails'
   surfaces, and its Joints are its own two tenons.
3. Pick a front end for each side rail, and label it. Under **Middle rail's holes**, measure **Mark**
   from the very end of the blank, tenon included, and square it round the rail.
4. Start the drill anywhere on that ring, and aim it at the rail's centre line, with **Angle** between
   the drill and the part of the rail in front of it. Over 90°, the drill leans toward the back end. Go
   in by Middle tenon, measured at the hole's centre. Both side rails are drilled alike.
5. Drill the legs as above. If the H is all there is, each has one hole, and every Turn is 0.0°.
6. Roll the side rails until their holes face each other, with both front ends the same way, and fit
   the middle rail so that the H lies flat. Fit the front ends into the front legs and the others into
   the back ones, and then the legs into the seat.

For example, take the starting design with Middle at 50. Cut the middle rail to 375.6, and drill each
side rail 192.4 from its front end, at 94.7° and 10 deep.

### Flags
A design is flagged if a hole breaks through an edge on either face, or two rails collide, even
inside a leg. It's also flagged if legs collide or are thinner than their holes, the seat or a rail
reaches the floor, a rail has no room or runs into the seat or another leg, or a tenon breaks out.
Two legs are tried against each other at their whole Cut, with both trims.
The middle rail is judged in the same way, by its own size and tenon. It can collide with any leg,
tenons included, and with any rail but the two that it joins. It's also flagged if it has no side
rails to join. Strength isn't judged.

Tipping is judged by one rule, that the feet reach past the middle half of the seat. Take two points
on the centre line of the seat's top, a quarter and three quarters of Depth from its front edge, and
look from above. The chair may tip:
- **forward**, unless the front feet's centres are at least 0.05 mm ahead of the first point
- **backward**, unless the back feet's centres are at least 0.05 mm behind the second
- **sideways**, unless the footprint's printed Front plus Back is more than half of Front width plus
  Back width.

Each is flagged separately, in that order, after the other flags. None is if a leg has no length to
cut. The rule knows nothing of weight or a backrest, so **an unflagged chair can still tip**.

## How sure it is
**Proved of the figures and flags**, wherever the calculation finishes:
- Mirrored legs have the same Cut, Tilt and Crosses at, and opposite sight lines.
- Each Cut is exactly Clear plus Joints, and a leg's is exactly Top plus Clear plus Foot.
- Each trim lengthens its own end of a leg by exactly itself.
- A rail's Cut is its Clear plus exactly two of its own tenons. Neither Tenon length nor Middle tenon
  changes any rail's Clear.
- The Mark of a hole in a leg is exactly Top plus Down, or a dash if there's no Top.
- A hole is flagged exactly when the wood worked out between it and an edge is 0.0 or less.
- No rail that you ask for is skipped. Either it's flagged as having no room or no side rails to join,
  or it's checked against the legs and the other rails.
- Every collision or other bad fit that's found is flagged, and so is a leg with no length to cut.
- Each way of tipping is flagged exactly when it's found, and never if a leg has no length to cut.
- A field accepts exactly the figures in its range, and changes no other field. Every figure in a
  design has a field.

The geometry is only tested: working out the lengths, the angles and the wood to each edge, and finding
a collision, a bad fit or a way to tip. So is reading what you type, using the right leg or rail for
each row and column, and showing the figures and flags on the screen and the sheet.

**What it may edit:** package.stet still allows any file, since no narrower limit works. One that lists
the named sheet stops `v` outside the working folder, and one that lists the sheet's folder can't open a
sheet that's a link to another folder. So in its place, it's proved where a save can go.

**Proved of saving:**
- Nothing but a save changes a file.
- A save goes only to the name that you opened, or to a name in that same folder. That's about names: if
  the one that you opened is a link, `s` saves where it leads.
- A save replaces a file only if you've just pressed `y`, or it already holds the new sheet, or it's
  just as the program remembers it. A file that you open counts for that only if it's exactly the
  sheet of its design, with nothing added.
- A save starts from the design that you're working on, whether it's to this file or the next version.
- The worksheet moves to the next version only if that save reports success, and keeps its field and
  page.
- A save under a new name goes ahead only if the search for an old name that leads there found none.
- A key other than Ctrl-C quits only if it's `d`, or a save has just reported success, or the file in
  the title has just been read and was exactly the sheet of the design that you're working on, or that's
  the starting design and no file is remembered as opened or saved.

That a save succeeds when it should, and that "Saved" means your design is in the file, are only
tested. So is remembering a file as it was opened, keeping the old names and following their links,
finding a name's folder, working out a version's name, which key does which, and showing the title, its
star and the questions. If another program writes the file in the last instant of a save, its change can
be lost, and a link that it makes then isn't noticed.

**Only tested:**
- All of the trigonometry. Every figure in the tables, the flags, and the lines of both views are
  compared with a slow model that shares no geometry with the program (src/model.tests). That's done
  on chairs from a doll's to a giant's with every measurement varied, and at the ends of the ranges.
  The tests also rebuild chairs from the rounded figures, and search round rails, and legs cut to
  the printed lengths, for shared wood.
- That holes drilled at the printed Mark, Turn and Angle point along their rails, and that a middle
  rail's printed length and holes fit its side rails. Both are measured on the same model.
- That the sheet says what the screen said. The tests read both as text, and compare the
  measurements, the tables' figures and the flags. Nothing checks how a browser draws the sheet.
- That every leg and rail leaves ink in both of the sheet's views, and that each word and shape is
  placed within one A4 page. The tests don't measure the letters' widths. That the starting design
  prints at 90% or more, with or without a middle rail.
- The keys, undo, and saving through crashes, failing disks and from two copies at once.
- That after any mix of `s`, `v`, undo and failed saves, the title names the file that `s` saves to,
  and no other file has changed.
- That an old sheet stays as it was through two versions, however the names are linked.
- That a file opens as unsaved just if it isn't exactly its design's sheet, and that a design which
  isn't in its file is printed at the end.

**Checked as it runs:** the range of every figure in an opened sheet, and that each result is finite.

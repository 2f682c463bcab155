# Chair Leg Angle Sheet

This is a worksheet for a chair maker, which runs in a terminal. A chair's legs lean both sideways and
forward, but you drill each hole by tilting along a single line on the seat. You enter the seat, the hole
positions and the legs' leans. As you type, the worksheet works out each hole's line and tilt, the
footprint and every length to cut, and it flags what won't go together. It saves all that as a bench
sheet, with top and side views, for you to print.

A chair has two mirrored pairs of legs, so you can't enter a three-legged or lopsided one.

## A first sheet
Build the program, and give it a name for your sheet. The terminal needs at least 80 columns and 24 rows.

    stet build
    tmp/main stool.svg

There's no such file yet, so the worksheet starts from an ordinary side chair, with Height selected.

1. Type `460` and press Enter, to make the seat 460 mm high.
2. Type `5` and press Enter, to slope it back by 5°. The screen now has these figures, among others,
   and says "No flags" below them:

       Drilling         Front L  Front R   Back L   Back R
       Sight line        -51.4°   +51.4°  -149.7°  +149.7°
       Crosses at         197.5    197.5    116.0    116.0
       Tilt               12.7°    12.7°    22.9°    22.9°

       Cut list                    Clear + Joints    = Cut
       Front legs ×2               426.2     75.2    501.4
       Back legs ×2                407.9     81.2    489.1
       Front rail                  354.8     48.0    402.8
       Back rail                   286.2     48.0    334.2
       Side rails ×2               336.6     48.0    384.6

   So you'd cut each front leg to 501.4 mm. You'd drill its hole at 12.7° from square, along a line
   that crosses the seat's centre line 197.5 mm behind the front edge.
3. Press `s`. The screen says "Saved stool.svg".
4. Press `q` to quit.

Open stool.svg in a browser to print it. It has the same figures, with your measurements, the rails'
holes and both views. It's always one A4 page, so a sheet that would be longer is shrunk evenly to fit.
The starting design prints at 90% or more, with or without a middle rail.

The file also holds the design, so run the same command again to carry on. If you give no name, the
sheet is chair.svg.

## Using the worksheet
| Key | |
|-|-|
| ↑ ↓ Enter | Go to another field. The line below the form explains it |
| 0-9 . - | Type a figure. Backspace or Ctrl-H corrects it, and Esc takes it back |
| ← → | Adjust by 1 mm, 0.5° or 1%, or by ten times that with Shift |
| Delete | Leave a rail out. Type its height, or Middle at, to put it back |
| Tab | Turn to Cuts, Rail holes, Views or Flags. Page Up and Page Down scroll |
| u, s, q | Undo, save, quit |
| v | Save as the next version, and carry on there |

A terminal of 110 columns or more keeps the views beside the figures.

To try a variation and keep both sheets, press `v`. It saves stool.svg's design as stool-v2.svg, in
the same folder, and then as stool-v3.svg. The old file stays as it was last saved, and the form's
title always names the file that `s` saves to. If the next name is taken, `v` asks before replacing it.
It won't save there if an old sheet's name is a link to it.

A star in the title means that the design is unsaved. A file also opens with one if it isn't exactly the
sheet of its design, as when you've added a note or an earlier version of this program drew it. It may
not match the screen, and `s` asks before replacing it. `q` looks at the file again, and asks whether to
save unless that holds exactly the sheet of what's on the screen.

## At the bench
Everything is in millimetres and degrees, and left and right are the sitter's. Legs are entered as a
front pair and a back pair. **Splay** (sideways) and **rake** (forward) are measured from square to
the seat, and holes are placed on its underside.

1. Mark each hole. Mark the centre line at **Crosses at** behind the front edge, and join the two.
   That's the sight line. If that mark is off the seat, use the **Sight line** angle, which goes from
   straight ahead to the way that the foot points, and is positive to the sitter's right.
2. Drill from the underside, leaning along the line toward where the foot will be, by **Tilt** from
   square. **Bevel** is the same angle, from the seat's face.
3. Cut each piece to **Cut**, and add nothing. A rail's **Joints** are its two tenons. A leg's are
   its tenon through the seat, the long side of each slanted end, and the two trims.
4. On a leg's blank, mark the seat's underside at **Top** from the top end, along the centre line.
   Top is the tenon, its slant and the top trim, and **Foot** is the foot's slant and the foot trim.
   They're the two parts of Joints, so both are already in Cut.
5. For each rail's hole, measure **Mark** from the same end, and square it round the leg. Mark is Top
   plus **Down**, so add nothing. The first hole listed for a leg can go anywhere on its ring. Draw a
   line along the leg through it.
6. Each other hole is **Turn** round from that line, or **Round** by a tape round the leg. Look down
   the leg from its top end: + is clockwise, and - is anticlockwise.
7. Start the drill there, and aim it at the leg's centre line, with **Angle** between the drill and the
   leg above it. Go in by Tenon length.

### Drilling an H
An H is two side rails joined by a middle one.

1. Enter Side height, and Delete the front and back rails unless you want them too. Enter **Middle
   at**, the percentage of the side rails' Clear from the front legs, so 50 is halfway. Enter the
   middle rail's diameter as **Middle size**, and how far each end goes in as **Middle tenon**.
2. Cut the side rails and the middle rail to Cut. The middle rail's Clear is between the side rails'
   surfaces, and its Joints are its own two tenons.
3. Pick a front end for each side rail, and label it. Under **Middle rail's holes**, measure **Mark**
   from the very end of the blank, tenon included, and square it round the rail.
4. Start the drill anywhere on that ring, and aim it at the rail's centre line, with **Angle** between
   the drill and the part of the rail in front of it. Over 90°, the drill leans toward the back end. Go
   in by Middle tenon, measured at the hole's centre. Both side rails are drilled alike.
5. Drill the legs as above. If the H is all there is, each has one hole, and every Turn is 0.0°.
6. Roll the side rails until their holes face each other, with both front ends the same way, and fit
   the middle rail so that the H lies flat. Fit the front ends into the front legs and the others into
   the back ones, and then the legs into the seat.

For example, take the starting design with Middle at 50. Cut the middle rail to 375.6, and drill each
side rail 192.4 from its front end, at 94.7° and 10 deep.

### Flags
A design is flagged if a hole breaks through an edge on either face, or two rails collide, even
inside a leg. It's also flagged if legs collide or are thinner than their holes, the seat or a rail
reaches the floor, a rail has no room or runs into the seat or another leg, or a tenon breaks out.
Two legs are tried against each other at their whole Cut, with both trims.
The middle rail is judged in the same way, by its own size and tenon. It can collide with any leg,
tenons included, and with any rail but the two that it joins. It's also flagged if it has no side
rails to join. Strength isn't judged.

Tipping is judged by one rule, that the feet reach past the middle half of the seat. Take two points
on the centre line of the seat's top, a quarter and three quarters of Depth from its front edge, and
look from above. The chair may tip:
- **forward**, unless the front feet's centres are at least 0.05 mm ahead of the first point
- **backward**, unless the back feet's centres are at least 0.05 mm behind the second
- **sideways**, unless the footprint's printed Front plus Back is more than half of Front width plus
  Back width.

Each is flagged separately, in that order, after the other flags. None is if a leg has no length to
cut. The rule knows nothing of weight or a backrest, so **an unflagged chair can still tip**.

## What's proved
The compiler proves these for every design, wherever the calculation finishes.

**The figures**
- Mirrored legs have the same Cut, Tilt and Crosses at, and opposite sight lines.
- Each Cut is exactly Clear plus Joints, and a leg's is exactly Top plus Clear plus Foot.
- Each trim lengthens its own end of a leg by exactly itself.
- A rail's Joints are exactly two of its own tenons, and no tenon's length changes any rail's Clear.
- The Mark of a hole in a leg is exactly Top plus Down, or a dash if there's no Top.
- Every figure in a design has a field. A field accepts exactly the figures in its range, and changes
  no other field.

**The flags**
- A hole is flagged exactly when the wood that's worked out between it and an edge is 0.0 or less.
- No rail that you ask for is skipped. Either it's flagged as having no room or nothing to join, or
  it's checked against the legs and the other rails, and each collision that's found is flagged.
- A leg with no length to cut is flagged.
- Each way of tipping is flagged exactly when it's found, and never if a leg has no length to cut.

**Saving and quitting**
- Nothing but a save changes a file.
- A save goes only to the name that you opened, or to another name in the same folder.
- A save starts from the design that you're working on, whether it's to this file or the next version.
- A save replaces a file only if you've just pressed `y`, or the file already holds the new sheet, or
  it's just as the program remembers it. If you opened it, it also has to be exactly its design's sheet.
- Before it saves under a new name, the program checks whether an earlier name is a link to that one,
  and it stops if it finds such a link.
- The worksheet moves to the next version only if that save reports success, and it keeps its field and
  page.
- Apart from Ctrl-C, a key quits only if one of these is true:
  - You've pressed `d`, to discard your changes.
  - A save has just reported success.
  - The file has just been read, and it's exactly the sheet of your design.
  - You have the starting design, and the program remembers no file.

The program also checks, each time it runs, that an opened sheet's figures are in range and that each
result is finite.

## What's only tested
- **All of the geometry:** every length and angle, the wood to each edge, the lines of both views, and
  finding a collision, another bad fit or a way to tip. The tests compare these with a slow model that
  shares no geometry with the program, on chairs from a doll's to a giant's and at the ends of the
  ranges. They also build chairs from the printed figures, to see that the pieces fit and that none
  share wood without a flag.
- **The screen:** reading what you type, what each key does, undo, putting each figure in the right row
  and column, and showing the flags, the title, its star and the questions.
- **The sheet:** that it says what the screen said, shows every leg and rail, and fits on its page.
- **The rest of saving:** that a save succeeds when it should, and that "Saved" means your design is in
  the file, even through crashes, failing disks and two copies at once. The same goes for remembering a
  file as it was opened, naming a version and its folder, finding links, keeping an old sheet as it was,
  and printing unsaved changes at the end.

## Limits
- Nothing checks how a browser draws the sheet, or how wide its letters are.
- If another program writes the file in the last instant of a save, its change can be lost, and a link
  that it makes then isn't noticed.
- If the name that you opened is a link, `s` saves where it leads, even in another folder.
- package.stet allows the program to edit any file, so it's the proofs above that say where a save can
  go. A limit that lists just the sheet would stop `v` outside the working folder, and one that lists its
  folder couldn't open a sheet that's a link to another folder.

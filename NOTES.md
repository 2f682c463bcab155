# Notes

## Rules that must always hold
1. Mirrored legs have identical lengths and opposite sideways angles.
2. A chair that's made to the printed figures is the one that the maker entered. A hole drilled along
   its sight line at its tilt gives her lean, and the legs stand the seat at its height and slope. Holes
   drilled at their Mark, Turn and Angle point along their rails, in every leg, and a middle rail fits
   its side rails.
3. Each cut length includes its joint allowances exactly once. That goes for each tenon of the middle
   rail too, and a leg's printed Top, Clear and Foot add up to exactly its Cut.
4. A design is flagged if:
   - a hole breaks through the seat's edge, on either face
   - two rails collide, even inside a leg
   - two legs, cut to the printed lengths, would share wood
   - a middle rail has no room, or hits another rail or a leg
   - the feet fall short by README.md's tipping rule.
5. The bench sheet says what the screen said, flags included, and shows every figure, flag and rail
   within one A4 page.
6. Saving never destroys a file that she didn't mean to replace.
7. The name in the form's title is always the file that `s` saves to.
8. `v` saves exactly the sheet that `s` would have. It never changes the sheet that she was working in,
   under any name, and nor does a later `s` in the new version.
9. If `q` quits without asking, the file holds exactly the sheet of what was on the screen, or that's
   the starting design and she has neither opened nor saved a file.

## Other rules
### The design
- The seat is a flat slab with four straight, square edges, and may be narrower at one end. Its slope
  changes the lengths and the footprint, and never the drilling.
- Rails are level, and all but the middle one run from leg to leg.
- A side rail's front end is the one in the front leg, even if that leg is behind the back one.
- Middle size and Middle tenon start at 10, and Middle at as none. A sheet that was saved without them
  opens with those values.
- A rail hole's Down is along the leg's centre line. On a leaning leg, that isn't what a rule shows
  if it's laid on the leg and pushed up to the seat.
- A Turn that would print as -180.0° is a half turn, so it's +180.0°, and its Round goes that way too.

### Flags
- A hole that leaves under 0.05 mm of wood counts as breaking through. A thin wall isn't flagged,
  but its thickness is shown.
- Pieces are judged by simpler shapes that contain them, so a near miss can be flagged:
  - A rail is a square bar as wide as its diameter, from tip to tip. Rails whose heights differ by at
    least half the sum of their diameters don't collide.
  - Against a leg, the middle rail is rounded off past each tip.
  - A leg and its hole each run on to the long side of their slanted ends, and are rounded off there.
    Against another leg, it runs on by its trims too, and by 0.1 mm at each end for rounding. The top
    trim is as thick as the hole.
- If the middle rail's Mark is off the end of the side rails' blanks, with no leg in the way, it's
  flagged as "Middle rail's tenon breaks out of its side rail".
- A piece with no room between its joints shows a dash for its lengths, and so does a middle rail with
  no side rails to join. Such a rail has no holes or drawing, and just the one flag.
- A flagged design can be saved. Its sheet lists every flag at the top.

### Typing
- Lengths go up to 9999.9, leans to ±60° and the slope to ±25°, which keeps every leg pointing at
  the floor. A figure out of range, or with a second decimal place, is refused and never rounded.
- A comma is a decimal point, and − and – are minus signs. Any other stray character, even before
  the digits, stays in the field and has the figure refused.
- While what's typed is unfinished or refused, the results and flags are for the field's last figure,
  and the screen says so. Quitting drops such typing without asking.

### The screen and the sheet
- A row with a figure too wide for its column on the screen is written out as a line of text.
- A name that's too long for the form's title or a question's loses its start, so the version shows.
- With no rails to drill for, the sheet leaves out Rail holes, and the screen keeps its heading and key.
- The top view shows the seat's underside, with each hole as a circle of the drill's size. So a
  slanted hole that breaks through is red, but may be drawn inside the outline.
- On the sheet, a rail or a leg that's seen end on is a disc of its diameter. It's end on if its ends
  look less than a tenth of its diameter and of its length apart. Only another rail's disc can cover a
  rail's. The middle rail's is uppermost, and then red ones. No part is drawn shorter or thinner than
  0.25 mm.
- The middle rail has a colour of its own. In the side view, its disc on the sheet has a white rim, and
  on the screen it's a tick across the side rail. So it shows even if both are red.
- A long sheet is shrunk just enough to fit, however small that makes its print, and is centred across
  the page.

### Saving and quitting
- Nothing is saved unasked. Changes that are left unsaved at the end, as after Ctrl-C or a signal,
  are printed on the terminal. They're the figures that differ from the last save, or from the design
  that the file holds by then. If it's gone or can't be read, that's the starting design.
- `q` reads the file, and the star doesn't. So `q` can ask with no star, and it doesn't ask if another
  copy has saved this very sheet.
- A file is stale if it isn't exactly the sheet of its design. It opens with a notice until the next
  key, and keeps its star until a save.
- A save asks first if something else has written the file since it was opened or last saved, or else
  if it's stale, and says which. After `y` the worksheet stays open, even if she was saving to quit.
- A save fails, and says so, if another copy's save hasn't finished within three seconds.

### Versions
- `v` enters a figure that's being typed, and keeps the field, the page and undo. If the figure is
  refused, the save fails or she answers Esc, she's still in the old file, with her changes.
- The next version keeps the name's ending, which is from its last dot on, unless that dot begins the
  name. If the rest ends in `-v` and digits, that number goes up by one, and keeps at least as many
  digits. Otherwise it gets `-v2`. If that name is taken, the question names it, and there's no
  question if it already holds this very sheet.
- `v` fails, and asks nothing, if the next version's name is a symbolic link, or if an old name leads
  there, even with no file there yet. The old names are the open one and any that she has left since
  starting. If one can't be looked at, `v` saves only if the next name is free. Hard links don't count,
  since a save never writes through one, and nor does a link that she makes after `v`.

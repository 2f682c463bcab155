# Notes

## Open questions
None.

## Rules that must always hold
1. Mirrored legs have identical lengths and opposite sideways angles.
2. A hole drilled along my sight line at my tilt gives the lean that I asked for, and legs cut to my
   lengths stand the seat at its height and slope.
3. Each cut length includes its joint allowances exactly once.
4. If a hole breaks through the seat's edge, on either face, I'm told.
5. If two rails collide, even inside a leg, I'm told.
6. The bench sheet says what the screen said, flags included.
7. Saving never destroys a file that I didn't mean to replace.
8. A leg's printed Top, Clear and Foot add up to exactly its Cut.
9. If the feet fall short by README.md's tipping rule, I'm told, on the screen and the sheet.
10. Every figure, flag and rail of a sheet shows within one A4 page.
11. A middle rail cut and drilled to my figures fits its side rails, with each tenon counted exactly
    once.
12. If I ask for a middle rail that has no room, or that hits another rail or a leg, I'm told.
13. Holes drilled at my Mark, Turn and Angle point along their rails, in every leg.
14. A new version's sheet is exactly what `s` would have saved for that design.
15. The name in the form's title is always the file that `s` saves to.
16. `v` never changes the sheet that I was working in, under any name, and nor does a later `s` in the
    new version.
17. If `q` quits without asking, the file holds exactly the sheet of what was on the screen, or that's
    the starting design and was never in a file.
18. If two legs, cut to my lengths, would share wood, I'm told.

## Other rules
- Leans are from square to the seat, so its slope changes the lengths and the footprint, and never
  the drilling.
- A chair has two mirrored pairs of legs, and level rails that run from leg to leg, apart from one
  middle rail between the side rails. So a three-legged or lopsided chair can't be entered.
- A side rail's front end is the one in the front leg, even if that leg is behind the back one.
- Middle size and Middle tenon start at 10, and Middle at as none. A sheet that was saved without them
  opens with those values.
- The seat is a flat slab with four straight, square edges, and may be narrower at one end.
- A rail hole's Down is along the leg's centre line. On a leaning leg, that isn't what a rule shows
  if it's laid on the leg and pushed up to the seat.
- A Turn that would print as -180.0° is a half turn, so it's +180.0°, and its Round goes that way too.
- A hole that leaves under 0.05 mm of wood counts as breaking through. A thin wall isn't flagged,
  but its thickness is shown.
- For flags, a rail is a square bar as wide as its diameter, from tip to tip. So a near miss at a
  tenon's corner can be flagged. Rails whose heights differ by at least half the sum of their
  diameters don't collide, and nor does the middle rail with the two that it joins.
- The middle rail is tried against all four legs, from tip to tip, and is rounded off past each tip.
  So a near miss there can be flagged.
- If the middle rail's Mark is off the end of the side rails' blanks, with no leg in the way, it's
  flagged as "Middle rail's tenon breaks out of its side rail".
- For flags, a leg and its hole each run on to the long side of their slanted ends, and are rounded
  off there. Against another leg, it runs on by its trims too, and by 0.1 mm at each end for rounding.
  The top trim is as thick as the hole. So a near miss between two legs can be flagged.
- The top view shows the seat's underside, with each hole as a circle of the drill's size. So a
  slanted hole that breaks through is red, but may be drawn inside the outline.
- On the sheet, a rail or a leg that's seen end on is a disc of its diameter. It's end on if its ends
  look less than a tenth of its diameter and of its length apart. Only another rail's disc can cover a
  rail's. The middle rail's is uppermost, and then red ones. No part is drawn shorter or thinner than
  0.25 mm.
- The middle rail has a colour of its own. In the side view, its disc on the sheet has a white rim, and
  on the screen it's a tick across the side rail. So it shows even if both are red.
- A piece with no room between its joints shows a dash for its lengths, and is flagged. So does a
  middle rail with no side rails to join. Either way, a rail then has no holes, drawing or other flag.
- Lengths go up to 9999.9, leans to ±60° and the slope to ±25°, which keeps every leg pointing at
  the floor. A figure out of range, or with a second decimal place, is refused and never rounded.
- While what's typed is unfinished or refused, the results and flags are for the field's last figure,
  and the screen says so. Quitting drops such typing without asking.
- A row with a figure too wide for its column on the screen is written out as a line of text.
- A comma is a decimal point, and − and – are minus signs. Any other stray character, even before
  the digits, stays in the field and has the figure refused.
- Nothing is saved unasked. Changes that are left unsaved at the end, as after Ctrl-C or a signal,
  are printed on the terminal. They're the figures that differ from the last save, or from the design
  that the file holds by then. If it's gone or can't be read, that's the starting design.
- `q` reads the file, and the star doesn't. So `q` can ask with no star, and it doesn't ask if another
  copy has saved this very sheet. Once she has opened or saved a file, the starting design is like any
  other.
- A flagged design can be saved. Its sheet lists every flag at the top.
- A sheet that would be longer than A4 is shrunk evenly, just enough to fit, and is centred across
  the page. Its print can be as small as that takes, but the starting design's is at least 90%, with
  or without a middle rail.
- A file is stale if it isn't exactly the sheet of its design: a sheet with a note added, a page with a
  sheet in it, or a sheet that another version drew differently. It opens as unsaved, with a star until
  a save, and a notice until the next key.
- A save asks first if something else has written the file since it was opened or last saved, or else
  if it's stale, and says which. After `y` the worksheet stays open, even if she was saving to quit.
- A save fails, and says so, if another copy's save hasn't finished within three seconds.
- `v` enters a figure that's being typed, saves the design as the next version, and carries on there
  with the same field, page and undo. It never writes the old file. If the figure is refused or the
  save fails, she's still in the old file, with her changes.
- The next version is in the same folder, and keeps the name's ending, which is from its last dot on,
  unless that dot begins the name. If the rest ends in `-v` and digits, that number goes up by one, and
  keeps at least as many digits. Otherwise it gets `-v2`.
- If the next version's name is taken, `v` doesn't skip ahead. It names that file and asks "Replace
  it?", unless it already holds this very sheet. Esc stays in the old file.
- `v` fails, and asks nothing, if saving the next version would change what an old name shows. That's
  the open name or any that she has left since starting, even if it's a link to a file that isn't there
  yet. A hard link doesn't count, since a save never writes through one. If an old name can't be looked
  at, `v` saves only if the next name is free.
- If a symbolic link has the next version's name, `v` fails, wherever that leads.
- If she points the old name at the new version after `v`, `s` still saves there.
- A name that's too long for the form's title or a question's loses its start, so the version shows.

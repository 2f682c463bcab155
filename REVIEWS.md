# Reviews

## 2027-01-07, of 1dc0157
One bug, in `v`. None was found in the figures or the flags.

### Bug: `v` loses the old sheet if that was opened through a link to the next version's name
**Input.** Save the starting design as stool-v2.svg, and point a link at it as the current one, by
`ln -s stool-v2.svg stool.svg`. Open stool.svg and press `v`. Then type 460 in Height, and press `s`.

**Right answer.** stool.svg still has Height 450.0 and the Cut of 489.7, whether `v` is refused or
saves a separate file. The ticket is for keeping both sheets: "The file that I was working in stays as
it was last saved". NOTES.md says that `v` "never writes the old file", and rule 7 that saving never
destroys a file that she didn't mean to replace.

**What it did.** `v` said "Saved stool-v2.svg" and changed the title, but made no second sheet. `s`
then replaced the only one. Both names have Height 460.0 and a Cut of 500.0, and the 450 sheet is gone.
Nothing was asked at any point. If 460 is typed before `v`, it does ask "There's already a file with
this name. Replace it?", without saying that this is the open sheet, and `y` loses it in the same way.

### For the owner to decide
These follow README.md and NOTES.md, but could hurt. Each was tried.
- **An earlier version can't be branched.** With stool-v2.svg there, a change to stool.svg can only be
  saved over one of the two. `v` asks first, and `y` is final. This is the open question in NOTES.md.
- **`q` doesn't look at the disk.** Save, remove or replace the sheet from outside, and press `q`. It
  quits without asking or printing anything, though the design is now in no file.
- **Another program's write can be lost during a save.** Of 400 notes appended within 12 ms of `s`, 8
  were lost with no question.
- **Closing the terminal loses unsaved changes,** since that's the only place where they're printed.
- **"No flags" can be a weak chair.** The starting design says so with the front holes at From front
  12.7, which leaves 0.1 mm of wood, or with Tenon length 0.1, or with the back Rake at 0, which puts
  the back feet well under the seat.

### What was tried
All of it was on the built program, in a terminal.
- 4,000 random designs, a quarter of them at the ends of the ranges, through every page and `v` twice.
  None panicked, and each sheet held its design and fitted the page. The 868 with no flag were compared
  with a separate model: cuts, tilts, sight lines and rail holes agreed, and sampling their surfaces
  found no broken edge, tenon breaking out or shared wood.
- `s` and `v` under about 40 odd names: dots, control characters, bytes that aren't UTF-8, 252
  characters, and linked or missing folders.
- The next name taken by a sheet, text, an empty or 3 GB file, a folder, a pipe, and a hard or symbolic
  link. Two copies saving the same version. Stray and typed-ahead keys at the questions.
- Sheets cut short, doubled, inside a page, or with bad figures. Odd typing and pastes, piped input
  and output, and screens from 1 by 1 to 400 by 150.
- Not tried: drawing or printing the sheet in a browser, and saving as a user without permission.

## 2027-01-07, a second look, of 0a284aa
No new bug was found. The bug above is still there.

### For the owner to decide
These break no stated rule, but could hurt. Each was tried.
- **Two legs' top trims can meet with "No flags".** In the starting design, give the back legs From
  centre 33 and Splay 20, and enter Top trim 15. Their holes are 6.7 mm apart, but legs cut to Cut
  overlap by 4.3 mm above the seat, so one has to be trimmed before the other goes home. NOTES.md stops
  a leg at its slanted ends, while README.md says just that it's flagged "if legs collide".
- **An older sheet can say "No flags" for a design that's now flagged.** Save the starting design with
  back Rake 20 in the build of 851318f, and open it in this one. The screen says "The chair may tip
  backward", but the title has no star, `q` asks nothing, and the file still prints "No flags." `s` would
  mend it, but first says "Something else has written this file", which invites Esc.
- **A printed sheet has no name or version.** On the bench, stool.svg and stool-v2.svg can be told apart
  only by their figures and views. The ticket's byte-for-byte rule requires that.
- **Backspace does nothing on a terminal that sends Ctrl-H for it,** even after `stty erase ^H`. Typing
  4, 6, Backspace, 5 gives Height 465. The form does show it.

### What was tried
All of it was on the built program, in a terminal.
- Flagged designs, which the last review didn't compare: 3,000 of a chair's size with crowded rails, of
  which 2,912 were flagged. A separate model measured the gap between each two round pieces. The rails'
  Clear agreed, and so did the left and right flags wherever none named a diagonal. Apart from the
  trims, every overlap was flagged, though a tenon that reaches a second leg is reported only as its own
  leg's collision. Flagged near misses were at most 6.3 mm apart, unless the rail was also in the seat.
- Four sheets drawn by librsvg, in a wider font than Helvetica: the starting design, an H on square legs,
  one with 16 flags, and a giant with ten-character figures. Nothing was cut off or overprinted.
- Saving without permission, by dropping the process's right to ignore file modes: read-only and
  unreadable sheets and next versions, and folders that can't be written or listed. Also a save that's
  cut short by a size limit. Each either saved, or said why not and left the sheet whole.
- `s` and `v` through a link to another folder, and with `..` after a linked folder. `s` through a
  dangling link.
- Ctrl-Z and then `fg` or `kill`, other terminals' key codes, a paste or a refused figure at the question
  on quitting, a 1 MB paste, and 10,000 changes all undone. Scrolling all seven rails and 15 flags at 80
  by 24.
- Not tried: a browser or a printer, since there was neither.

# Reviews

## 2027-01-07, of 1dc0157
One bug, in `v`. None was found in the figures or the flags.

### Bug: `v` loses the old sheet if that was opened through a link to the next version's name
**Input.** Save the starting design as stool-v2.svg, and point a link at it as the current one, by
`ln -s stool-v2.svg stool.svg`. Open stool.svg and press `v`. Then type 460 in Height, and press `s`.

**Right answer.** stool.svg still has Height 450.0 and the Cut of 489.7, whether `v` is refused or
saves a separate file. The ticket is for keeping both sheets: "The file that I was working in stays as
it was last saved". NOTES.md says that `v` "never writes the old file", and rule 7 that saving never
destroys a file that she didn't mean to replace.

**What it did.** `v` said "Saved stool-v2.svg" and changed the title, but made no second sheet. `s`
then replaced the only one. Both names have Height 460.0 and a Cut of 500.0, and the 450 sheet is gone.
Nothing was asked at any point. If 460 is typed before `v`, it does ask "There's already a file with
this name. Replace it?", without saying that this is the open sheet, and `y` loses it in the same way.

### For the owner to decide
These follow README.md and NOTES.md, but could hurt. Each was tried.
- **An earlier version can't be branched.** With stool-v2.svg there, a change to stool.svg can only be
  saved over one of the two. `v` asks first, and `y` is final. This is the open question in NOTES.md.
- **`q` doesn't look at the disk.** Save, remove or replace the sheet from outside, and press `q`. It
  quits without asking or printing anything, though the design is now in no file.
- **Another program's write can be lost during a save.** Of 400 notes appended within 12 ms of `s`, 8
  were lost with no question.
- **Closing the terminal loses unsaved changes,** since that's the only place where they're printed.
- **"No flags" can be a weak chair.** The starting design says so with the front holes at From front
  12.7, which leaves 0.1 mm of wood, or with Tenon length 0.1, or with the back Rake at 0, which puts
  the back feet well under the seat.

### What was tried
All of it was on the built program, in a terminal.
- 4,000 random designs, a quarter of them at the ends of the ranges, through every page and `v` twice.
  None panicked, and each sheet held its design and fitted the page. The 868 with no flag were compared
  with a separate model: cuts, tilts, sight lines and rail holes agreed, and sampling their surfaces
  found no broken edge, tenon breaking out or shared wood.
- `s` and `v` under about 40 odd names: dots, control characters, bytes that aren't UTF-8, 252
  characters, and linked or missing folders.
- The next name taken by a sheet, text, an empty or 3 GB file, a folder, a pipe, and a hard or symbolic
  link. Two copies saving the same version. Stray and typed-ahead keys at the questions.
- Sheets cut short, doubled, inside a page, or with bad figures. Odd typing and pastes, piped input
  and output, and screens from 1 by 1 to 400 by 150.
- Not tried: drawing or printing the sheet in a browser, and saving as a user without permission.

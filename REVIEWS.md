# Reviews

The six bugs below have all been fixed. The owner has settled the questions too: README.md now gives
Undo's limit, and the other six stay as they are.

## 2027-01-08, at 49dd9a3

A place is (cells east, cells south) of the middle. All of this was seen in Chromium.

### Bugs, worst first

**1. Just opening a globe whose street can't be read spoils its diary and snow for good.**

- Input: Choose New globe, and Hurry. Plant a fir at (9, 8), and build a snowman at (0, 2). In the
  saved street, change `"fir"` to `"oak"`, as a later release might. Reload, and touch nothing for
  30 seconds. Put the street's text back, and reload.
- Right: The snowman stands, and Morning 1 has no entries. README.md says that what was saved is
  left alone until the street is changed, and the ticket asks that a save lose nothing that a later
  release wrote, "for the snow and diary too".
- Seen: The snowman is gone. Morning 1 has eight or more entries by Alder Lane's people, such as
  "Nils was first out, and cleared the step at Holly End.", and its ending has become "Nobody lives
  here now." The old snow and diary are nowhere in storage. The page only warned about the street.
  A street with two cottages likewise got six entries, about five cottages, on a finished page.

**2. Clicking a snowman's foot often doesn't knock it down, and can build another.**

- Input: On a first visit, Hurry. With the Snowman tool, click the middle of the bottom ball of one
  that the residents made. Shake, Hurry and repeat, for 12 mornings.
- Right: It falls in a heap. The ticket says that a click where any snowman stands knocks it down,
  and the page says "Click its foot to knock it down."
- Seen: 19 of 28 stayed up. The click on the one at (-1, -4) built a second at (-1, -5), which Undo
  can't take back. Clicking the very point where each is drawn meeting the snow still missed 7 of
  28, all of them on deep snow. Of 12 that I built, 3 survived a click on the bottom ball.

**3. For about a second after "Shake the globe", clicks on other buttons can be lost.**

- Input: At 1280 by 800, press "Shake the globe", and within a second click the middle of Cottage,
  or of "Save to a file".
- Right: The tool is chosen, or the file is saved. Nothing can be seen covering either button.
- Seen: The tool stayed Hold in 5 tries of 10. No file was saved in 2 of 10, with no message. After
  a wait of two seconds, all 10 were saved.

### For the owner to decide

README.md allows each of these, but they could hurt someone.

- **A storm left in a hidden tab later wipes out snowmen.** Give one gust in tab A, and hide it. A
  minute later, build three snowmen in tab B. Show A again. All three are gone from both tabs, with
  no message, though snowmen should outlast a gust. Should they be kept?
- **A diary that can't be read vanishes without a word.** Cut five characters off the saved snow of
  a globe at Morning 2, and reload. It begins again at Morning 1. The old text is set aside, but
  nothing on the page says so, or can bring it back. Should the page say so, as it does of a street?
- **A snowman on a path doesn't last.** On a finished morning, the residents dug straight through
  each of the three that I built there. Each time the diary gained entries, such as "Milena soon
  reached Ada, Tom and Pip at Rose Cottage.", for 18 shovelfuls. Should they go around yours?
- **A later release's file is called "not a snow globe"** if it has one part that this page doesn't
  know, though the same street opens from storage. Someone might delete a good file.

### Tried, and found sound

- 284 random steps on the built page, of building, Undo, snowmen, gusts, shakes and reloads. A
  separate model checked the 5,000, the paths, the largest group and the diary after each step, the
  snow that 58 Snowman clicks moved, and that 51 digs took the least shoveling.
- Two live tabs taking turns to build 18 snowmen while people dug. None was lost.
- Storage that was really full, and then had room again.
- Names with emoji, markup, quotes and slashes, at their limits, through a file and back. The same
  file twice, one cut short, one with a byte-order mark, and one nested 200,000 deep.
- A file with all 5,000 in one snowman. It opens, and the next gust ends.
- Ten full cottages in a maze of fences. Hurry took a second.

## 2027-01-08, a second review, at 79b90bf

This one looked where the first didn't: at touch, at which piece a click takes hold of, and at a
morning that's left and taken up again. All of it was seen in Chromium, with the release build. No
code has changed since the first review, so its bugs are still open.

### Bugs, worst first

**1. On a touch screen, tapping a cottage edits the wrong one, or turns another.**

- Input: On a first visit at 390 by 740, Hurry. With Hold, tap the middle of The Schoolhouse, at
  (7, 5), and type "rose". Try Rose Cottage, at (-5, -4), and Wren House, at (7, -3), in the same
  way, each on a first visit. These were emulated touches, sent by `Input.dispatchTouchEvent`.
  (`Input.synthesizeTapGesture` doesn't show it, but here that can't press a button either.)
- Right: The tapped cottage's name has the focus, as it does with a mouse at that size, and the
  street is as it was. The page says "Click a cottage to say who lives there."
- Seen: After the tap on The Schoolhouse, Wren House became "Wren Houserose". After the one on Rose
  Cottage, the engraving became "Alder Lane, 1987rose". The tap on Wren House alone turned The
  Bakery's door from south to west, and saved that, with the globe scrolled out of sight.
- Of 36 taps, on six cottages at six sizes, none left the focus on the tapped cottage, and 13 left
  it in some other text field. At 1280 by 800 it ends on the globe, so the "s" of "rose" raised a
  blizzard that took both snowmen, which Undo can't take back.

**2. Remove and Move take the wrong piece, or shake the globe, near a cottage's edge.**

- Input: On a first visit at 1280 by 800, Hurry. With Remove, click the foot of the lamp at (-5, 4),
  which is pixel (453, 441), or the fence post at (4, -7), pixel (743, 351). Both stand clear of any
  cottage. Or, with Move, take Holly End by the right corner of its roof, pixel (516, 461), and drag
  it briskly 300 pixels to the right.
- Right: The lamp or the post goes, and Holly End is carried. The page says "Click something to take
  it away", and "Drag anything that's built to a new place."
- Seen: The click on the lamp removed Holly End, and the one on the post removed Wren House, each
  with its household. Undo brings them back. The drag moved nothing, and raised a storm that took
  all six snowmen, three of them mine. A slower drag spared them, but still ended the morning.
- The other way round, Remove on Wren House's roof at (806, 377), or on Rose Cottage's chimney at
  (533, 265), left the cottage and took a fir from behind it.

**3. A diary page can keep an ending that its own entries contradict.**

- Input: In a new globe, build cottages at (-6, -5), (-6, 4), (6, -5), (6, 4) and (-3, 9), and a
  fence from (0, -12) to (0, 12). Shake, and Hurry. Remove the post at (0, 0). Before the next
  entry, choose another globe and then this one again. Once The Old Forge is reached, shake and
  Hurry, and turn back a page.
- Right: The page has no ending while they dig, and then ends "Then the snow came again, with Wren
  House still cut off." The spec asks for a diary of who reached whom.
- Seen: "Ada battled through to Ivo and Marta at The Old Forge." is followed by "There was no way
  through to Wren House and The Old Forge, so they waved from the window." That's kept for good.
- A reload does it too. Add a cottage to Alder Lane's finished morning, and reload at once. The page
  ends "Every door was joined to every other" while they're still digging to it, and a shake then
  keeps that ending, though nobody reached it.

### For the owner to decide

- **"Save to a file" can make a backup that isn't one, and says nothing.** For an unreadable street
  it saves Alder Lane, as "Alder Lane, 1987.json". For a street with a later release's "ponds", it
  leaves them out. README.md allows both, but someone who then throws the globe away loses the only
  whole copy. Should the page warn?
- **Undo stops at 200 steps,** which nothing says. Empty the globe, add and remove a lamp 100 times,
  and Undo can't bring the street back, though the question said that it could until you leave the
  page or change globes. Should README.md give the limit?
- **A diary with two pages of the same weather can't be saved to a file,** and nor can its street.
  README.md says that an early release's diary may be like that. I made one by hand. The message
  doesn't say that up to 30 more mornings would cure it. Should such a globe have a file?

### Tried, and found sound

- Keys after the focused button is disabled, and S or Shift and an arrow in a field or a select. S
  while a question is open. The browser's own Undo in a field, after the page's.
- Typing through an input method, also past a field's limit, and emoji that run over the limit.
- A browser that blocks storage. The page runs, warns, refuses a new globe, and still saves a file.
- Going Back to a cached page after another tab had renamed the street and had a morning.
- Twelve files edited by hand. Those with a doubled cottage or prop, split paths, no pages or pages
  out of order were refused. Those with blank names, 40 residents, half an emoji, a huge clock or an
  unknown resting digger, or with no paths or a wind, opened, had a morning and were saved again.

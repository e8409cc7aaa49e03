# Reviews

## 2027-01-08, at 49dd9a3

A place is (cells east, cells south) of the middle. All of this was seen in Chromium.

### Bugs, worst first

**1. Just opening a globe whose street can't be read spoils its diary and snow for good.**

- Input: Choose New globe, and Hurry. Plant a fir at (9, 8), and build a snowman at (0, 2). In the
  saved street, change `"fir"` to `"oak"`, as a later release might. Reload, and touch nothing for
  30 seconds. Put the street's text back, and reload.
- Right: The snowman stands, and Morning 1 has no entries. README.md says that what was saved is
  left alone until the street is changed, and the ticket asks that a save lose nothing that a later
  release wrote, "for the snow and diary too".
- Seen: The snowman is gone. Morning 1 has eight or more entries by Alder Lane's people, such as
  "Nils was first out, and cleared the step at Holly End.", and its ending has become "Nobody lives
  here now." The old snow and diary are nowhere in storage. The page only warned about the street.
  A street with two cottages likewise got six entries, about five cottages, on a finished page.

**2. Clicking a snowman's foot often doesn't knock it down, and can build another.**

- Input: On a first visit, Hurry. With the Snowman tool, click the middle of the bottom ball of one
  that the residents made. Shake, Hurry and repeat, for 12 mornings.
- Right: It falls in a heap. The ticket says that a click where any snowman stands knocks it down,
  and the page says "Click its foot to knock it down."
- Seen: 19 of 28 stayed up. The click on the one at (-1, -4) built a second at (-1, -5), which Undo
  can't take back. Clicking the very point where each is drawn meeting the snow still missed 7 of
  28, all of them on deep snow. Of 12 that I built, 3 survived a click on the bottom ball.

**3. For about a second after "Shake the globe", clicks on other buttons can be lost.**

- Input: At 1280 by 800, press "Shake the globe", and within a second click the middle of Cottage,
  or of "Save to a file".
- Right: The tool is chosen, or the file is saved. Nothing can be seen covering either button.
- Seen: The tool stayed Hold in 5 tries of 10. No file was saved in 2 of 10, with no message. After
  a wait of two seconds, all 10 were saved.

### For the owner to decide

README.md allows each of these, but they could hurt someone.

- **A storm left in a hidden tab later wipes out snowmen.** Give one gust in tab A, and hide it. A
  minute later, build three snowmen in tab B. Show A again. All three are gone from both tabs, with
  no message, though snowmen should outlast a gust. Should they be kept?
- **A diary that can't be read vanishes without a word.** Cut five characters off the saved snow of
  a globe at Morning 2, and reload. It begins again at Morning 1. The old text is set aside, but
  nothing on the page says so, or can bring it back. Should the page say so, as it does of a street?
- **A snowman on a path doesn't last.** On a finished morning, the residents dug straight through
  each of the three that I built there. Each time the diary gained entries, such as "Milena soon
  reached Ada, Tom and Pip at Rose Cottage.", for 18 shovelfuls. Should they go around yours?
- **A later release's file is called "not a snow globe"** if it has one part that this page doesn't
  know, though the same street opens from storage. Someone might delete a good file.

### Tried, and found sound

- 284 random steps on the built page, of building, Undo, snowmen, gusts, shakes and reloads. A
  separate model checked the 5,000, the paths, the largest group and the diary after each step, the
  snow that 58 Snowman clicks moved, and that 51 digs took the least shoveling.
- Two live tabs taking turns to build 18 snowmen while people dug. None was lost.
- Storage that was really full, and then had room again.
- Names with emoji, markup, quotes and slashes, at their limits, through a file and back. The same
  file twice, one cut short, one with a byte-order mark, and one nested 200,000 deep.
- A file with all 5,000 in one snowman. It opens, and the next gust ends.
- Ten full cottages in a maze of fences. Hurry took a second.

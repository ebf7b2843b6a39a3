# Reviews

## 2027-01-09, of 33fbb12

I worked the built page in headless Chromium, with a mouse, a finger and keys, and found two bugs.

### Bugs

**1. Puzzle links that are opened together lose puzzles, and nothing says so.**

- Input: with the page open in one tab and a bare shelf, open these in two more tabs at the same moment,
  as a browser's "Open all" does. I opened them as background tabs, with no pause between.

      /?puzzle=5030_morning_lap-g.0.100.100-g.180.480.100_lap-g.0.480.100_100.100.180.100
      /?puzzle=5031_morning_lap-g.0.100.100-g.180.480.100_lap-g.0.480.100_100.100.180.100

- Right answer: the shelf has "P0" and "P1", and each tab shows its own. README.md says that a puzzle's link
  puts it on the shelf, which tabs share, and rule 11 says that opening one scene never changes another.
- What it did: in 5 tries of 6, the shelf had only one. The other's tab showed the Workshop, with no message,
  and the link was gone from its address, so a reload can't bring it back. With three links or five, every try
  of 6 lost some, and only one or two were left. Three links opened 0.1 s apart were all kept, in 6 tries of 6.

**2. He's home, with three stars, while standing 11 above his doorstep.**

- Input: a scene of two laps. Lap 1 is "Ground 0–480 at 170". Lap 2 is "Ground 0–407 at 170",
  "Hill 424–430 at 130 to 100" and "Ground 430–480 at 100". The ink is `430.111.479.111`. It can be built
  by hand, or opened from this link:

      /?puzzle=41_noon_lap-g.0.480.170_lap-g.0.407.170-h.424.430.130.100-g.430.480.100_430.111.479.111

- Right answer: "On lap 2, he passes over his cottage.", so it can't be sent, and the link is refused. All the
  ground from 430 to 480 is at 100, and he stands at 111. Rule 7 allows 6, as the "Home" mark shows. The page
  gives this answer if the hill's left height is 104.
- What it did: "He gets home." and "Ready to send." The link opens, and that ink earns and saves three stars,
  with him cheering above the mark at 430. It happens without a fall too. Take two level laps at 100, and lay
  "Ground 0–424 at 106" and "Hill 424–430 at 106 to 100" on the second. With `400.106.420.107.479.107`, he's
  home 7 above the doorstep.

### For the owner to decide

- **Should a damaged scene vanish without a word?** With a lantern's x saved as 1.5, its scene is left off the
  shelf, as README.md says. The page says nothing, and the next save removes the scene from the shelf's save.
  A copy stays in storage under "shelf.replaced", which the page gives no way to reach.
- **Should a refused "New scene" end a friend's show?** With 20 scenes, watch a show of a puzzle that you lack,
  go to the shelf, and press "New scene". Nothing is added, but the show is gone, and its link is no longer
  in the address.
- **Is a steep way down "a cliff"?** In a new scene, lay "Hill 100–160 at 100 to 50" and "Ground 160–480 at 50".
  He rightly stops at the top, but the verdict is "On lap 1, he runs into a cliff.", with open air ahead of him.
- **Which is named when he hits ink and land at once?** `/?show=cliff~250.60.250.125` gives "he runs into a
  cliff". That seems fair, but README.md says that ink that he hits is always named.

### Tried, with nothing wrong

- 540 random steps on the page (digs, pieces of every kind, Undo, Redo and reloads), many at the edge of a
  limit, against a separate model with exact fractions. The saved land, and whether an edit was refused,
  always matched.
- Typed figures that are fractions or near 2^63, malformed links, five kinds of damage to a saved stroke, and
  storage that's full, which is reported.
- Titles of 40 and 41 emoji, of blanks, and with markup, quotes or a right-to-left mark, sent through a link.
- During a drag: Escape with a finger down, letting go off the canvas, and another tab removing the lap or
  deleting the scene. The light table held still at 19 widths from 320 to 1920. A drag straight after typing
  a title is kept, and keys don't reach the land behind How to play.
- A shelf of 20 scenes, 19 of them puzzles, each with 60 pieces and 584 of ink. It loaded in under half a
  second, and a dig was saved in under 0.1 s.

## 2027-01-09, second review, of a6b1b71

The code is the same as above. I worked the built page in headless Chromium, and looked mostly at the walker,
the ink tools and the title's field. I found three more bugs, which are numbered on from those two.

### Bugs

**3. He won't walk down a gentle ramp that starts at the top of a steep hill.**

- Input: on lap 3 of a new scene, lay "Ground 130–480 at 50" and "Hill 100–130 at 100 to 50". With Line, ink a
  ramp from the crest, (100, 100), to (200, 50). A press at (102, 103) is drawn to the crest too. A puzzle with
  that hill and that answer is:

      /?puzzle=41_noon_lap-g.0.480.100_lap-g.0.100.100-h.100.130.100.50-g.130.480.50_100.100.200.50

- Right answer: "He gets home.", and the link opens. The ramp is labeled 27°, has open sky over it, and is above
  the hill all the way from the crest. README.md calls it proved that he follows a gentle line downhill wherever
  there's headroom. He does get home on that ramp if the hill is removed.
- What it did: "On lap 3, he runs into a cliff." He stops at the crest, the scene can't be sent, and the link is
  refused. A bridge that falls only 3 in 100 fails too, though a level one works.
- Steep ink does the same, in the eight scenes. `/?show=ravine~170.100.250.94.330.100` gets him home. Add
  `~170.100.180.70`, a prop that hangs under that bridge, and "he stops at a line steeper than 35°" on lap 1.

**4. Ink that's wholly underground, or wholly overhead, can stop him.**

- Input: scene 8's penciled answer and `50.89.60.59`, which is below the ground on all five laps. Or scene 1's
  answer and `107.157.112.200`, which is above his hat on all three. Each comes within a unit of him, on a hill.

      /?show=home~114.60.200.118.240.120.340.160~150.160.245.165~392.108.450.115~50.89.60.59
      /?show=ravine~170.100.330.100~107.157.112.200

- Right answer: he gets home. README.md and How to play both say that ink that's underground or overhead does
  no harm. He does get home if those strokes lean the other way, as `50.89.40.59` and `107.157.102.200`.
- What it did: "On lap 5, he stops at a line steeper than 35°.", and the same on lap 3 of the second. It also
  happens from a hill's top corner, which a line's end is drawn to, as with `40.130.46.124` in scene 2.

**5. After a refused title is mended, the next click misses, or the next stroke lands in the wrong place.**

- Input: in a scene that's ready to send, type a title of 41 characters and press Enter. Once it's refused, type
  "Fixed", and without pressing Enter, click the middle of "Send as a puzzle". The window was 1440 by 1000.
- Right answer: the link is copied, as it is after typing a title when no refusal is showing.
- What it did: the title was saved, but nothing was copied or said, in 4 tries of 4. The button jumps up 39
  pixels between the press and the release. In a window of 800 by 1200 the light table jumps too, so a line
  dragged from (250, 200) to (350, 200) in place of that click was saved from (250, 169) to (350, 169).

### For the owner to decide

- **Should the eraser go on working outside the light table?** In scene 1, ink `370.200.410.200` and
  `20.200.70.200`. Sweep leftward over the second, and overshoot the table's edge by 45 pixels. The first goes
  too, from the far side of the table, where the pointer never was. Undo brings both back.
- **Should a title be saved as it's typed?** Type one, and reload with the cursor still in the field. The scene
  is "Untitled" again, with no warning.
- **Should the page explain a lantern beyond his door?** "Lantern 440 at 125" on a level last lap hangs at his
  chest, but he's home at 430. The page says only that the scene "can't be sent while a lantern stays dark".
- **Which lap is named at a seam?** With "Gatehouse 0–60 at 120" on lap 2 of a new scene, it's "On lap 1, he is
  too high for the doorway." Lap 1 has no doorway, and lap 2's card says "Not reached".

### Tried, with nothing wrong

- About 7,000 random steps in pairs of tabs that took turns: drags on the table and the stage, buttons, keys,
  links and reloads. Nothing panicked, no step changed two scenes or lowered stars, and watching changed no
  save but by Delete. Every drag's verdict held when it was let go, and 343 Undos and Redos were exact.
- Storage that's blocked, where the page says so and plays on. Plain HTTP, where scenes can still be made and
  sent. The browser's Back and Forward after keeping a friend's ink.
- Shortcuts once the focused button is disabled, Escape during a drag on the stage, and Ctrl+Z in the title's
  field. Typing a title while the show plays, and leaving it by Undo, another scene's tab or a finger.
- A belt of 596 lines in scene 8, which opened in under half a second, and could be dragged.

# Reviews

## 2027-01-09, of 33fbb12

I worked the built page in headless Chromium, with a mouse, a finger and keys, and found two bugs.

### Bugs

**1. Puzzle links that are opened together lose puzzles, and nothing says so.**

- Input: with the page open in one tab and a bare shelf, open these in two more tabs at the same moment,
  as a browser's "Open all" does. I opened them as background tabs, with no pause between.

      /?puzzle=5030_morning_lap-g.0.100.100-g.180.480.100_lap-g.0.480.100_100.100.180.100
      /?puzzle=5031_morning_lap-g.0.100.100-g.180.480.100_lap-g.0.480.100_100.100.180.100

- Right answer: the shelf has "P0" and "P1", and each tab shows its own. README.md says that a puzzle's link
  puts it on the shelf, which tabs share, and rule 11 says that opening one scene never changes another.
- What it did: in 5 tries of 6, the shelf had only one. The other's tab showed the Workshop, with no message,
  and the link was gone from its address, so a reload can't bring it back. With three links or five, every try
  of 6 lost some, and only one or two were left. Three links opened 0.1 s apart were all kept, in 6 tries of 6.

**2. He's home, with three stars, while standing 11 above his doorstep.**

- Input: a scene of two laps. Lap 1 is "Ground 0–480 at 170". Lap 2 is "Ground 0–407 at 170",
  "Hill 424–430 at 130 to 100" and "Ground 430–480 at 100". The ink is `430.111.479.111`. It can be built
  by hand, or opened from this link:

      /?puzzle=41_noon_lap-g.0.480.170_lap-g.0.407.170-h.424.430.130.100-g.430.480.100_430.111.479.111

- Right answer: "On lap 2, he passes over his cottage.", so it can't be sent, and the link is refused. All the
  ground from 430 to 480 is at 100, and he stands at 111. Rule 7 allows 6, as the "Home" mark shows. The page
  gives this answer if the hill's left height is 104.
- What it did: "He gets home." and "Ready to send." The link opens, and that ink earns and saves three stars,
  with him cheering above the mark at 430. It happens without a fall too. Take two level laps at 100, and lay
  "Ground 0–424 at 106" and "Hill 424–430 at 106 to 100" on the second. With `400.106.420.107.479.107`, he's
  home 7 above the doorstep.

### For the owner to decide

- **Should a damaged scene vanish without a word?** With a lantern's x saved as 1.5, its scene is left off the
  shelf, as README.md says. The page says nothing, and the next save removes the scene from the shelf's save.
  A copy stays in storage under "shelf.replaced", which the page gives no way to reach.
- **Should a refused "New scene" end a friend's show?** With 20 scenes, watch a show of a puzzle that you lack,
  go to the shelf, and press "New scene". Nothing is added, but the show is gone, and its link is no longer
  in the address.
- **Is a steep way down "a cliff"?** In a new scene, lay "Hill 100–160 at 100 to 50" and "Ground 160–480 at 50".
  He rightly stops at the top, but the verdict is "On lap 1, he runs into a cliff.", with open air ahead of him.
- **Which is named when he hits ink and land at once?** `/?show=cliff~250.60.250.125` gives "he runs into a
  cliff". That seems fair, but README.md says that ink that he hits is always named.

### Tried, with nothing wrong

- 540 random steps on the page (digs, pieces of every kind, Undo, Redo and reloads), many at the edge of a
  limit, against a separate model with exact fractions. The saved land, and whether an edit was refused,
  always matched.
- Typed figures that are fractions or near 2^63, malformed links, five kinds of damage to a saved stroke, and
  storage that's full, which is reported.
- Titles of 40 and 41 emoji, of blanks, and with markup, quotes or a right-to-left mark, sent through a link.
- During a drag: Escape with a finger down, letting go off the canvas, and another tab removing the lap or
  deleting the scene. The light table held still at 19 widths from 320 to 1920. A drag straight after typing
  a title is kept, and keys don't reach the land behind How to play.
- A shelf of 20 scenes, 19 of them puzzles, each with 60 pieces and 584 of ink. It loaded in under half a
  second, and a dig was saved in under 0.1 s.

# The Scroll Comes Around

A drawing puzzle in a hand-cranked paper theater. A walker has to cross a long landscape, but you can
ink only a short, clear belt that loops in front of it. The bridge that you draw for the first ravine
comes around on every lap, perhaps as a bar across a doorway. There are eight scenes, of three to five
laps.

- **Study** the laps on the light table, where they're stacked in their own colors. Dots show the way
  that he'll go, and change as you draw. Click a lap's card to bring it to the front.
- **Draw** on the light table, or on any copy on the stage, with Line, Brush, Move, Bend and Erase. A
  mouse, a finger or the keyboard will do. "How to play" lists the keys.
- **Turn the crank,** either way, or press Play. A show that's played to its end earns a star for
  getting home, a second for lighting every lantern too, and a third for doing both on little ink.

Your ink and stars are kept in the browser, and Share copies a link to your show, which a friend can
watch without losing their own. Hint gives a nudge, and can pencil in an answer.

In the **Workshop** you build scenes of your own, from level ground, hills, gatehouses, crags, brambles
and lanterns, dig ravines in them, and send them to friends as puzzles. Its shelf keeps yours and theirs.

It's written in Stet, whose pages are experimental. It has been tried only in Chromium.

    stet run --watch    # serves it at http://127.0.0.1:8080
    stet prove          # proves the claims
    stet test           # runs the tests, some of them in Chromium
    stet release        # writes the site to site/dist

## The rules

1. Every stroke repeats at exactly the belt's length, which is 480 units.
2. Editing one copy of a stroke edits them all.
3. The walker climbs gentle slopes, drops off ends, and stops at steep slopes.
4. His limits are displayed, and are the same on every lap: slopes of 35°, steps of 6, drops of 60, and
   36 of headroom.
5. A belt holds no more ink than its scene allows, even if it comes from a link or from storage.
6. No ink is free. Every stroke takes at least 6, and no part of one is a dot, wherever it comes from.
7. He's never home unless he's standing at his door, within a step of his doorstep.
8. Watching a link never changes your ink or your stars, in any scene, until you choose to keep it.
9. Every scene's penciled answer earns three stars.
10. Every puzzle that opens, from a link or from storage, needs ink, and rule 9 holds of it.
11. Building, opening or deleting one scene never changes another's land, ink or stars.
12. The belt's rules and his limits are the same in every scene, and old links and saves still work.
13. Nothing that stays under his feet or over his hat stops him, but for a steep way down with nothing gentle
    to carry him over it.
14. A puzzle that you open is on the shelf afterward, or the page tells you why it isn't.

The brief left some things open, and they're decided like this:

- A steep line stops him whether it goes up or down, and any line between a step's height and the top
  of his hat is a wall. Ink that's underground or overhead does no harm, on a hill as on the level.
- A steep line or hill that stays under his feet stops him only if he's standing on it, and nothing gentle
  carries him on. If he's already dropping, it stops him only by touching him.
- A step is measured from his previous spot, so a slope's own rise counts toward it. A ramp that ends
  just 6 under a cliff's top stops him.
- He keeps moving forward as he drops, so he can cross a small gap. If he hits something in the air,
  the journey ends there. If that's land, and there's nothing beneath him, he falls into the ravine. Ink
  that he hits is named as the cause, but if he hits land and ink at once, the land is named.
- He's home at the first spot, from 430 to 479 of the last lap, where he's standing no more than 6 above
  his doorstep, which is the level ground that his cottage stands on. Until then he walks on, under the usual
  limits. If he reaches 479 and isn't home there, he passes over his cottage, and earns nothing. Stars that
  are already saved are kept.
- A steep hill that he won't go down is "a cliff" in the verdict. An obstacle at the very start of a lap is
  blamed on the lap before, which he's still on.
- The eraser goes on erasing if it's swept beyond the light table's edge.
- Ink lies before the start too, so a stroke on the seam can stop him before he sets out.
- The brush smooths away a flick within 9 of either end of a stroke, but keeps a corner that the stroke
  comes back to.
- A link with a stroke that breaks these rules is refused. A saved belt loses just that stroke, or all
  of them if they need more ink than there is.
- A saved count of stars that isn't 0, 1, 2 or 3 reads as 0, and costs nothing else.
- Anything unreadable in one scene's save costs only that scene, and as little of it as can be: a bad
  stroke costs that stroke. A save that's no longer JSON at all can't be told apart into scenes.
- Tabs share their ink. When one changes a scene's ink, the others drop their Undo and any stroke in
  hand for that scene. A tab that slept through the change drops its next edit, and shows the newer ink.
- A link opens a friend's show with the lights down, asks nothing, saves no ink and earns no stars. The
  crank, the light table, the cards and Share work on the friend's ink, and nothing edits either belt.
  "Back to my ink", a change of scene or a reload ends the watching, and another tab's save doesn't.
- "Keep this ink" makes the friend's ink yours. It asks first if that would replace other ink, which
  Undo then brings back. Both buttons bring the lights up and rewind the show, so kept ink has to be
  played again for its stars.
- A penciled answer, or ink that's kept from a link, earns stars like any other ink.
- The verdict on a friend's show says "the ink", and not "your ink".
- No lap's number is drawn over the "Home" mark.

## The Workshop's rules

**Building.** A new scene is three laps of level ground at 100, or a copy of any scene's land, and its
belt is empty. It has an inkwell of 600, and earns no stars. Undo covers its land and its ink.

- It has a title of 1 to 40 characters, and 2 to 5 laps. An added lap is level with the doorstep before it.
- A lap holds up to 12 pieces. Each lies from 0 to 480 along, its heights are from 20 to 230, and all but
  lanterns are at least 6 wide. Pieces of ground may touch, but not overlap.
- There's ground where he starts, and one level height of ground from 430 to 480 of the last lap.
- An edit that would break these limits changes nothing, and says why.

**Digging and laying ground.** A ravine takes away all of one lap's ground between its ends. It's dragged
either way and at any height, or typed. It lies from 0 to 480, is at least 6 wide, and takes away some
ground, or else it changes nothing, and says why.

- A new Ground or Hill replaces whatever ground was between its ends. Moving or resizing a piece into
  other ground is refused.
- Ground that's cut keeps what lies to either side. A hill's cut end has the height that the hill had
  there, rounded toward the height of that part's other end, so that it gets no steeper.
- Neither edit changes another lap, any ink, a piece that isn't ground, or one that's wholly outside its
  span. One Undo takes back the whole edit.
- During a drag, the land and the verdict show what letting go would do. Escape drops the drag.

**Sending.** A scene can be sent just if its ink gets him home with every lantern lit, and an empty belt
doesn't get him home. That ink is the puzzle's answer. The third star allows that much, rounded up to a
multiple of ten, and the inkwell is twice the allowance, but 600 at most.

**Playing.** A puzzle's link puts it on the shelf, where it keeps its own ink and stars, and its land can
be copied but not edited. A link that breaks any rule here is refused, and saves nothing. A show of a
puzzle is watched like any other, and only "Keep this ink" shelves a puzzle that the watcher lacks.

**The shelf** holds 20 scenes, which tabs share. Deleting one asks first. A full shelf adds nothing, drops
nothing, and says so. Puzzle links that are opened together are each shelved once, while there's room, and
each tab shows its own, even after a reload.

The tickets left some things open, and they're decided like this:

- The ground at a cliff is its higher side, so higher ground that ends just at 430 of the last lap spoils
  the doorstep, and is refused.
- A title's characters are Unicode code points. Spaces at its ends are dropped as it's typed, and it can't
  be blank. A copy starts with its original's title and backdrop.
- A title is saved or refused on Enter, or as it's left, and that moves nothing on the page and doesn't stop the
  show. So your own scene's heading keeps to one line while the lights are up, and other refusals go as the
  typing starts. A title's refusal stays until the title, the lap or the scene changes, or another is shown.
- Only the last lap can be taken away, and only if the one before it has a doorstep.
- Two puzzles are the same if they have the same title, backdrop, pieces and answer. The order in which
  the pieces were placed doesn't count. Your own puzzle's link shelves it beside the scene that it's from.
- A dragged end is drawn to a nearby seam or corner of the ground. The keyboard's nib and typed figures
  are exact. A drag that ends where the limits forbid changes nothing.
- The limits under Building hold of what a cut leaves. So a ravine or new ground is refused if it would
  leave a part less than 6 wide, a thirteenth piece, no ground at the start, or no doorstep.
- A ravine's From and To may be typed in either order. A click digs nothing, since it has no width. The
  Ravine tool stays in hand after a dig, as there's no new piece to choose.
- A lantern at 480 belongs to its own lap. With no lanterns, the verdict is just "He gets home." One that's
  beyond the spot where he's home stays dark.
- Deleting a puzzle deletes its ink and stars. A tab whose scene is deleted by another goes to the shelf.
- A saved scene whose land or answer is unreadable, or breaks a rule, is left off the shelf, with no message.
  That includes a puzzle that needs no ink, or whose answer leaves him too high at his door.
- Why a link was refused stays on the page until it's dismissed, since its tab may be in the background. A
  puzzle that found the shelf full doesn't take room that's made later until "Try again" is pressed.
- Opening or adding a scene ends a friend's show, even if a full shelf refuses it, but looking at the shelf or
  deleting from it doesn't. If there's no room for the show's puzzle, "Keep this ink" says so, and the watching
  goes on.

## What's proved

The files named here are in site/src/rules, but for those under "The page". He moves one unit at a time.
That's a *stride*, and a *column* is all that's solid at one unit.

The proofs about saving cover one tab at a time, and stop short of the browser's storage: writing to it and
reading it back are only tested. A browser has no lock on that storage, so if two tabs save at the same moment,
one's change can be lost. A tab puts back the puzzle that it has just shelved, as long as it stays open, but
not an edit, a star or a deletion.

**The belt** (belt.stet, line.stet)

- Every line of every stroke is met at each whole number of belt lengths from where it was drawn, and
  no other ink is.
- It's met at its true height, rounded down to a hundredth of a unit. An upright line fills all of its
  height, and a steep one is also met at its height in the column before, so it has no gap between columns.
- The copies that are handed to the painter are those same lines, moved by whole belt lengths, and none
  that's in view is missing. Anywhere in view, he meets just what they take up.
- Points that make a stroke on the first lap make that same stroke on any other lap.
- A line counts as gentle just when it isn't upright, and rises or falls by no more than 7 in 10.

**The walker** (walker.stet, line.stet, landscape.stet)

- Each stride goes one of three ways:
  - If a gentle surface is in reach and nothing is in his way to it, he walks onto it or lands on it. He
    crumples there just if he has dropped more than 60.
  - With nothing to stand on, nothing in his way, and no steep slope starting at his feet, he drops by 1 to 11
    units, until he's out of the theater.
  - Otherwise he's blocked, by that slope, or by something that his body would meet.
- No stride leaves anything solid between his feet and the top of his hat, lifts him by more than a
  step, or takes him through anything.
- He follows a gentle line uphill or down wherever nothing is in his way. At the start of a steep line that
  leans either way he stops, unless a gentle surface carries him over it.
- A stride that he could make without a steep line is unchanged by one that stays over his hat. So it is by
  a steep line or hill that stays under his feet, unless he's standing on it and nothing gentle carries him
  on. Any other steep line stops him. These go by the line's own heights, at both ends of the stride.
- The limits in these claims are rule 4's.

**The journey** (journey.stet, landscape.stet)

- He's set down on the highest ground at the start of the scroll, and takes that spot by the same rule
  as any other. Unless he's stopped right there, nothing solid is ever between his feet and his hat.
- Each column has every block of land and every copy of a line that's there, and nothing else.
- Every stride of every lap follows that one rule, and the journey ends only where the rule stops him,
  at home, or at 479 of the last lap.
- He's home just at the first spot, from 430 to 479 of the last lap, where he's standing no more than 6
  above his doorstep, the ground at 479. He overshoots just when he reaches 479 and isn't home there.
- Where he stops, he's found to have nothing beneath him just when no land or ink is there.

**Ink** (belt.stet, line.stet, progress.stet, ticket.stet, sketch.stet)

- A line takes its length in ink, rounded up, and the lines on a belt take no more than its inkwell.
- A belt from a link or from storage has its scene's inkwell, and a gesture never changes an inkwell.
- Rule 6 holds of every stroke, so a belt has no more lines than its inkwell has units.
- Any belt that fits its scene comes back unchanged from the numbers that it's saved or sent as. Saving
  one scene's ink, or its stars, leaves the other scenes' ink alone.
- An edit is saved just when the belt that it began from is still the saved one.

**Stars** (scene.stet, journey.stet, progress.stet)

- A lantern is lit just when he gets that far, and it's between his feet and 42 above them.
- Stars follow the three goals, and neither new ink nor a worse show lowers a scene's best.

**The Workshop** (plan.stet, cutting.stet, puzzle.stet, shelf.stet)

- Every built scene keeps to the limits under Building, whether it was edited here or came from a link or
  from storage. A title and laps are refused only if they break those limits, or have a cliff above the
  doorstep at 430. Which reason a refusal gives is only tested.
- Digging a ravine, or editing a piece, changes no other lap.
- A ravine leaves no ground between its ends, and a new Ground or Hill leaves none there but itself.
  Outside that span there's ground just where there was. Every piece that's wholly outside it, or isn't
  ground, stays as it was.
- What's left of a cut piece is of the same kind, keeps its outer end, has its cut end rounded as the rule
  says, and is no steeper.
- A ravine is dug just when it lies from 0 to 480, is at least 6 wide, takes away some ground, and leaves
  the scene within the limits. For a new Ground or Hill, it's only tested that an allowed one is accepted.
- Moving or resizing a piece, or placing one that isn't ground, changes no other piece.
- Every puzzle needs ink, and has an answer that fits its inkwell and earns three stars. The page checks
  that by walking each puzzle as it's made or read, and it's proved that no puzzle can skip the check.
- A scene can be sent just when the rule under Sending says, and its puzzle has that land, that ink as its
  answer, and that allowance and inkwell. That the link brings a friend the same puzzle is only tested.
- The shelf has at most 20 scenes. It turns one away only when it's full, and is then unchanged. A new
  scene has no ink and no stars.
- A puzzle that's already on the shelf is never turned away, and keeps its ink and stars. That it's
  recognized whatever order its pieces were placed in isn't proved.
- Adding, editing, deleting or earning stars in one scene of the shelf leaves its others as they were. An
  edit is saved just when it began from the saved land and ink, and never changes a puzzle's land.
- Putting back an overwritten puzzle shelves it unless it's there already, its id has been deleted or is in
  use, or the shelf is full, and changes no other scene. That a tab does so when it should is only tested.
- Your own scenes have no stars, and a puzzle's are never lowered.

**The light table** (tags.stet)

- No spot that's chosen for a lap's number is on the "Home" mark. That the numbers and the mark are
  painted at those spots is only tested.

**The page** (app.stet, state/studio.stet, paint/ink.stet)

- The functions that save land and ink, save stars, and add to the shelf or put back a puzzle change nothing
  while a link is being watched. Nothing else writes to storage, but for deleting a scene, opening one, and
  turning the music on or off. When the watching begins and ends is only tested.
- Delete removes a scene only after a question has been answered with a yes. But a saved scene that can't
  be read is dropped with no question, and no message.
- Labeling a line writes one label, for that line's slope, or none if the line is gentle and takes less
  than 30 of ink. That every line is labeled, and that the angle and its wording are right, are only tested.

Otherwise the proofs stop at the edge of rules/. They don't say that the page hands the rules the right
values, or what it paints with their answers.

Most of the code, including the reading of a puzzle, is only tested not to panic. Reading a link to one of
the eight scenes, and making a belt from saved numbers, are proved never to, short of trillions of strokes.
`stet prove` notes that two lemmas say nothing of coordinates so large that they overflow, which no stroke
can have.

## What's checked as it runs

That a scene has a lap, that it starts on the ground and has ground at its cottage, that its answer is
made of strokes, that a copy of it keeps to the Workshop's limits, that a new scene's id isn't in use, and
that erasing takes no ink. Each would panic if it were false. So would a sum that
overflows.

## What's only tested

- How a scene's features become blocks of land, and how fast a fall gathers speed.
- That he's said to fall into the ravine just when he's shown sinking out of sight, unless he hit ink.
- What's painted, by sample pixels: ink on the light table, the cards and the stage, the line that stops
  him on a late lap, a bank and a gatehouse, his doorstep, the walker and a lantern.
- That a line's angle is within 35° just when it's gentle. The test tries every slope that fits on the
  belt. A label's words are tested, and two labels' figures are counted on the canvas by their width.
- That a gesture on any copy has the same effect, and changes only the stroke that it took hold of. A
  stroke is stored only once, so its copies can't differ, but finding it from a pointer is tested.
- That the eraser takes one stroke on a click and all that it crosses on a sweep, and that a corner never
  pulls on the end or knot in hand so as to make a gentle stroke steep.
- That Erase, Move and Bend reach as far from a line of any length, and that the brush keeps a corner
  near either end of its stroke, and drops a flick.
- Writing a belt's numbers as a link or as JSON, and reading them back, and that a bad count of stars
  reads as 0.
- Writing a puzzle as a link, and the shelf as JSON, and reading them back. That damage to one scene's
  save costs no other, and that the shelf and the eight scenes leave each other alone.
- That the Workshop's other edits do what they say, that he walks a copy as he walks its original, and what
  a drag, a finger or the nib makes of a piece or a ravine.
- That digging or laying ground leaves the ink alone and is one step of Undo, and what's shown during the drag.
- That links which are opened together are all shelved, or their tabs say why not. The test passes the tabs'
  saves around late, in a dozen drawn orders.
- That leaving the title moves no button, field or canvas, at three widths.
- That a friend's ink can't be edited, the ways that watching ends, and that other tabs don't disturb it.
- That each of the eight scenes needs ink, and can be drawn on the page for three stars.
- That stars are given only when a show is played to its end.
- The page itself: its words and figures, including the displayed limits, the crank, interrupted
  gestures, undo, saving, two tabs, links and narrow screens.
- Which notes the music box picks. No test listens to the sound.

## The code

| In site/src | |
|-|-|
| rules/ | The belt, the walker, the scenes, the Workshop and the gestures, as plain values with no vars or views |
| paint/ | The pictures, each a function of those values |
| state/ | The scene and its ink, the workbench, the gesture in hand, and the crank's position |
| views/ | The markup and its handlers |

The page uses Stet's look, icons, tabs, dialog, menus, toasts, tooltips, shortcuts and extra/undo. It
leaves out extra/zoomable and extra/gestures, since the belt is always shown whole and a drag on it draws.
It leaves out extra/data_table and extra/sortable, since the shelf is a gallery of pictures in the order
that they came, and a lap's pieces are a row of buttons. A refused edit's reason is shown beside its
controls, and not in a toast, which would cover them.

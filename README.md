# The Scroll Comes Around

This is a drawing puzzle in a hand-cranked paper theater. A walker has to cross a long landscape, but you can
ink only a short, clear belt that loops in front of it. The bridge that you draw for the first ravine comes
around on every lap, perhaps as a bar across a doorway. There are eight scenes of three to five laps, and a
Workshop where you build your own and send them to friends as puzzles.

## Run it

The game is a web page written in Stet, whose pages are experimental. It has been tried only in Chromium.

    stet run --watch    # serves it at http://127.0.0.1:8080
    stet prove          # proves the claims
    stet test           # runs the tests, some of them in Chromium
    stet release        # writes the site to site/dist

## Solve the first scene

1. Open the page, and find the light table, where the three laps are stacked in their own colors. Dots show
   the way that he'll go, and the verdict says "On lap 1, he falls into the ravine."
2. Drag a level line from the left edge of the green ravine to the right edge of the blue one. To do that by
   keyboard, tab to the light table, and press Left 7 times, Down 5 times, Enter, Right 16 times and Enter.
3. The page now says "He gets home, with 3 of 3 lanterns lit." and "Ink 160 of 320". Press Play, or turn the
   crank, and you earn three stars when the show ends.

You can watch that answer at <http://127.0.0.1:8080/?show=ravine~170.100.330.100>. In any scene, a lap's card
brings that lap to the front, Hint gives a nudge or pencils in an answer, and "How to play" lists the keys.

## The rules

The belt's rules and his limits are the same on every lap of every scene, and the page displays the limits.

### The belt

- Every stroke repeats at exactly the belt's length of 480 units, and editing one copy edits them all. Ink
  lies before the start too, so a stroke on the seam can stop him before he sets out.
- You draw on the light table or the stage, with a mouse, a finger or the keyboard. The tools are Line, Brush,
  Move, Bend and Erase.
- A belt holds no more ink than its scene allows, every stroke takes at least 6, and no part of one is a dot.
  That holds wherever the ink comes from, so a link that breaks it is refused.
- The brush smooths away a flick within 9 of either end of a stroke, but keeps a corner that the stroke comes
  back to. The eraser goes on erasing beyond the light table's edge.

### The walker

- He walks slopes of up to 35°, steps up as much as 6, drops off ends as far as 60, and needs 36 of headroom.
- A step is measured from his previous spot, so a slope's own rise counts toward it. A ramp that ends just 6
  under a cliff's top stops him.
- A steep slope stops him whether it goes up or down, and so does any line between a step's height and the top
  of his hat.
- Nothing that stays under his feet or over his hat stops him, on a hill or on the level, except a steep way
  down with nothing gentle to carry him over it. A steep way down is one that he's standing on. If he's
  already dropping, a steep slope stops him only by touching him.
- He keeps moving forward as he drops, so he can cross a small gap. If he hits something in the air, the
  journey ends there. If that's land, and there's nothing beneath him, he falls into the ravine.
- The verdict names ink that he hits, unless he hits land at the same time. It calls a steep hill that he
  won't go down "a cliff", and blames an obstacle at the very start of a lap on the lap before.

### Home and stars

- His doorstep is the level ground that his cottage stands on. The light table marks it "Home", and draws no
  lap's number over the mark.
- He's home at the first spot, from 430 to 479 of the last lap, where he's standing no more than 6 above his
  doorstep. Until then the usual limits apply. If he isn't home at 479, he passes over his cottage, and earns
  nothing.
- He lights a lantern that he passes if it's between his feet and 42 above them, so one beyond the spot where
  he's home stays dark. A lantern at 480 belongs to its own lap. With none, the verdict is just "He gets home."
- A show that's played to its end earns a star for getting home, a second for lighting every lantern too, and
  a third for doing both on little ink. Stars that are already saved are kept.
- Every scene and every puzzle needs ink, and its penciled answer earns three stars. That answer, or ink that's
  kept from a link, earns stars like any other ink.

### A friend's show

- Share copies a link to your show. It opens with the lights down, and asks nothing. Watching it never changes
  your ink or your stars, in any scene, and doesn't shelve its puzzle.
- The crank, the light table, the cards and Share work on the friend's ink, and nothing edits either belt. The
  verdict says "the ink", and not "your ink".
- "Back to my ink", a reload, or opening or adding a scene ends the watching, even if a full shelf refuses the
  new scene. Looking at the shelf, deleting from it, or another tab's save doesn't.
- "Keep this ink" makes the ink yours, and shelves its puzzle if you lack it. It asks first if that would
  replace other ink, which Undo then brings back. If there's no room, it says so, and the watching goes on.
- Both buttons bring the lights up and rewind the show, so kept ink has to be played again for its stars.

### Building a scene

A new scene is three laps of level ground at 100, or a copy of any scene's land, title and backdrop. Its belt is
empty, its inkwell is 600, and it earns no stars. Undo covers its land and its ink. An edit that would break a
rule here changes nothing, and says why.

- A scene has 2 to 5 laps. An added lap is level with the doorstep before it, and only the last can be taken
  away.
- A lap holds up to 12 pieces, which are level ground, hills, gatehouses, crags, brambles and lanterns. Each
  lies from 0 to 480 along, its heights are from 20 to 230, and all but lanterns are at least 6 wide.
- Pieces of ground may touch, but not overlap, so one can't be moved or resized into another.
- There's ground where he starts, and one level height of ground from 430 to 480 of the last lap. The ground at
  a cliff is its higher side, so higher ground that ends just at 430 is refused.
- A ravine takes away all of one lap's ground between its ends. It lies from 0 to 480, is at least 6 wide, and
  has to take away some ground, so a click digs nothing. It's dragged either way at any height, or typed in
  either order, and the tool stays in hand afterward.
- A new Ground or Hill also replaces the ground between its ends. Neither kind of cut changes another lap, any
  ink, a piece that isn't ground, or one that's wholly outside its span. Each is one step of Undo.
- Ground that's cut keeps what lies to either side, and those parts have to keep to these rules. A hill's cut
  end has the height that the hill had there, rounded toward that part's other end, so that it gets no steeper.
- During a drag, the land and the verdict show what letting go would do, and Escape drops it. A dragged end is
  drawn to a nearby seam or corner of the ground, but the keyboard's nib and typed figures are exact.
- A title has 1 to 40 Unicode code points, and can't be blank. Spaces that are typed at its ends are dropped.
- A title is saved or refused on Enter or as it's left, which moves nothing on the page and doesn't stop the
  show. So your own scene's heading keeps to one line while the lights are up, and other refusals go as the
  typing starts.
- A title's refusal stays until the title, the lap or the scene changes, or another refusal is shown.

### Puzzles and the shelf

- A scene can be sent just if its ink gets him home with every lantern lit, and an empty belt doesn't get him
  home. That ink is the puzzle's answer. The third star allows that much, rounded up to a multiple of ten, and
  the inkwell is twice the allowance, but 600 at most.
- A puzzle's link puts it on the shelf, or the page says why not. A link that breaks a rule is refused, and
  saves nothing. The reason that any link was refused stays on the page until it's dismissed.
- A puzzle keeps its own ink and stars, and its land can be copied but not edited. Your own puzzle's link
  shelves it beside the scene that it's from.
- Two puzzles are the same if they have the same title, backdrop, pieces and answer, whatever order the pieces
  were placed in.
- The shelf holds 20 scenes. A full one adds nothing, drops nothing, and says so. A puzzle that found it full
  doesn't take room that's made later until you press "Try again".
- Deleting a scene asks first, and takes its ink and stars too. Building, opening or deleting one scene never
  changes another's land, ink or stars.

### Saves and tabs

- Your ink, stars and shelf are kept in the browser, and old links and saves still work. But a saved puzzle
  that now needs no ink, or whose answer leaves him too high at his door, is left off the shelf with no message.
  So is any scene whose land or answer is unreadable or breaks a rule.
- Other damage costs only its own scene, and as little of that as it can. A bad stroke costs that stroke, a
  belt that needs more ink than there is loses it all, and a count of stars that isn't 0, 1, 2 or 3 reads as 0.
  A save that's no longer JSON at all can't be told apart into scenes.
- Tabs share all of this. When one changes a scene, the others drop their Undo and any stroke in hand for that
  scene. A tab that slept through the change drops its next edit, and shows the newer work. A tab whose scene
  is deleted goes to the shelf.
- Puzzle links that are opened together are each shelved once, while there's room, and each tab shows its own,
  even after a reload.
- **If two tabs save at the same moment, one's change can be lost,** since a browser has no lock on its
  storage. A tab puts back the puzzle that it has just shelved, as long as it stays open, but not an edit, a
  star or a deletion.

## What's proved

These hold for every input. The files are in site/src/rules, except for the page's.

**The belt** (belt, line, notation). He meets every line at each whole number of belt lengths from where it was
drawn, at its true height rounded down to a hundredth, and meets no other ink. Steep and upright lines have no
gaps, and the copies that are handed to the painter are just those that he meets. A stroke is the same whichever
lap it's drawn on, and a line is gentle just when it rises or falls by no more than 7 in 10. A line takes its
length in ink, rounded up. Every belt keeps to its inkwell and to the limits on strokes. One from a link or a
save has its scene's inkwell, which no gesture changes, and any belt that fits comes back unchanged from the
numbers that it's saved or sent as.

**The walker** (walker, walker_lemmas). In each stride of one unit, he walks on, lands, crumples, drops or is
blocked just as his rules and limits say. He never passes through anything, or rises by more than a step. He
follows a gentle line wherever nothing is in his way. A steep line stops him or leaves him alone just as
described above, and so does a steep hill that stays under his feet.

**The journey** (journey, landscape, scene, tags). He's set down on the highest ground at the start, and every
stride follows that one rule, over all the land and ink that's there. The journey ends only where that rule
stops him, at home, or at 479 of the last lap. Being home, lighting a lantern and counting stars follow their
rules, and he's found to have nothing beneath him just when nothing is there. No spot that's chosen for a lap's
number is on the "Home" mark.

**Building** (plan, cutting, refusals). Every built scene keeps to the limits, wherever it came from, and a
title and laps are refused only if they break them. A ravine is dug just when its rules allow. Each cut leaves
the ground as described, and no edit to a piece changes another lap. Moving or resizing a piece, or placing one
that isn't ground, changes no other. Saving or refusing a title takes away no other refusal.

**Puzzles** (puzzle). A scene can be sent just when its rule says, and gets that land, answer, allowance and
inkwell. The page checks that a puzzle needs ink and that its answer earns three stars by walking it, each time
that one is made or read. It's proved that no puzzle can skip that check.

**Saving** (progress, shelf). An edit is saved just when it began from what's saved, and never changes a
puzzle's land. Saving one scene leaves the others alone, stars are never lowered, and your own scenes have none.
The shelf has at most 20 scenes, adds each with no ink or stars, and turns one away only when it's full. A puzzle
that's already there keeps its ink and stars. Putting back an overwritten puzzle shelves it unless it's there
already, its id is deleted or in use, or the shelf is full. These proofs cover one tab at a time, and stop
short of the browser's storage.

**The page** (app, state/saves, paint/ink). The functions that save land, ink and stars, or add to the shelf,
change nothing while a show is being watched. Nothing else writes to storage, except to delete a scene, remember
which is open, or turn the music on or off. Delete removes a scene only after a yes. Labeling a line writes one
label with its slope, or none if it's gentle and takes less than 30 of ink.

Reading a link to one of the eight scenes, and making a belt from their saved numbers, never panic, short of
trillions of strokes. `stet prove` notes that two lemmas say nothing of figures so large that they overflow,
which no stroke or walker can have.

## What's only tested

The proofs don't say that the page hands the rules the right values, or what it does with their answers. So
these are only tested:

- The page's words, figures, controls and layout are read back in a browser, and its pictures by sample pixels.
  That includes which reason a refusal gives and when it goes, a label's angle, Undo, when watching begins and
  ends, that a friend's ink can't be edited, and that stars wait for the end of the show.
- Tests cover how pieces become solid land, how fast a fall gathers speed, and that he's said to fall into the
  ravine just when he's shown sinking. Each of the eight scenes is shown to need ink, and is solved on the page.
- Each tool is tried on any copy of a stroke, and on pieces and ravines. That an allowed Ground or Hill is
  accepted, that cuts leave the ink alone, and that the Workshop's other edits do what they say, are tested too.
- Links and saves are written, read back and damaged. Tests show that a link brings a friend the same puzzle,
  whatever order its pieces were placed in, and that the shelf and the eight scenes leave each other alone.
- Two tabs are tried hearing and missing each other's saves, and links are opened together in a dozen drawn
  orders.
- The music box's notes are tested, but no test listens to the sound.

Most of the code, including the reading of a puzzle, is only tested not to panic. As it runs, it checks that a
scene has a lap and ground at both ends, that its answer is made of strokes, that a copy keeps to the Workshop's
limits, that a new id isn't in use, that erasing takes no ink, and that no sum overflows.

## Finding your way in the code

| In site/src | What's there |
|-|-|
| app.stet | This is the page. As it arrives, it opens the last scene, and then any link. |
| rules/ | These are plain values and functions, with their claims. A `Piece` is what the page calls one, and a `Solid` is what a line or a block of land takes up at one spot. |
| state/ | Start at `studio.current`, which is the scene that is on. Each file's first line says what it keeps. |
| paint/ | Each picture is a function of the rules' values. |
| views/ | This is the markup with its handlers, and the page's tests, which are named by subject. |

A rule's tests are beside it. Page tests share helpers.tests, and sample belts and scenes are in
rules/samples.tests.

The page uses Stet's look, icons, tabs, dialog, menus, toasts, tooltips, shortcuts and extra/undo. It leaves out
extra/zoomable and extra/gestures, since the belt is always shown whole and a drag on it draws. It leaves out
extra/data_table and extra/sortable, since the shelf is a gallery of pictures in the order that they came, and
a lap's pieces are a row of buttons. A refused edit's reason is shown beside its controls, and not in a toast,
which would cover them.

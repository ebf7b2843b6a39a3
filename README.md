# The Scroll Comes Around

A drawing puzzle in a hand-cranked paper theater. A walker has to cross a long landscape, but you can
ink only a short, clear belt that loops in front of it. The bridge that you draw for the first ravine
comes around on every lap, perhaps as a bar across a doorway. There are eight scenes, of three to five
laps.

- **Study** the laps on the light table, where they're stacked in their own colors. Dots show the way
  that he'll go, and change as you draw. Click a lap's card to bring it to the front.
- **Draw** on the light table, or on any copy on the stage, with Line, Brush, Move, Bend and Erase. A
  mouse, a finger or the keyboard will do. "How to play" lists the keys.
- **Turn the crank,** either way, or press Play. A show that's played to its end earns a star for
  getting home, a second for lighting every lantern too, and a third for doing both on little ink.

Your ink and stars are kept in the browser, and Share copies a link to your show. Hint gives a nudge,
and can pencil in an answer.

It's written in Stet, whose pages are experimental. It has been tried only in Chromium.

    stet run --watch    # serves it at http://127.0.0.1:8080
    stet prove          # proves the claims
    stet test           # runs the tests, some of them in Chromium
    stet release        # writes the site to site/dist

## The rules

1. Every stroke repeats at exactly the belt's length, which is 480 units.
2. Editing one copy of a stroke edits them all.
3. The walker climbs gentle slopes, drops off ends, and stops at steep slopes.
4. His limits are displayed, and are the same on every lap: slopes of 35°, steps of 6, drops of 60, and
   36 of headroom.
5. A belt holds no more ink than its scene allows, even if it comes from a link or from storage.

The brief left some things open, and they're decided like this:

- A steep line stops him whether it goes up or down, and any line between a step's height and the top
  of his hat is a wall. Ink that's underground or overhead does no harm.
- He keeps moving forward as he drops, so he can cross a small gap. If he hits something in the air,
  the journey ends there.
- Ink lies before the start too, so a stroke over the seam can block his very first step.
- A penciled answer, or a friend's link, earns stars like any other ink.

## What's proved

- The ink that he meets is the same at any two places that are a whole number of belt lengths apart,
  and each line's copy there is exactly that line. (rules/belt.stet)
- A line counts as gentle just when it isn't upright, and rises or falls by no more than 7 in 10.
  (rules/line.stet)
- No stride leaves anything solid between his feet and the top of his hat, lifts him by more than a
  step, or takes him down through a gentle surface. He stands only on gentle surfaces, and only after
  a drop that's within the limit. While he's walking, he always takes a gentle surface that's in reach
  and has headroom. (rules/walker.stet)
- Every stride of every lap follows that one rule, and the journey ends only at home or where the rule
  stops him. (rules/journey.stet)
- No belt holds more ink than its inkwell. (rules/belt.stet)
- Stars follow the three goals, and neither new ink nor a worse show lowers a scene's best.
  (rules/scene.stet, rules/progress.stet)

The claims are about calls that return, and say nothing about what's painted.

## What's only tested

- Working out a line's height and length, the land's shape, and whether he passes a lantern.
- Gathering the land and every stroke's copies into the column that he steps into. The copies are
  compared with ones that are laid out by hand.
- That a line's displayed angle is within 35° just when it's gentle. The test tries every slope that
  fits on the belt.
- That a gesture on any copy has the same effect. A stroke is stored only once, so its copies can't
  differ, but finding it from a pointer is tested.
- That each scene needs ink, and can be drawn on the page for three stars.
- The page itself: its words and figures, sample pixels of each canvas, the crank, interrupted
  gestures, undo, saving, two tabs, links and narrow screens.
- Which notes the music box picks. No test listens to the sound.

## The code

| In site/src | |
|-|-|
| rules/ | The belt, the walker, the scenes and the gestures, as plain values with no vars or views |
| paint/ | The pictures, each a function of those values |
| state/ | The scene and its ink, the gesture in hand, and the crank's position |
| views/ | The markup and its handlers |

The page uses Stet's look, icons, tabs, dialog, toasts, tooltips, shortcuts and extra/undo. It leaves
out extra/zoomable and extra/gestures, since the belt is always shown whole and a drag on it draws.

// Belts and scenes that several files' tests work with.
import ./belt { Belt }
import ./notation { Drawing, belt_from }
import ./piece { Piece }
import ./plan { Plan }

// Unless it's given an inkwell, the belt has more ink than any test needs.
pub fn belt_of(drawing: Drawing, inkwell: Size = 9999) -> Belt {
  belt_from(drawing, inkwell) else panic("these aren't strokes, or they take too much ink")
}

// "Two Gaps" has a ravine on each of its first two laps, and one bridge from 100 to 223 crosses
// both. Its lantern hangs at this height, and these pieces are added to lap 3.
pub fn two_gaps(lantern: Int = 125, extras: List<Piece> = []) -> Plan {
  plan.plan_of("Two Gaps", :morning, [
    [:flat(0, 100, 100), :flat(180, 480, 100)],
    [:flat(0, 150, 100), :flat(223, 480, 100), :lantern(200, lantern)],
    [Piece.flat(0, 480, 100)] + extras,
  ])
}

// The same scene with that bridge as its answer, as it's written in a link.
pub const two_gaps_code = "54776f2047617073_morning_lap-g.0.100.100-g.180.480.100"
  + "_lap-g.0.150.100-g.223.480.100-l.200.125_lap-g.0.480.100_100.100.223.100"

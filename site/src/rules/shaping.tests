fn meadow() -> Plan {
  plan.plan_of("Meadow", :noon, [
    [:flat(0, 480, 90)],
    [
      :flat(0, 100, 100), :hill(100, 200, 100, 130), :flat(300, 400, 120), :brambles(330, 338, 120),
      :doorway(20, 80, 150), :lantern(350, 124),
    ],
    [:flat(0, 480, 110)],
  ])
}

// What a mouse proposes on the second lap, by way of these points.
fn drag(
  path: [(Int, Int)],
  tool: LandTool = :arrange,
  chosen: Int? = none,
  pull: Int = 4,
) -> Edit? {
  points = path.map(((x, y)) => Point { x, y })
  var shaping = try begin(meadow(), 1, tool, chosen, points[0], 8, pull)
  for point in points[1..] { shaping.follow(point) }
  shaping.proposed()
}

fn placing(piece: Piece) -> Edit? { :place(1, piece) }
fn making(index: Int, piece: Piece) -> Edit? { :reshape(1, index, piece) }

test "a drag places a piece from either end, and a click places one of a usual size" {
  expect drag([(260, 160), (220, 180)], tool: :place(:crag)) == placing(:crag(220, 260, 160))
  expect drag([(260, 160), (220, 180)], tool: :place(:hill)) == placing(:hill(220, 260, 180, 160))
  expect drag([(250, 60), (251, 61)], tool: :place(:flat)) == placing(:flat(225, 275, 60))
  expect drag([(10, 60), (99, 101)], tool: :place(:lantern)) == placing(:lantern(99, 101))
}

test "ends are drawn to the ground's corners and the seams, but the keyboard's nib is exact" {
  expect drag([(197, 132), (303, 118)], tool: :place(:hill)) == placing(:hill(200, 300, 130, 120))
  expect drag([(402, 112), (484, 112)], tool: :place(:flat)) == placing(:flat(400, 480, 110))
  expect drag([(402, 112), (484, 112)], tool: :place(:flat), pull: 0)
    == placing(:flat(402, 484, 112))
  expect drag([(380, 60), (458, 60)]) == making(2, :flat(380, 480, 120))
}

test "a piece is resized by an end, and moved by the rest of it" {
  expect drag([(400, 120), (430, 150)]) == making(2, :flat(300, 430, 120))
  expect drag([(301, 40), (271, 40)]) == making(2, :flat(270, 400, 120))
  expect drag([(200, 130), (220, 150)]) == making(1, :hill(100, 220, 100, 150))
  expect drag([(50, 200), (170, 210)]) == making(4, :doorway(140, 200, 160))
  expect drag([(334, 130), (364, 132)]) == making(3, :brambles(360, 368, 120))
  expect drag([(352, 119), (362, 149)]) == making(5, :lantern(360, 154))
  expect drag([(50, 80), (56, 30)]) == making(0, :flat(0, 100, 50))
  expect drag([(250, 100)]) is none
}

test "where two ends meet, the chosen piece's is taken" {
  expect drag([(102, 100), (82, 100)], chosen: 0) == making(0, :flat(0, 80, 100))
  expect drag([(98, 100), (118, 100)], chosen: 1) == making(1, :hill(120, 200, 100, 130))
}

fn digging(from: Int, to: Int) -> Edit? { :dig(1, Span(from, to)) }

test "a ravine is dragged either way and at any height, and its ends are drawn like a piece's" {
  expect drag([(20, 100), (60, 100)], tool: :dig) == digging(20, 60)
  expect drag([(60, 280), (20, -10)], tool: :dig) == digging(20, 60)
  expect drag([(483, 200), (297, 200)], tool: :dig) == digging(300, 480)
  expect drag([(483, 200), (297, 200)], tool: :dig, pull: 0) == digging(297, 483)
}

test "a finger's tap digs nothing though it slips, but a drag can come back to be as narrow" {
  expect drag([(40, 100), (52, 100)], tool: :dig, pull: 15) == digging(40, 40)
  expect drag([(40, 100), (70, 100), (52, 100)], tool: :dig, pull: 15) == digging(40, 52)
}

type Along = Int where -40 <= it <= 520
type Up = Int where -15 <= it <= 285
type Slip = Int where -4 <= it <= 4

test "a click that slips moves nothing" (x: Along, y: Up, dx: Slip, dy: Slip) {
  change = drag([(x, y), (x + dx, y + dy)]) else return
  expect meadow().edited(change) == meadow()
}

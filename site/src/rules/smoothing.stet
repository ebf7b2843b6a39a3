// Takes the wobble out of a freehand trail, by the method of Ramer, Douglas and Peucker.
import ./line { Line, Point }

const wobble = 3.0
const hook = 9.0

// A hand flicks as it lands and lifts, and an end may have jumped to a magnet. Either would leave a
// tiny steep hook, so the trail is ignored until it first leaves its start, and once it has last
// come close to its end.
pub fn brushed(trail: [Point], end: Point) -> List<Point> {
  start = trail[0]
  first = trail.find_where(point => point.distance_to(start) > hook) else return [start, end]
  rest = trail[first..]
  last = rest.find_last_where(point => point.distance_to(end) > hook) else return [start, end]
  smoothed([start] + rest[..last + 1] + [end])
}

// Keeps the ends, and as few points between as leave the whole trail within `wobble` of the result.
fn smoothed(trail: [Point]) -> List<Point> {
  if trail.size <= 2 { return trail }
  chord = Line(trail[0], trail[trail.size - 1])
  var furthest = 1
  for i in 2..trail.size - 1 {
    if chord.distance_to(trail[i]) > chord.distance_to(trail[furthest]) { furthest = i }
  }

  if chord.distance_to(trail[furthest]) <= wobble { return [trail[0], trail[trail.size - 1]] }
  smoothed(trail[..furthest + 1]) + smoothed(trail[furthest..])[1..]
}

// Takes the wobble out of a freehand trail, by the method of Ramer, Douglas and Peucker.
import ./line { Line, Point }

const wobble = 3.0

// Keeps the ends, and as few points between as leave the whole trail within `wobble` of the result.
pub fn smoothed(trail: [Point]) -> List<Point> {
  if trail.size <= 2 { return trail }
  chord = Line(trail[0], trail[trail.size - 1])
  var furthest = 1
  for i in 2..trail.size - 1 {
    if chord.distance_to(trail[i]) > chord.distance_to(trail[furthest]) { furthest = i }
  }

  if chord.distance_to(trail[furthest]) <= wobble { return [trail[0], trail[trail.size - 1]] }
  smoothed(trail[..furthest + 1]) + smoothed(trail[furthest..])[1..]
}

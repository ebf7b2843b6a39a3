// Turns a journey into a show. The crank's position is the only clock, so the show can be wound
// backward as well as forward.
import math { pi }
import ./journey { Journey }
import ./walker { fine }

// After the scroll stops, this much more cranking plays out the ending.
const finale = 110.0

// He is drawn this far back from what stopped him, so that his nose isn't in it.
const recoil = 8.0

pub type Manner = walking | falling | puzzled | flattened | cheering
pub data Pose { x: F64, y: F64, manner: Manner, beat: F64 }

pub fn show_length(walked: Journey) -> F64 { F64(walked.end()) + finale }

// How far the scroll has moved when the crank is at `position`.
pub fn scrolled_at(walked: Journey, position: F64) -> F64 { position.clamp(0.0, F64(walked.end())) }

pub fn pose_at(walked: Journey, position: F64) -> Pose {
  end = F64(walked.end())
  if position <= end { return on_path(walked, position) }
  last = on_path(walked, end)
  time = (position - end) / finale
  mishap = walked.mishap else return cheer(last, time)
  match mishap {
    :lost => Pose { ..last, beat: position }
    :crumpled(landing, _) => Pose { ..last, y: in_units(landing), manner: :flattened, beat: time }
    :overshot => {
      if last.manner == :falling { return slide_down(last, walked.floor, time) }
      Pose { ..last, manner: :puzzled, beat: time }
    }
    :blocked(_) => {
      back = end - recoil * min(time * 6.0, 1.0)
      if last.manner == :falling {
        return slide_down(Pose { ..last, x: back }, walked.floor, time)
      }

      step_back = on_path(walked, back)
      Pose {
        ..if step_back.manner == :walking { step_back } else { last },
        manner: :puzzled,
        beat: time,
      }
    }
  }
}

fn in_units(height: Int) -> F64 { F64(height) / F64(fine) }

fn on_path(walked: Journey, position: F64) -> Pose {
  x = scrolled_at(walked, position)
  behind = x.floor().to_int_clamped(0, walked.end())
  (here, next) = (walked.path[behind], walked.path[min(behind + 1, walked.end())])
  y = in_units(here.feet) + in_units(next.feet - here.feet) * (x - F64(behind))
  Pose { x, y, manner: if here.is_standing() { :walking } else { :falling }, beat: x }
}

// If he's stopped in the air, he comes to rest on the floor.
fn slide_down(from: Pose, floor: Int?, time: F64) -> Pose {
  rest = floor.map(in_units) else -60.0
  y = from.y - 900.0 * time * time
  if y > rest { Pose { ..from, y } } else { Pose { ..from, y: rest, manner: :puzzled, beat: time } }
}

fn cheer(from: Pose, time: F64) -> Pose {
  Pose { ..from, y: from.y + 9.0 * (time * 3.0 * pi).sin().abs(), manner: :cheering, beat: time }
}

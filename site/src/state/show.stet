// Where the crank is, and the motor that turns it for those who'd rather watch.
import ./music_box
import ./saves
import ./studio
import ../rules/line { nearest }
import ../rules/pose
import ../rules/tune

const units_a_second = 105.0

pub var position = 0.0
pub var is_playing = false

// With the house lights down, the theater fills the page and the drawing things are put away.
pub var are_lights_up = true

pub live length = pose.show_length(studio.walked)
pub live is_over = @position >= @length
pub live scrolled = pose.scrolled_at(studio.walked, @position)
pub live posed = pose.pose_at(studio.walked, @position)

fn wind_by(units: F64) {
  from = nearest(@position)
  @position = (@position + units).clamp(0.0, @length)
  music_box.play(tune.notes_between(studio.scene.land, studio.walked, from, nearest(@position)))
  if @is_over {
    pause()
    saves.award(copy studio.current, studio.stars)
  }
}

// A hand on the crank takes over from the motor.
pub fn crank_by(units: F64) {
  pause()
  wind_by(units)
}

pub fn set_house_lights(is_up: Bool) { @are_lights_up = is_up }

pub fn pause() { @is_playing = false }

// Stops with this much of the scroll gone by, or else as far as the walker gets.
pub fn stop_at(scrolled: F64) {
  pause()
  @position = pose.scrolled_at(studio.walked, scrolled)
}

pub fn rewind() {
  pause()
  @position = 0.0
}

pub fn play_or_pause() {
  if @is_over { rewind() }
  @is_playing = not @is_playing
}

task motor {
  run while @is_playing

  var last_frame = await Window.next_frame()
  loop {
    now = await Window.next_frame()

    // A hidden tab gets no frames, so a long gap counts as a short one.
    wind_by(units_a_second * min(now - last_frame, 250.0) / 1000.0)
    last_frame = now
  }
}

// The scene that is on, the ink on its belt, and the journey that they make.
import ../rules/belt { Belt }
import ../rules/journey { travel }
import ../rules/pose
import ../rules/scenes

pub live scene = scenes.all[0]
pub live inked = Belt(@scene.inkwell)
pub live walked = travel(@scene.land, @inked)
live floor = @walked.floor_at_end(@scene.land, @inked)
pub live ending = pose.pose_at(@walked, @floor, pose.show_length(@walked))

// The lap that has been brought to the front of the light table, if any.
pub var lap_in_front: Int? = none

pub fn toggle_lap(lap: Int) {
  @lap_in_front = if @lap_in_front == lap { none } else { lap }
}

// The scene that is on, the ink on its belt, and the journey that they make.
import ../rules/belt { Belt }
import ../rules/journey { travel }
import ../rules/scenes

pub live scene = scenes.all[0]
pub live inked = Belt(@scene.inkwell)
pub live walked = travel(@scene.land, @inked)

// The choice of scenes, and the stars that each can earn.
import icons { Icon }
import widgets/tabs
import ./workshop
import ../rules/scenes
import ../state/friends_show
import ../state/hand
import ../state/saves
import ../state/show
import ../state/studio

// The Workshop's tab comes after the scenes'.
const workshop_tab = scenes.all.size
const tab_indexes: List<Int> = List.filled_by(workshop_tab + 1, index => index)

// A scene with no ink yet has nothing to watch, so the lights come up.
fn go_to(index: Int) {
  studio.open_scene(index)
  if studio.inked.strokes.is_empty() { show.set_house_lights(is_up: true) }
}

pub view SceneTabs() {
  <tabs.Tabs
    id="scenes"
    aria-label="Scenes"
    items={tab_indexes}
    selected={
      if studio.current is :numbered(index) and not studio.is_at_shelf {
        index
      } else {
        workshop_tab
      }
    }
    on.select={if value == workshop_tab { workshop.visit() } else { go_to(value) }}
  >
    view label(index) {
      if index == workshop_tab {
        // A selected tab isn't selected again, but this one should still lead back to the shelf.
        <span class="ticket" role="presentation" on.click={workshop.visit()}>
          <Icon name={icons.hammer}/><small>"Workshop"</small>
        </span>
      } else {
        <span class="ticket" data-tip={scenes.all[index].title}>
          <span class="sr-only">"Scene "</span>
          "{index + 1}"
          <Stars count={saves.best_stars[index]}/>
        </span>
      }
    }
  </tabs.Tabs>
}

pub view Stars(count: Int) {
  <span class="stars" role="img" aria-label={count.with_noun("star", "stars")}>
    for star in 1..=3 { <span class.earned={star <= count}>"★"</span> }
  </span>
}

// What the belt would earn as it stands. Each star needs the ones before it.
pub view Goals() {
  live stars = studio.scene.stars(hand.inked, hand.rehearsal)

  <ol class="goals" aria-label="Goals">
    <Goal is_met={@stars >= 1}>"Get him home"</Goal>
    <Goal is_met={@stars >= 2}>"with every lantern lit"</Goal>
    <Goal is_met={@stars >= 3}>"on {studio.scene.thrifty_ink} ink or less"</Goal>
  </ol>
}

view Goal(is_met: Bool, children: view()) {
  <li class.met={is_met}>
    if is_met { "★ " } else { "☆ " } children()
  </li>
}

// The card that comes down over the stage once he has been cranked all the way home.
pub view CurtainCall() {
  live remark = match studio.stars {
    _ if friends_show.is_on => "These stars are your friend's."
    _ if studio.is_own_scene => "Your own scenes earn no stars."
    3 => "Every lantern lit, and no ink wasted."
    2 => "Could you do it on {studio.scene.thrifty_ink} ink?"
    else => "He left a lantern dark."
  }

  if show.is_over and studio.walked.is_home() {
    <div class="curtain-call" role="status">
      if not studio.is_own_scene { <Stars count={studio.stars}/> }
      <h3>
        if studio.stars == 3 and not studio.is_own_scene { "Bravo!" } else { "Home at last" }
      </h3>
      <p>{@remark}</p>
      match studio.current {
        :numbered(index) if index + 1 < scenes.all.size => {
          <button class="primary" on.click={go_to(index + 1)}>
            "Next scene"<Icon name={icons.arrow_right}/>
          </button>
        }
        :numbered(_) => {
          <p>
            <b>"The end. You have {saves.best_stars.sum()} of {3 * scenes.all.size} stars."</b>
          </p>
        }
        else => {
          <button class="primary" on.click={workshop.visit()}>
            "To the shelf"<Icon name={icons.arrow_right}/>
          </button>
        }
      }
    </div>
  }
}

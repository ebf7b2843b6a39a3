// The Workshop's shelf, with the player's own scenes and their friends' puzzles.
import icons { Icon }
import widgets/dialog
import widgets/menus
import widgets/toasts
import ./easel { Easel, Surface }
import ./playbill { Stars }
import ../paint/stage
import ../rules/journey { travel }
import ../rules/plan { Plan }
import ../rules/report
import ../rules/scenes
import ../rules/shelf { Entry }
import ../state/bench
import ../state/friends_show
import ../state/hand
import ../state/saves
import ../state/show
import ../state/studio

pub fn visit() {
  hand.cancel()
  show.pause()
  studio.visit_shelf()
}

pub fn say_shelf_is_full() { toasts.show(report.shelf_is_full, kind: :error) }

fn build(planned: Plan) {
  friends_show.stop()
  if not studio.open_new(planned) { return say_shelf_is_full() }
  bench.start_building()
  show.set_house_lights(is_up: true)
}

fn open(id: Str) {
  studio.open_shelved(id)
  show.set_house_lights(is_up: true)
}

action ask_to_delete(id: Text, title: Text) {
  skip if running

  is_wanted = await dialog.confirm(
    "Delete “{title}”?",
    detail: "Its land, its ink and any stars go with it. This can't be undone.",
    accept: "Delete",
    decline: "Keep it",
    is_destructive: true,
  )
  if is_wanted { saves.delete(id) }
}

pub view Workshop() {
  live entries = saves.shelved.entries

  <section class="workshop" aria-label="The Workshop" tabindex="-1">
    <header>
      <div class="billing">
        <h2>"The Workshop"</h2>
        <p>
          "Build scenes of your own, and send them to your friends as puzzles. Theirs are kept here too."
        </p>
      </div>
      <div class="row">
        <span class="muted room">"{@entries.size} of {shelf.capacity} scenes"</span>
        <menus.Menu>
          view label() { <Icon name={icons.copy_icon}/>"Copy one of the eight" }
          for index, original in scenes.all key index {
            <menus.MenuItem on.click={build(plan.copy_of(original))}>
              "{index + 1}. {original.title}"
            </menus.MenuItem>
          }
        </menus.Menu>
        <button class="primary" on.click={build(Plan())}>
          <Icon name={icons.plus}/>"New scene"
        </button>
      </div>
    </header>
    if @entries.is_empty() {
      <div class="bare-shelf">
        <Icon name={icons.hammer}/>
        <h3>"The shelf is bare"</h3>
        <p>"Start a new scene from level ground, or copy one of the eight and make it your own."</p>
      </div>
    } else {
      <ul class="shelf" aria-label="The shelf">
        for id, entry in @entries key id { <SceneCard id={id} entry={entry}/> }
      </ul>
    }
  </section>
}

view SceneCard(id: Str, entry: Entry) {
  var surface: Surface? = none
  live scene = entry.origin.scene()

  task repaint {
    restart on @surface?.pixels, @scene, entry.inked

    pen = @surface?.pen(stage.poster_width, stage.poster_height) else return
    stage.paint_poster(pen, @scene, entry.inked, travel(@scene.land, entry.inked))
  }

  <li>
    <button class="plain poster" aria-label="Open {@scene.title}" on.click={open(id)}>
      <Easel aria-hidden="true" surface={edit @surface}/>
      <b dir="auto">{@scene.title}</b>
    </button>
    <div class="row">
      if entry.origin is :sent(_) {
        <Stars count={entry.stars}/><small>"A friend's puzzle"</small>
      } else {
        <small>"Your own scene"</small>
      }
      <button
        class="ghost icon small end"
        aria-label="Copy {@scene.title}"
        data-tip="Copy its land"
        on.click={build(plan.copy_of(@scene))}
      >
        <Icon name={icons.copy_icon}/>
      </button>
      <button
        class="ghost icon small"
        aria-label="Delete {@scene.title}"
        data-tip="Delete"
        on.click={ask_to_delete(id, @scene.title)}
      >
        <Icon name={icons.trash_2}/>
      </button>
    </div>
  </li>
}

pub view BackToShelf() {
  <button
    class="ghost icon"
    aria-label="Back to the shelf"
    data-tip="Back to the shelf"
    on.click={visit()}
  >
    <Icon name={icons.arrow_left}/>
  </button>
}

import widgets/dialog
import widgets/tabs
import widgets/toasts
import widgets/tooltips
import ./state/bookmark
import ./state/friends_show
import ./state/links
import ./state/music_box
import ./state/saves
import ./state/show
import ./state/studio
import ./views/help { Help, Hint }
import ./views/laps { Laps }
import ./views/light_table { LightTable, Limits, Verdict }
import ./views/playbill { SceneTabs }
import ./views/sharing { Share, Watching }
import ./views/theater { Theater }
import ./views/workshop { BackToShelf, Workshop }

// Land, ink and stars are saved only by the first four, which do nothing while a link is being
// watched, and deleted only by the fifth, once the player has agreed.
claim never uses Storage.set except [
  saves.keep,
  saves.award,
  saves.add,
  saves.restore,
  saves.delete,
  bookmark.mark,
  bookmark.mark_if_linked,
  music_box.toggle,
]

claim before saves.delete(_) { dialog.confirm returned true }

// This runs before anything is drawn.
task arrive {
  studio.resume()
  links.open_address()
}

view Page() {
  <main
    class="house dark"
    class.lights-down={not show.are_lights_up}
    class.is-watching={friends_show.is_on}
    on.keydown={help.press_key(event)}
  >
    <header class="masthead">
      <h1>"The Scroll Comes Around"</h1>
      <SceneTabs/>
      <div class="row extras"><Hint/><Share/><Help/></div>
    </header>
    <Watching/>
    <tabs.Panel id="scenes" class="boards">
      if studio.is_at_shelf { <Workshop/> } else { <Scene/> }
    </tabs.Panel>
    <dialog.ConfirmDialog/>
    <toasts.ToastList/>
    <tooltips.Tooltips/>
  </main>
}

view Scene() {
  <div class="scene">
    <div class="heading">
      if studio.current is not :numbered(_) { <BackToShelf/> }
      <div class="billing" class.editable={studio.is_own_scene}>
        <h2 dir="auto">{studio.scene.title}</h2>
        <p>{studio.scene.story}</p>
      </div>
    </div>
    <Verdict/>
    <Theater/>
    <LightTable/>
    <div class="unrolled"><Laps/><Limits/></div>
  </div>
}

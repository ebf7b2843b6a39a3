import widgets/tabs
import widgets/tooltips
import ./state/studio
import ./views/help { Help, Hint }
import ./views/laps { Laps }
import ./views/light_table { LightTable, Limits, Verdict }
import ./views/playbill { SceneTabs }
import ./views/theater { Theater }

view Page() {
  <main class="house dark" on.keydown={help.press_key(event)}>
    <header class="masthead">
      <h1>"The Scroll Comes Around"</h1>
      <SceneTabs/>
      <div class="row extras"><Hint/><Help/></div>
    </header>
    <tabs.Panel id="scenes" class="scene">
      <div class="billing">
        <h2>{studio.scene.title}</h2>
        <p>{studio.scene.story}</p>
      </div>
      <Verdict/>
      <Theater/>
      <LightTable/>
      <div class="unrolled"><Laps/><Limits/></div>
    </tabs.Panel>
    <tooltips.Tooltips/>
  </main>
}

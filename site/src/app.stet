import ./state/studio
import ./views/theater { Theater }

view Page() {
  <main>
    <h1>{studio.scene.title}</h1>
    <Theater/>
  </main>
}

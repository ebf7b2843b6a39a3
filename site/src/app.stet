import browser
import ./paint/pen { pen_for }
import ./paint/playhouse
import ./paint/stage
import ./rules/scenes

view Page() {
  <main>
    <h1>{scenes.all[0].title}</h1>
    <canvas
      id="stage"
      width="1500"
      height="975"
      role="img"
      aria-label="The stage"
      on.mount={
        if pen_for(element, playhouse.width) is some(pen) { stage.paint(pen, scenes.all[0], 0.0) }
      }
    ></canvas>
  </main>
}

// The theater, with its crank and the buttons that run the show.
import browser
import icons { Icon }
import ./crank { Crank }
import ../paint/pen { pen_for }
import ../paint/playhouse
import ../paint/stage
import ../state/show
import ../state/studio

pub view Theater() {
  <section class="theater" aria-label="Theater">
    <div class="playhouse"><Stage/><Crank/></div>
    <div class="row">
      <button class="primary play" on.click={show.play_or_pause()}>
        if show.is_playing {
          <Icon name={icons.pause}/>"Pause"
        } else {
          <Icon name={icons.play}/>"Play"
        }
      </button>
      <button class="ghost" disabled={show.position == 0.0} on.click={show.rewind()}>
        <Icon name={icons.skip_back}/>"Rewind"
      </button>
      <small class="muted end">"or turn the crank by hand"</small>
    </div>
  </section>
}

view Stage() {
  var canvas: HTMLCanvasElement? = none

  task repaint {
    restart on @canvas is none, studio.scene.id, studio.inked, show.position

    pen = pen_for(@canvas else return, playhouse.width) else return
    stage.paint(pen, studio.scene, studio.walked, show.posed, show.scrolled)
  }

  <canvas
    id="stage"
    width="1400"
    height="910"
    role="img"
    aria-label="The stage"
    on.mount={@canvas = element}
  ></canvas>
}

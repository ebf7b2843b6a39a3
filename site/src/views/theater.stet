// The theater, with its crank and the buttons that run the show.
import icons { Icon }
import ./crank { Crank }
import ./drawing { Drawable, Viewport }
import ./playbill { CurtainCall }
import ./sharing { Send }
import ./workbench { Settings }
import ./easel { Easel, Surface }
import ../paint/playhouse
import ../paint/stage
import ../state/hand
import ../state/music_box
import ../state/show
import ../state/studio

live viewport = Viewport {
  left: show.scrolled - stage.mark - playhouse.side,
  bottom: -playhouse.apron,
  width: playhouse.width,
}

pub view Theater() {
  <section class="theater" aria-label="Theater">
    <div class="playhouse">
      <Drawable viewport={@viewport} is_ink_only={true}><Stage/></Drawable><CurtainCall/><Crank/>
    </div>
    <div class="row">
      <button class="primary play" on.click={show.play_or_pause()}>
        if show.is_playing {
          <Icon name={icons.pause}/>"Pause"
        } else {
          <Icon name={icons.play}/>"Play"
        }
      </button>
      <button class="ghost" disabled={show.position == 0.0} on.click={show.rewind()}>
        <Icon name={icons.skip_back}/>"Rewind"
      </button>
      <button
        class="ghost icon"
        aria-label="Music"
        data-tip="Music"
        aria-pressed={music_box.is_on}
        on.click={music_box.toggle()}
      >
        <Icon name={if music_box.is_on { icons.volume_2 } else { icons.volume_x }}/>
      </button>
      <button class="ghost end" on.click={show.set_house_lights(not show.are_lights_up)}>
        if show.are_lights_up {
          <Icon name={icons.maximize_2}/>"Lights down"
        } else {
          <Icon name={icons.pencil}/>"Lights up"
        }
      </button>
    </div>
    if studio.is_own_scene { <Settings/> }
    <Send/>
  </section>
}

view Stage() {
  var surface: Surface? = none

  task repaint {
    restart on @surface?.pixels, hand.scene, studio.inked, hand.inked, show.position

    pen = @surface?.pen(playhouse.width, playhouse.height) else return
    stage.paint(pen, hand.scene, hand.inked, studio.walked, show.posed, show.scrolled)
  }

  <Easel id="stage" role="img" aria-label="The stage" surface={edit @surface}/>
}

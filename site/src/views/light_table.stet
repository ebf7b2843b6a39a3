// The light table, where all the laps are studied at once.
import ./drawing { Drawable, Viewport }
import ./playbill { Goals }
import ./toolbar { Inkwell, Toolbar, advice_on }
import ./workbench { Pieces }
import ./easel { Easel, Surface }
import ../paint/handles
import ../paint/tracing
import ../rules/cutting { Span }
import ../rules/piece { Piece }
import ../rules/report
import ../rules/walker
import ../state/bench
import ../state/friends_show
import ../state/hand
import ../state/nib
import ../state/studio

const viewport = Viewport { left: -tracing.margin, bottom: -tracing.rim, width: tracing.width }

pub view LightTable() {
  <section class="desk" aria-label="Light table">
    <div class="glass">
      <Drawable viewport={viewport}><Sheet/></Drawable>
      if bench.is_shaping and bench.tool != :arrange {
        <p class="advice">
          match bench.tool {
            :dig => "Drag from one side of the ravine to the other."
            :place(:lantern) => "Click where the lantern should hang."
            else => "Drag from one end of the new piece to the other."
          }
        </p>
      }
      if hand.inked.strokes.is_empty() and not friends_show.is_on and not bench.is_shaping {
        <p class="advice">
          "Here are all {studio.scene.land.laps} laps, stacked behind your belt."
          <br/>
          {advice_on(hand.tool)}
        </p>
      }
    </div>
    <Toolbar/>
    if bench.is_shaping { <Pieces/> }
  </section>
}

view Sheet() {
  var surface: Surface? = none
  live penciled = if studio.is_answer_shown { studio.scene.answer_strokes() } else { [] }
  live held: Piece? = match hand.proposed {
    some(:place(_, piece) | :reshape(_, _, piece)) => piece
    else => bench.chosen
  }

  live ravine: Span? = if hand.proposed is some(:dig(_, span)) { span } else { none }

  task repaint {
    restart on @surface?.pixels,
      hand.scene,
      bench.lap_in_front,
      hand.inked,
      @penciled,
      nib.shown,
      bench.is_shaping,
      @held,
      @ravine

    pen = @surface?.pen(tracing.width, tracing.height) else return
    tracing.paint(pen, hand.scene.land, hand.rehearsal, hand.ending, bench.lap_in_front)
    tracing.paint_marks(pen, @penciled, hand.inked, nib.shown)
    if bench.is_shaping {
      handles.paint(pen, bench.lap, hand.pieces, @held, @ravine, hand.is_refused)
    }
  }

  <Easel
    id="sheet"
    role="application"
    tabindex="0"
    aria-label="All the laps, stacked. The arrow keys move the nib, and Enter puts it down or lifts it."
    surface={edit @surface}
    on.keydown={nib.press_key(event)}
    on.blur={nib.put_away()}
  />
  <span class="sr-only nib" aria-live="polite">
    if nib.shown is some(at) { "{at.x} along, {at.y} up" }
  </span>
}

pub view Verdict() {
  <div class="outlook">
    if not studio.is_own_scene { <Goals/> }
    <p class="verdict" class.is-home={hand.rehearsal.is_home()} role="status">
      {report.verdict(hand.scene, hand.rehearsal, is_watching: friends_show.is_on)}
    </p>
    <Inkwell/>
  </div>
}

pub view Limits() {
  <section class="limits" aria-label="His limits">
    <h3>"On every lap, he…"</h3>
    <dl>
      <div><dt>"walks slopes up to"</dt><dd>"{walker.steepest_degrees}°"</dd></div>
      <div><dt>"steps up as much as"</dt><dd>{walker.highest_step}</dd></div>
      <div><dt>"drops as far as"</dt><dd>{walker.longest_drop}</dd></div>
      <div><dt>"needs headroom of"</dt><dd>{walker.height}</dd></div>
    </dl>
    <small class="muted">"A square of the grid is {tracing.grid}."</small>
  </section>
}

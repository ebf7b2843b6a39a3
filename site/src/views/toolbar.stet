// The drawing tools, and the gauge of the inkwell.
import icons { Icon }
import ./workbench { LandOrInk, LandTools }
import ../rules/sketch { Tool }
import ../state/bench
import ../state/edits
import ../state/friends_show
import ../state/hand
import ../state/studio

pub table label_of(tool: Tool) -> Str {
  :ruler  => "Line"
  :brush  => "Brush"
  :move   => "Move"
  :bend   => "Bend"
  :eraser => "Erase"
}

pub table advice_on(tool: Tool) -> Str {
  :ruler  => "Drag across the belt to rule a straight line."
  :brush  => "Draw freehand. Your wobbles are smoothed out."
  :move   => "Drag a stroke, or one of its knots."
  :bend   => "Drag any part of a stroke to bend it there."
  :eraser => "Click a stroke, or sweep across several."
}

view ToolIcon(tool: Tool) {
  match tool {
    :ruler => <Icon name={icons.ruler}/>
    :brush => <Icon name={icons.brush}/>
    :move => <Icon name={icons.move}/>
    :bend => <Icon name={icons.spline}/>
    :eraser => <Icon name={icons.eraser}/>
  }
}

view InkTools() {
  <div class="segmented" role="group" aria-label="Tools">
    for tool in Tool.all {
      <button
        aria-pressed={hand.tool == tool}
        data-tip={advice_on(tool)}
        on.click={hand.pick_up(tool)}
      >
        <ToolIcon tool={tool}/>{label_of(tool)}
      </button>
    }
  </div>
}

pub view Toolbar() {
  <div class="row toolbar">
    if studio.is_own_scene { <LandOrInk/> }
    if bench.is_shaping { <LandTools/> } else { <InkTools/> }
    <div class="row end history">
      <button
        class="ghost icon"
        aria-label="Undo"
        data-tip="Undo"
        disabled={not edits.can_undo}
        on.click={hand.undo()}
      >
        <Icon name={icons.undo_2}/>
      </button>
      <button
        class="ghost icon"
        aria-label="Redo"
        data-tip="Redo"
        disabled={not edits.can_redo}
        on.click={hand.redo()}
      >
        <Icon name={icons.redo_2}/>
      </button>
      <button
        class="ghost icon"
        aria-label="Wipe the belt"
        data-tip="Wipe the belt"
        disabled={friends_show.is_on or studio.inked.strokes.is_empty()}
        on.click={hand.wipe()}
      >
        <Icon name={icons.trash_2}/>
      </button>
    </div>
  </div>
}

pub view Inkwell() {
  live used = hand.inked.ink_used()
  live inkwell = studio.scene.inkwell

  <div class="inkwell" class.dry={hand.is_dry}>
    <span class="figure">
      if hand.is_dry { "Out of ink" } else { "Ink {@used} of {@inkwell}" }
    </span>
    <span class="gauge" aria-hidden="true">
      <span class="level" style.width="{@used * 100 / @inkwell}%"></span>
      if not studio.is_own_scene {
        <span class="notch" style.left="{studio.scene.thrifty_ink * 100 / @inkwell}%"></span>
      }
    </span>
  </div>
}

// The controls for a scene of one's own: its title, backdrop and laps, and its pieces' figures.
import icons { Icon }
import ../paint/tracing { lap_color }
import ../rules/cutting { Span }
import ../rules/line { Point }
import ../rules/piece { Piece, Kind }
import ../rules/plan
import ../rules/refusals { Spot }
import ../rules/report { name_of }
import ../rules/scene { Backdrop }
import ../state/bench
import ../state/studio

pub view Settings() {
  live laps = studio.scene.land.laps

  <section class="bench settings" aria-label="The scene">
    // On the field itself, `on.input` would put the saved title back after each key.
    <div class="title" on.input={bench.tell(:typing_title)}>
      <label>
        "Title"
        <input dir="auto" value={studio.scene.title} on.change={bench.make(:retitle(value))}/>
      </label>
      <Refusal spot={:title}/>
    </div>
    <label>
      "Backdrop"
      <select value={studio.scene.backdrop} on.change={bench.make(:repaint(value))}>
        for backdrop in Backdrop.all {
          <option value={backdrop.name}>
            {backdrop.name[..1].upper_ascii() + backdrop.name[1..]}
          </option>
        }
      </select>
    </label>
    <div class="stepper" role="group" aria-label="Number of laps">
      <button
        class="icon"
        aria-label="Remove the last lap"
        data-tip="Remove the last lap"
        on.click={bench.make(:remove_lap)}
      >
        <Icon name={icons.minus}/>
      </button>
      <output>"{@laps} laps"</output>
      <button
        class="icon"
        aria-label="Add a lap"
        data-tip="Add a lap"
        on.click={bench.make(:add_lap)}
      >
        <Icon name={icons.plus}/>
      </button>
    </div>
    <Refusal spot={:settings}/>
  </section>
}

view Refusal(spot: Spot) {
  if bench.refusals.at(spot) is some(broken) {
    <p class="refusal" role="alert">{report.reason_for(broken)}</p>
  }
}

pub view LandOrInk() {
  <div class="segmented modes" role="group" aria-label="Work on">
    <button aria-pressed={bench.is_shaping} on.click={bench.work_on(is_land: true)}>
      <Icon name={icons.shovel}/>"Land"
    </button>
    <button aria-pressed={not bench.is_shaping} on.click={bench.work_on(is_land: false)}>
      <Icon name={icons.pen_tool}/>"Ink"
    </button>
  </div>
}

view KindIcon(kind: Kind) {
  match kind {
    :flat => <Icon name={icons.rectangle_horizontal}/>
    :hill => <Icon name={icons.triangle_right}/>
    :doorway => <Icon name={icons.castle}/>
    :crag => <Icon name={icons.mountain}/>
    :brambles => <Icon name={icons.sprout}/>
    :lantern => <Icon name={icons.lamp_ceiling}/>
  }
}

pub view LandTools() {
  <div class="segmented kinds" role="group" aria-label="Tools for the land">
    <button aria-pressed={bench.tool == :arrange} on.click={bench.pick_up(:arrange)}>
      <Icon name={icons.move}/>"Arrange"
    </button>
    <button aria-pressed={bench.tool == :dig} on.click={bench.pick_up(:dig)}>
      <Icon name={icons.pickaxe}/>"Ravine"
    </button>
    for kind in Kind.all {
      <button aria-pressed={bench.tool == :place(kind)} on.click={bench.pick_up(:place(kind))}>
        <KindIcon kind={kind}/>{name_of(kind)}
      </button>
    }
  </div>
}

pub view Pieces() {
  <section
    class="bench pieces"
    aria-label="This lap's pieces"
    style.--lap={lap_color(bench.lap)}
    tabindex="-1"
  >
    <div class="row lap-picker">
      for lap in 0..studio.scene.land.laps {
        <button
          class="small"
          style.--lap={lap_color(lap)}
          aria-pressed={lap == bench.lap}
          on.click={bench.turn_to_lap(lap)}
        >
          "Lap {lap + 1}"
        </button>
      }
      <small>"{bench.pieces.size} of {plan.most_pieces} pieces"</small>
    </div>
    if bench.tool is :place(kind) {
      <Figures key={kind.name} piece={piece.sample(kind)} index={none}/>
    } else if bench.tool == :dig {
      <RavineFigures/>
    } else if bench.chosen is some(piece) {
      <Figures piece={piece} index={bench.chosen_index}/>
    } else {
      <p class="how">
        "Drag a piece or its ends, or choose it to type its figures. Missing ground is a ravine."
      </p>
    }
    <Refusal spot={:pieces}/>
    <div class="row chips">
      for index, piece in bench.pieces key index {
        <button
          class="small"
          aria-pressed={bench.chosen_index == index}
          on.click={bench.choose(piece)}
        >
          {report.describe(piece)}
        </button>
      }
    </div>
  </section>
}

table height_label(kind: Kind) -> Str {
  :flat or :lantern => "Height"
  :hill             => "Left height"
  :doorway          => "Lintel"
  :crag             => "Underside"
  :brambles         => "Roots"
}

// The figures of the piece at `index`, or with none, of one that's yet to be placed.
view Figures(piece: Piece, index: Int?) {
  var from: Int? = none
  var to: Int? = none
  var height: Int? = none
  var right_height: Int? = none
  live kind = piece.kind()

  fn show_piece() {
    (@from, @height) = (piece.left().x, piece.left().y)
    (@to, @right_height) = (piece.right().x, piece.right().y)
  }

  task follow_piece {
    restart on piece

    show_piece()
  }

  fn submit() {
    left = Point { x: @from else return, y: @height else return }
    typed = @kind.between(left, Point { x: @to else return, y: @right_height else return })
    at = index else return bench.make(:place(bench.lap, typed))
    bench.make(:reshape(bench.lap, at, typed))
    if bench.chosen != typed { show_piece() }
  }

  <form class="figures" aria-label="Figures" on.submit={submit()}>
    <h3>{name_of(@kind)}</h3>
    <Figure label={if @kind == :lantern { "Along" } else { "From" }} number={edit @from}/>
    if @kind != :lantern { <Figure label="To" number={edit @to}/> }
    <Figure label={height_label(@kind)} number={edit @height}/>
    if @kind == :hill { <Figure label="Right height" number={edit @right_height}/> }
    <div class="row">
      <button>
        if index is none { "Place" } else { "Set" }
      </button>
      if index is not none {
        <button type="button" class="ghost" on.click={bench.remove_chosen()}>
          <Icon name={icons.x}/>"Remove"
        </button>
      }
    </div>
  </form>
}

view RavineFigures() {
  var from: Int? = 210
  var to: Int? = 270

  fn submit() {
    bench.make(:dig(bench.lap, Span(@from else return, @to else return)))
  }

  <form class="figures" aria-label="Figures" on.submit={submit()}>
    <h3>"Ravine"</h3>
    <Figure label="From" number={edit @from}/>
    <Figure label="To" number={edit @to}/>
    <div class="row"><button>"Dig"</button></div>
  </form>
}

view Figure(label: Str, edit number: Int?) {
  <label>{label}<input type="number" required value={edit @number}/></label>
}

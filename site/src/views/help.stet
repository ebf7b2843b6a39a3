// The rules, the keyboard's shortcuts, and each scene's hint.
import icons { Icon }
import widgets/dialog
import widgets/shortcuts { Command }
import ./toolbar { label_of }
import ../rules/belt
import ../rules/plan
import ../rules/shelf
import ../rules/sketch { Tool }
import ../rules/walker
import ../state/bench
import ../state/hand
import ../state/show
import ../state/studio

type Action = pick_up(Tool) | play | rewind | undo | redo | switch | remove | cancel | help

live commands: List<Command<Action>> = [
  Command { id: :pick_up(:ruler), label: label_of(:ruler), keys: "1" },
  Command { id: :pick_up(:brush), label: label_of(:brush), keys: "2" },
  Command { id: :pick_up(:move), label: label_of(:move), keys: "3" },
  Command { id: :pick_up(:bend), label: label_of(:bend), keys: "4" },
  Command { id: :pick_up(:eraser), label: label_of(:eraser), keys: "5" },
  Command { id: :cancel, label: "Drop the stroke", keys: "escape" },
  Command { id: :play, label: "Play or pause", keys: "p" },
  Command { id: :rewind, label: "Rewind", keys: "r" },
  Command { id: :undo, label: "Undo", keys: "mod+z" },
  Command { id: :redo, label: "Redo", keys: "mod+shift+z" },
  Command { id: :switch, label: "Land or ink", keys: "l" },
  Command { id: :remove, label: "Remove the piece", keys: "delete" },
  Command { id: :help, label: "How to play", keys: "?" },
]

var listener = shortcuts.Listener()
var is_help_open = false

pub fn press_key(event: KeyEvent) {
  action = @listener.press(event, @commands) else return
  if studio.is_at_shelf and action != :help { return }

  // In the middle of a stroke, Undo takes back only that stroke.
  was_busy = hand.is_busy
  hand.cancel()
  match action {
    :pick_up(tool) => hand.pick_up(tool)
    :play => show.play_or_pause()
    :rewind => show.rewind()
    :undo => if not was_busy { hand.undo() }
    :redo => hand.redo()
    :switch => if studio.is_own_scene { bench.work_on(is_land: not bench.is_shaping) }
    :remove => if show.are_lights_up and not was_busy { bench.remove_chosen() }
    :cancel => {}
    :help => @is_help_open = true
  }
}

pub view Help() {
  <button class="ghost" on.click={@is_help_open = true}>
    <Icon name={icons.book_open}/>"How to play"
  </button>
  if @is_help_open {
    <dialog.Dialog class="help" aria-label="How to play" on.close={@is_help_open = false}>
      // The focus starts here, or else the dialog would open scrolled down to its Close button.
      <h2 tabindex="-1" autofocus>"How to play"</h2>
      <Rules/>
      <h3>"The Workshop"</h3>
      <WorkshopRules/>
      <h3>"The keys"</h3>
      <shortcuts.Sheet commands={@commands}/>
      <p class="muted">
        "To draw or build without a pointer, tab to the light table. The arrow keys move the nib, finely with "
        "Shift, and Enter puts it down or lifts it."
      </p>
      <footer><button class="primary" on.click={@is_help_open = false}>"Close"</button></footer>
    </dialog.Dialog>
  }
}

view Rules() {
  live land = studio.scene.land

  <ol>
    <li>
      <b>"The scroll is long, and your belt is short. "</b>
      "Whatever you ink comes around again every {belt.length} units. Change any copy, and they all change."
    </li>
    <li>
      <b>"Ink is solid. "</b>
      "He walks on slopes of up to {walker.steepest_degrees}°, and drops off their ends. A steeper line "
      "turns red, and stops him uphill or down. So does any line between his ankles and his hat. Ink "
      "that is underground or overhead does no harm."
    </li>
    <li>
      <b>"Study the laps together. "</b>
      "The light table stacks them, each in its own color, and dots the way that he will go. Click a "
      "lap's card to bring it to the front."
    </li>
    <li>
      <b>"Bring him to his door. "</b>
      "The light table marks it “Home”, in the last lap's color, from "
      "{@land.home() % belt.length} to {@land.end() % belt.length} along. "
      "He's home as soon as he's standing there, no more than {walker.highest_step} above the ground. "
      "If he's still higher or dropping at its end, he passes over his cottage, and earns nothing."
    </li>
    <li><b>"Then turn the crank. "</b>"Play the show to its end to earn your stars."</li>
  </ol>
}

view WorkshopRules() {
  <ol>
    <li>
      <b>"Build a scene. "</b>
      "In the Workshop, after the eighth scene, start from level ground or copy any scene's land. "
      "Choose its title, its backdrop, and {plan.fewest_laps} to {plan.most_laps} laps. "
      "Switch between Land and Ink as you like. Undo covers both."
    </li>
    <li>
      <b>"Shape one lap at a time. "</b>
      "Pick a kind of piece, and drag on the light table to place it. With Arrange, drag a piece or "
      "its ends, or type its figures. A piece belongs to its lap alone, and takes no ink."
    </li>
    <li>
      <b>"Dig a ravine, or lay a hill. "</b>
      "With Ravine, drag along the lap, either way and at any height, or type From and To and press "
      "“Dig”. All of the lap's ground between the two goes. A new Ground or Hill replaces the ground "
      "between its ends too. What lies to either side stays, and so do gatehouses, crags, brambles, "
      "lanterns and ink. As you drag, you see what letting go would do, and Escape drops the drag."
    </li>
    <li>
      <b>"Keep to the limits. "</b>
      "A lap holds {plan.most_pieces} pieces, from 0 to {belt.length} along and {plan.lowest} to {plan.highest} high. "
      "All but lanterns are at least {plan.narrowest} wide, and so is a ravine, and any ground that a cut "
      "leaves. Ground can't be moved or stretched into other ground. He needs ground "
      "where he starts, and level ground from {plan.doorstep_start} to {belt.length} of the last lap."
    </li>
    <li>
      <b>"Solve it, and send it. "</b>
      "Once it needs ink, and yours gets him home with every lantern lit, “Send as a puzzle” copies a "
      "link. Your ink is its penciled answer, and sets how much the third star allows."
    </li>
    <li>
      <b>"Play your friends' puzzles. "</b>
      "A puzzle's link puts it on your shelf, which holds {shelf.capacity} scenes. Each puzzle keeps its "
      "own ink and stars. Your own scenes earn none."
    </li>
  </ol>
}

pub view Hint() {
  var is_open = false

  fn toggle_answer() {
    studio.toggle_answer()
    @is_open = false
  }

  <button
    class="ghost"
    disabled={studio.is_at_shelf or studio.is_own_scene}
    on.click={@is_open = true}
  >
    <Icon name={icons.lightbulb}/>"Hint"
  </button>
  if @is_open {
    <dialog.Dialog aria-label="Hint" on.close={@is_open = false}>
      <h2>"From the prompter's box"</h2>
      <p>{studio.scene.hint}</p>
      <footer>
        <button on.click={toggle_answer()}>
          if studio.is_answer_shown { "Hide the answer" } else { "Pencil in an answer" }
        </button>
        <button class="primary" autofocus on.click={@is_open = false}>"Back to the belt"</button>
      </footer>
    </dialog.Dialog>
  }
}

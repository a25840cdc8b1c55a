import icons { Icon }
import ../dough/sheet { Sheet, most_folds }
import ../loops/seats { Loops }
import ./drift
import ./fingers { Tool }
import ./history
import ./kitchen

fn hint(tool: Tool, dough: Sheet, loops: Loops) -> Text {
  folds_left = most_folds - dough.folds()
  match tool {
    :touch =>
      "Press anywhere and slide slowly. Thin places sound airy, and folded ones make chords."
    :loop if loops.is_full() =>
      "Six loops is the most, so another stroke is only a touch. Remove one to make room."
    :loop =>
      "Press or stroke, and lift. A finger stays behind, and rests there or repeats your stroke."
    :pull | :fold if dough.is_overworked() =>
      "This dough is overworked, and won't move. Undo, or start a fresh sheet."
    :pull =>
      "Drag the dough. It thins behind your hand and bunches in front. Go too far and it tears."
    :fold if folds_left == 0 =>
      "That's as many folds as a sheet will take. Undo one, or start a fresh sheet."
    :fold => "Drag an edge over the sheet, to lay one moment on another. You have {folds_left.with_noun("fold", "folds")} left."
  }
}

pub view Tools() {
  <section>
    <h2>"Work the dough"</h2>
    <div class="tools" role="group" aria-label="What a drag does">
      for tool in Tool.all {
        <button aria-pressed={fingers.tool == tool} on.click={fingers.choose(tool)}>
          match tool {
            :pull => <Icon name={icons.move_horizontal}/>
            :fold => <Icon name={icons.layers}/>
            :touch => <Icon name={icons.pointer}/>
            :loop => <Icon name={icons.repeat}/>
          }
          {tool.label}
        </button>
      }
    </div>
    <p id="hint" role="status">{hint(fingers.tool, fingers.dough, history.finished.loops)}</p>
    <div class="row">
      <button class="small" aria-pressed={drift.is_on} on.click={drift.toggle()}>
        <Icon name={icons.play}/>"Let a finger drift"
      </button>
      <button
        class="small"
        disabled={fingers.dough == Sheet()}
        on.click={kitchen.roll_out(history.played)}
      >
        <Icon name={icons.rotate_ccw}/>"Fresh sheet"
      </button>
    </div>
  </section>
}

// The strip under the table, where loops are paused, slowed and removed.
import icons { Icon }
import ../loops/route { Route }
import ./audio
import ./loop_marks { hue, numeral }
import ./looper
import ./seating

fn lap_label(way: Route) -> Text {
  if way.is_resting() { "resting" } else { "{(F64(way.lap()) / 1000.0).to_fixed(1)} s" }
}

// A screen reader's click comes with no press, which is what would otherwise start the sound.
fn toggle() {
  audio.wake()
  if looper.is_paused { looper.play(looper.now()) } else { looper.pause() }
}

pub view LoopList() {
  <section id="loops" aria-label="Loops" tabindex="-1">
    if looper.loops.is_empty() {
      <p>"No loops yet. Choose Loop to leave a finger playing."</p>
    } else {
      verb = if looper.is_paused { "Play" } else { "Pause" }
      <button
        class="toggle"
        class.waiting={looper.is_paused}
        aria-label="{verb} loops"
        on.click={toggle()}
      >
        <Icon name={if looper.is_paused { icons.play } else { icons.pause }}/>
        <span>{verb}<span class="noun">" loops"</span></span>
      </button>
      <ul>
        for it in looper.loops {
          <li style.--hue="{hue(it.seat)}">
            <b>{numeral(it.seat)}</b>
            <span class="lap">{lap_label(it.route)}</span>
            if not it.route.is_resting() {
              <button
                class="pace"
                class.slowed={it.route.pace != :as_drawn}
                aria-label="Pace of loop {numeral(it.seat)}: {it.route.pace.label}"
                on.click={seating.change_pace(it.seat)}
              >
                {it.route.pace.label}
              </button>
            }
            <button
              class="ghost remove"
              aria-label="Remove loop {numeral(it.seat)}"
              on.click={seating.remove_loop(it.seat)}
            >
              <Icon name={icons.x}/>
            </button>
          </li>
        }
      </ul>
    }
  </section>
}

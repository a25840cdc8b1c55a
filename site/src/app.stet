import icons { Icon }
import site
import ./page/kitchen
import ./page/tools { Tools }
import ./page/readout { Readout }
import ./page/tabletop { Tabletop }

const config = site.Config { wasm: ["site/src/picture/painter"] }

view Page() {
  <main class="dark">
    <header>
      <hgroup>
        <h1>"Stretch a Sound " <span>"Thin"</span></h1>
        <p>"Pull a phrase out like strudel dough, and run your fingers through it."</p>
      </hgroup>
      <Actions/>
    </header>
    <Tabletop/>
    <div class="dock">
      <Tools/>
      <Readout/>
    </div>
  </main>
}

view Actions() {
  <div class="actions">
    <button
      class="ghost"
      aria-label="Undo"
      disabled={not kitchen.history.can_undo()}
      on.click={kitchen.undo_change()}
    >
      <Icon name={icons.undo_2}/><span class="wide-only">"Undo"</span>
    </button>
    <button
      class="ghost"
      aria-label="Redo"
      disabled={not kitchen.history.can_redo()}
      on.click={kitchen.redo_change()}
    >
      <Icon name={icons.redo_2}/><span class="wide-only">"Redo"</span>
    </button>
  </div>
}

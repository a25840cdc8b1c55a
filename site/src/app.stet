import icons { Icon }
import site
import widgets/toasts
import ./page/audio
import ./page/sharing
import ./page/keys
import ./page/kitchen
import ./page/loop_list { LoopList }
import ./page/piano { Piano }
import ./page/speaker  // Nothing calls it, but its tasks make the sound.
import ./page/tools { Tools }
import ./page/readout { Readout }
import ./page/tabletop { Tabletop }

const config = site.Config {
  wasm: [
    "site/src/picture/painter", "site/src/music/tape", "site/src/loops/sounding",
    "site/src/dough/course",
  ],
}

view Page() {
  <main
    class="dark"
    on.pointerdown={audio.wake_at_press(event)}
    on.pointerup={audio.wake()}
    on.keydown={
      audio.wake()
      keys.press(event)
    }
  >
    <header>
      <hgroup>
        <h1>"Stretch a Sound " <span>"Thin"</span></h1>
        <p>"Pull a phrase out like strudel dough, and run your fingers through it."</p>
      </hgroup>
      <Actions/>
      if audio.is_broken {
        <p class="alert warning" role="alert">
          "This browser wouldn't start the sound. The page needs Web Audio, and an https address."
        </p>
      }
    </header>
    <Tabletop/>
    <LoopList/>
    <div class="dock">
      <Piano/>
      <Tools/>
      <Readout/>
    </div>
    <toasts.ToastList/>
  </main>
}

view Actions() {
  <div class="actions">
    <button
      class="ghost"
      aria-label="Undo"
      disabled={not kitchen.can_undo}
      on.click={kitchen.undo_change()}
    >
      <Icon name={icons.undo_2}/><span class="wide-only">"Undo"</span>
    </button>
    <button
      class="ghost"
      aria-label="Redo"
      disabled={not kitchen.can_redo}
      on.click={kitchen.redo_change()}
    >
      <Icon name={icons.redo_2}/><span class="wide-only">"Redo"</span>
    </button>
    <button class="ghost" aria-label="Copy link" on.click={sharing.copy_link()}>
      <Icon name={icons.link}/><span class="wide-only">"Copy link"</span>
    </button>
  </div>
}

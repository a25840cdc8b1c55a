import site
import ./page/readout { Readout }
import ./page/tabletop { Tabletop }

const config = site.Config { wasm: ["site/src/picture/painter"] }

view Page() {
  <main class="dark">
    <header>
      <hgroup>
        <h1>"Stretch a Sound " <span>"Thin"</span></h1>
        <p>"Pull a phrase out like strudel dough, and run your fingers through it."</p>
      </hgroup>
    </header>
    <Tabletop/>
    <div class="dock">
      <Readout/>
    </div>
  </main>
}

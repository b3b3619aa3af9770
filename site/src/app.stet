import ./dock { Dock }
import ./nerve_panel { NervePanel }
import ./readout { Readout }
import ./stage { Stage }

view Page() {
  <main class="dark">
    <Stage/>
    <header><h1>"The Ruffled Sea Slug"</h1></header>
    <aside class="glass"><NervePanel/><Readout/></aside>
    <Dock/>
  </main>
}

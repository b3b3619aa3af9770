import widgets/toasts
import ./dock { Dock }
import ./field_notes { Hint }
import ./nerve_panel { NervePanel }
import ./readout { Readout }
import ./stage { Stage }

view Page() {
  <main class="dark">
    <Stage/>
    <header><h1>"The Ruffled Sea Slug"</h1><Hint/></header>
    <aside class="glass"><NervePanel/><Readout/></aside>
    <Dock/>
    <toasts.ToastList/>
  </main>
}

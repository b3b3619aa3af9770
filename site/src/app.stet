import widgets/toasts
import widgets/tooltips
import ./aquarium
import ./dock { Dock }
import ./field_notes { Hint }
import ./input/control_taps
import ./input/keys
import ./input/zoom
import ./nerve_panel { NervePanel }
import ./readout { Readout }
import ./stage { Stage }
import ./tank { Tank }

// Only a reload brings a new animal.
claim never uses Tank.new except [aquarium.tank_on_loading]

view Page() {
  <main
    class="dark"
    on.keydown={keys.press(event)}
    on.contextmenu={aquarium.lift_mouse()}
    on.mount={control_taps.listen()}
  >
    <zoom.Viewport/>
    <Stage/>
    <header><h1>"The Ruffled Sea Slug"</h1><Hint/></header>
    <aside class="glass"><NervePanel/><Readout/></aside>
    <Dock/>
    <toasts.ToastList/>
    <tooltips.Tooltips/>
  </main>
}

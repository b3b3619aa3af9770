import widgets/toasts
import widgets/tooltips
import ./aquarium
import ./dock { Dock }
import ./field_notes { Hint }
import ./fingers
import ./keys
import ./nerve_panel { NervePanel }
import ./readout { Readout }
import ./stage { Stage }
import ./tank { Tank }
import ./zoom

// Only a reload brings a new animal.
claim never uses Tank.new except [aquarium.tank_on_loading]

view Page() {
  <main
    class="dark"
    class.zoomed={zoom.is_zoomed}
    on.keydown={keys.press(event)}
    on.contextmenu={aquarium.lift_mouse()}
    on.mount={fingers.listen()}
  >
    <Stage/>
    <header><h1>"The Ruffled Sea Slug"</h1><Hint/></header>
    <aside class="glass"><NervePanel/><Readout/></aside>
    <Dock/>
    <toasts.ToastList/>
    <tooltips.Tooltips/>
  </main>
}

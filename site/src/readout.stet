// What came of the latest touch.
import ./animal/slug { Reaction }
import ./aquarium
import ./words

pub view Readout() {
  live latest = aquarium.tank.last_reaction

  <section id="reaction" aria-label="The last touch">
    if @latest is some(reaction) {
      <Gauge reaction={reaction}/>
    } else {
      <h2>"Last touch"</h2>
      <p class="detail">"Nothing has touched it yet."</p>
    }
  </section>
}

view Gauge(reaction: Reaction) {
  <h2>"Last touch: {words.place(reaction.touch.spot)}"</h2>
  <p class="verdict" role="status">{words.verdict(reaction)}</p>
  <div class="gauge" aria-hidden="true">
    <div class="tolerance" style.width="{reaction.tolerance}%"></div>
    <div
      class="strength"
      class.flinched={reaction.flinched}
      style.left="{reaction.touch.strength}%"
    ></div>
  </div>
  <p class="detail">
    "Strength {reaction.touch.strength}, where it could bear {reaction.tolerance}"
  </p>
}

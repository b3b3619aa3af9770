// The controls along the bottom.
import icons { Icon }
import ./aquarium
import ./field_notes { FieldNotes }
import ./hands { Tool }

table icon_of(tool: Tool) -> icons.Drawing {
  :feather   => icons.feather
  :fingertip => icons.pointer
  :poke      => icons.zap
}

pub view Dock() {
  <footer>
    <div class="glass tools" role="group" aria-label="Touch it with">
      for tool in Tool.all {
        <button aria-pressed={aquarium.tool == tool} on.click={aquarium.pick(tool)}>
          <Icon name={icon_of(tool)}/>
          {tool.label}
        </button>
      }
    </div>
    <div class="glass">
      <button class="twirl" on.click={aquarium.twirl_or_calm()}>
        if aquarium.is_circling {
          <Icon name={icons.wind}/>
          if aquarium.is_calming { "Calming…" } else { "Calm it" }
        } else {
          <Icon name={icons.refresh_cw}/>
          "Twirl it"
        }
      </button>
      <FieldNotes/>
    </div>
  </footer>
}

// The controls along the bottom.
import icons { Icon }
import ./aquarium { Choice }
import ./chimes
import ./field_notes { FieldNotes }
import ./hands { Tool }

table icon_of(tool: Tool) -> icons.Drawing {
  :feather   => icons.feather
  :fingertip => icons.pointer
  :poke      => icons.zap
}

pub view Dock() {
  <footer>
    <div class="glass tools" role="group" aria-label="Tools">
      for tool in Tool.all {
        <ToolButton choice={:touch(tool)} label={tool.label} icon={icon_of(tool)}/>
      }
      <ToolButton choice={:food} label="Food" icon={icons.grape}/>
    </div>
    <div class="glass">
      <button class="twirl" on.click={aquarium.twirl_or_calm()}>
        if aquarium.is_calming or aquarium.is_circling {
          <Icon name={icons.wind}/>
          if aquarium.is_calming { "Calming…" } else { "Calm it" }
        } else {
          <Icon name={icons.refresh_cw}/>
          "Twirl it"
        }
      </button>
      <Toggle
        label="Slow motion"
        icon={icons.snail}
        is_on={aquarium.is_slow}
        on.flip={aquarium.toggle_slow()}
      />
      <Toggle
        label="Pause"
        icon={icons.pause}
        is_on={aquarium.is_paused}
        on.flip={aquarium.toggle_pause()}
      />
      <Toggle label="Chimes" icon={icons.music} is_on={chimes.is_on} on.flip={chimes.toggle()}/>
      <FieldNotes/>
    </div>
  </footer>
}

view ToolButton(choice: Choice, label: Str, icon: icons.Drawing) {
  <button aria-pressed={aquarium.choice == choice} on.click={aquarium.pick(choice)}>
    <Icon name={icon}/>
    <span>{label}</span>
  </button>
}

view Toggle(label: Str, icon: icons.Drawing, is_on: Bool, on.flip) {
  <button
    class="toggle"
    aria-label={label}
    aria-pressed={is_on}
    data-tip={label}
    data-tip-side="top"
    on.click={on.flip()}
  >
    <Icon name={icon}/>
  </button>
}

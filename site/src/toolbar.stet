// The buttons along the bottom of the window.
import icons { Icon }
import ./census { Census }
import ./controls { Action }

pub view Toolbar(census: Census) {
  <div class="toolbar panel" role="group" aria-label="Controls">
    <button class="primary" disabled={not census.has_room()} on.click={controls.run(:add_shirkers)}>
      <Icon name={icons.bird}/>
      "Add shirkers"
    </button>
    <Tool
      does={:find_shirker}
      label="Follow a shirker"
      icon={icons.binoculars}
      disabled={census.shirkers == 0}
    />
    <Tool does={:raise_wind} label="Raise a headwind" icon={icons.wind}/>
    <Tool does={:zoom_out} label="Zoom out" icon={icons.zoom_out}/>
    <Tool does={:zoom_in} label="Zoom in" icon={icons.zoom_in}/>
    <Tool
      does={:pause}
      label={if controls.is_paused { "Fly on" } else { "Pause" }}
      icon={if controls.is_paused { icons.play } else { icons.pause }}
    />
    <Tool does={:guide} label="About this world" icon={icons.circle_question_mark}/>
  </div>
}

view Tool(does: Action, label: Str, icon: icons.Drawing, ...button) {
  <button class="ghost icon" aria-label={label} data-tip={label} on.click={controls.run(does)} ...>
    <Icon name={icon}/>
  </button>
}

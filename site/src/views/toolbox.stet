import icons { Icon }
import ../rules/brush { Tool }
import ../rules/grid { cell_meters }
import ../state/painting
import ./slider { Slider }

pub table tool_label(tool: Tool) -> Str {
  :raise   => "Raise"
  :lower   => "Lower"
  :smooth  => "Smooth"
  :level   => "Level"
  :restore => "Restore"
  :lock    => "Lock"
  :unlock  => "Unlock"
  :close   => "Close"
  :open    => "Reopen"
}

table tool_hint(tool: Tool) -> Str {
  :raise   => "Drag over the site to build the ground up. Hold still to keep going."
  :lower   => "Drag over the site to dig the ground down. Hold still to keep going."
  :smooth  => "Drag to round off crests and fill in hollows."
  :level   => "Drag to bring the ground to the height where you began."
  :restore => "Drag to put the ground back as it was surveyed."
  :lock    => "Locked ground keeps its height. Trucks may still drive over it."
  :unlock  => "The boundary, woods, water, tracks and buildings stay locked."
  :close   => "No haul may start on closed ground, end on it or cross it."
  :open    => "Woods, water and buildings stay closed."
}

pub view Toolbox() {
  <aside class="toolbox" aria-label="Tools">
    <Tools title="Shape" tools={[Tool.raise, Tool.lower, Tool.smooth, Tool.level, Tool.restore]}/>
    <Tools title="Protect" tools={[Tool.lock, Tool.unlock, Tool.close, Tool.open]}/>
    <Slider
      label="Width"
      reading="{(painting.brush.radius * 2 + 1) * cell_meters} m"
      min="0"
      max="8"
      value={painting.brush.radius}
      on.input={painting.set_radius(value)}
    />
    <Slider
      label="Strength"
      reading="{painting.brush.strength} cm"
      min="10"
      max="200"
      step="10"
      value={painting.brush.strength}
      on.input={painting.set_strength(value)}
    />
    <p class="hint">{tool_hint(painting.brush.tool)}</p>
  </aside>
}

view Tools(title: Str, tools: [Tool]) {
  <div class="tools" role="group" aria-label={title}>
    <h2>{title}</h2>
    for tool in tools {
      <button
        class="ghost"
        aria-label={tool_label(tool)}
        aria-pressed={painting.brush.tool == tool}
        on.click={painting.choose(tool)}
      >
        <ToolIcon tool={tool}/>
        {tool_label(tool)}
        <kbd>"{Int(tool) + 1}"</kbd>
      </button>
    }
  </div>
}

view ToolIcon(tool: Tool) {
  icon = match tool {
    :raise => icons.arrow_up_from_line
    :lower => icons.arrow_down_to_line
    :smooth => icons.spline
    :level => icons.equal
    :restore => icons.eraser
    :lock => icons.lock
    :unlock => icons.lock_open
    :close => icons.fence
    :open => icons.route
  }

  <Icon name={icon}/>
}

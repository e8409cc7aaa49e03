// The buttons beside the globe.
import icons { Icon }
import ./edits
import ./hand
import ./keys
import ./rules/tools { Tool }
import ./winter
import ./workshop

table advice_for(tool: Tool) -> Str {
  :hand    => "Drag the globe to raise a storm. Click a cottage to say who lives there."
  :cottage => "Click the snow to build a cottage, with its door toward you."
  :fence   => "Drag across the snow to run a fence. Nobody can climb it."
  :fir     => "Click the snow to plant a fir. Drifts gather behind it."
  :lamp    => "Click the snow to light a lamp."
  :move    => "Drag anything that's built to a new place."
  :remove  => "Click something to take it away, or drag along a row."
  :snowman => "Click the snow to build a snowman. Click anywhere on one to knock it down."
}

pub view Toolbox() {
  <div class="toolbox">
    <ShakeButton/>
    <div class="tools" role="group" aria-label="Tools">
      for tool in Tool.all {
        <button class="plain" aria-pressed={workshop.tool == tool} on.click={workshop.choose(tool)}>
          <ToolIcon tool={tool}/>{tool.label}
        </button>
      }
    </div>
    <p class="advice">{advice_for(workshop.tool)}</p>
    <div class="extras">
      <IconButton label="Turn left" icon={icons.rotate_cw} on.click={workshop.turn(1)}/>
      <IconButton label="Turn right" icon={icons.rotate_ccw} on.click={workshop.turn(-1)}/>
      <IconButton
        label="Undo"
        icon={icons.undo_2}
        disabled={not edits.can_undo}
        on.click={edits.undo_step()}
      />
      <IconButton
        label="Redo"
        icon={icons.redo_2}
        disabled={not edits.can_redo}
        on.click={edits.redo_step()}
      />
      <IconButton label="Help" icon={icons.circle_question_mark} on.click={keys.show_help()}/>
    </div>
  </div>
}

view ToolIcon(tool: Tool) {
  match tool {
    :hand => <Icon name={icons.hand}/>
    :cottage => <Icon name={icons.house}/>
    :fence => <Icon name={icons.fence}/>
    :fir => <Icon name={icons.tree_pine}/>
    :lamp => <Sketch path={street_lamp}/>
    :move => <Icon name={icons.move}/>
    :remove => <Icon name={icons.eraser}/>
    :snowman => <Sketch path={snowman}/>
  }
}

// Lucide has only indoor lamps, and no snowman, so these are drawn in its manner.
const street_lamp =
  "M7 5.5 12 2l5 3.5zM8 5.5l1.6 6.5h4.8L16 5.5M12 12v10M9 22h6M2.5 9.5H4M20 9.5h1.5"

const snowman = "M7.5 5.5h9M10 5.5V2h4v3.5M9.5 5.5a3.9 3.9 0 0 0 0 6 5.6 5.6 0 1 0 5 0 3.9 3.9 0 0 0 0-6M7 14 3 11M17 14l4-3M12 15v.01M12 18.5v.01"

view Sketch(path: Str) {
  <svg
    viewBox="0 0 24 24"
    fill="none"
    stroke="currentColor"
    stroke-width="2"
    stroke-linecap="round"
    stroke-linejoin="round"
    aria-hidden="true"
  >
    <path d={path}/>
  </svg>
}

view ShakeButton() {
  claim never uses winter.set_village

  <button class="primary" on.click={hand.shake_well()}>
    <Icon name={icons.snowflake}/>"Shake the globe"
  </button>
}

view IconButton(label: Str, icon: icons.Drawing, ...button) {
  <button class="ghost icon" aria-label={label} data-tip={label} ...><Icon name={icon}/></button>
}

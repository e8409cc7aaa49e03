// What's going on in the globe just now, and where all its snow is.
import icons { Icon }
import ./rules/globe { Globe }
import ./rules/paths
import ./rules/wording
import ./winter

pub view Report() {
  live sentence = headline(winter.world)
  live is_at_rest = winter.world.is_at_rest()
  live lying = winter.world.snow.lying.sum()
  live airborne = winter.world.snow.airborne
  live in_snowmen = winter.world.snow.snowmen.sum()

  <section aria-label="Just now">
    <div class="now">
      <p class="headline" role="status">{@sentence}</p>
      <button class="ghost small" disabled={@is_at_rest} on.click={winter.hurry()}>
        <Icon name={icons.fast_forward}/>"Hurry"
      </button>
    </div>
    <dl class="ledger">
      <Amount label="lying" units={@lying}/>
      <Amount label="in the air" units={@airborne}/>
      <Amount label="in snowmen" units={@in_snowmen}/>
      <Amount label="snow in all" units={@lying + @airborne + @in_snowmen}/>
    </dl>
  </section>
}

view Amount(label: Str, units: Int) {
  <div><dt>{label}</dt><dd>{units.with_commas()}</dd></div>
}

fn headline(world: Globe) -> Text {
  match world.phase {
    :storm(blowing) if blowing.energy > 0.0 => "The wind is in the {blowing.wind.name}."
    :storm(_) => "The snow is settling."
    :morning(work) => if work.digger is some(digger)
        and work.bound_for(world.village) is some(home) {
      "{wording.name_of(digger.who, world.village)} is digging out {home.name()}."
    } else if world.village.cottages.size == 0 {
      "Build a cottage, and someone will move in."
    } else {
      reached = paths.connected(world.village, work.cleared).size
      "{reached} of {world.village.cottages.size.with_noun("cottage", "cottages")} dug out."
    }
  }
}

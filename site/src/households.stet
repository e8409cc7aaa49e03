// The notebook's page for naming the street, and saying who lives in it.
import icons { Icon }
import widgets/dialog
import ./edits
import ./messages
import ./rules/alder_lane
import ./rules/cottage { Cottage, CottageId, Household, Paint }
import ./rules/village { Village }
import ./winter
import ./workshop

pub view Households() {
  live street = winter.world.village

  // This view starts over for each globe, and a question about the last one goes with it.
  task withdraw_question { start_over.stop() }

  <label>
    "Engraved on the base"
    <input
      maxlength={village.longest_engraving}
      placeholder="Your street, and the year"
      value={@street.name}
      on.input={engrave(value)}
    />
  </label>
  if @street.cottages.size == 0 {
    <p>"Nobody lives here yet. Choose Cottage, and click the snow."</p>
  } else {
    <p>"Who lived where? Put commas between the names."</p>
  }
  <ul>
    for home in @street.cottages.values() { <HouseholdRow home={home}/> }
  </ul>
  <footer>
    <button class="small" on.click={start_over("Empty the globe?", "Empty it", Village())}>
      "Empty the globe"
    </button>
    <button
      class="small"
      on.click={start_over("Reset to Alder Lane?", "Reset it", alder_lane.village())}
    >
      "Reset to Alder Lane"
    </button>
  </footer>
}

view HouseholdRow(home: Cottage) {
  number = home.id + 1

  <li on.focusin={workshop.point_out(home.id)} on.focusout={workshop.point_out(none)}>
    <input
      id="cottage-{home.id}"
      class="name"
      aria-label="Name of cottage {number}"
      maxlength={cottage.longest_name}
      placeholder="No. {number}"
      value={home.household.name}
      on.input={change_household(home.id, it => it.name = copy value)}
    />
    <select
      aria-label="Paint of cottage {number}"
      value={home.household.paint}
      on.change={change_household(home.id, it => it.paint = value)}
    >
      for paint in Paint.all { <option value={paint.name}>{paint.name}</option> }
    </select>
    <input
      aria-label="Residents of cottage {number}"
      maxlength={cottage.longest_residents}
      placeholder="Somebody"
      value={home.household.residents}
      on.input={change_household(home.id, it => it.residents = copy value)}
    />
    <button class="ghost small" aria-label="Turn cottage {number}" on.click={turn(home.id)}>
      <Icon name={icons.rotate_cw}/>"Turn"
    </button>
  </li>
}

fn engrave(name: Str) {
  var changed = copy winter.world.village
  changed.name = name
  edits.retype(changed)
}

fn change_household(id: CottageId, change: fn(edit Household)) {
  var changed = copy winter.world.village
  var household = copy (changed.cottages.get(id) else return).household
  change(edit household)
  changed.set_household(id, household)
  edits.retype(changed)
}

fn turn(id: CottageId) {
  var changed = copy winter.world.village
  changed.turn_cottage(id) catch _ {
    return messages.say("No other side has room for a doorstep.")
  }

  edits.rebuild(changed)
}

action start_over(question: Str, answer: Str, street: Village) {
  skip if running

  detail = "Your street will be gone. Undo can bring it back, but not after you leave this page or change globes."
  asked_of = winter.held
  is_sure = await dialog.confirm(question, detail: detail, accept: answer, is_destructive: true)

  // Another tab may have thrown that globe away meanwhile.
  if is_sure and winter.held == asked_of { edits.rebuild(street) }
}

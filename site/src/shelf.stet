// The notebook's page that lists the globes.
import browser
import icons { Icon }
import json
import storage
import uploads
import widgets/dialog
import ./cupboard
import ./messages
import ./other_tabs
import ./picture/miniature
import ./rules/parcel { Parcel }
import ./rules/shelving { GlobeId, Refusal }
import ./rules/village { Village }
import ./saving
import ./slot
import ./stored
import ./winter

var globes = cupboard.globes()
live shelf_watcher = storage.watch("", on.outside_change: @globes = cupboard.globes())

// Changing globes may be how this tab has found that one is gone.
task list_again {
  restart on winter.held

  @globes = cupboard.globes()
}

pub view Shelf() {
  <header>
    <button class="small" on.click={add(Parcel())}>
      <Icon name={icons.plus}/>"New globe"
    </button>
    <button class="small" on.click={add(winter.packed())}>
      <Icon name={icons.copy_icon}/>"Copy"
    </button>
    <button class="small" on.click={save_to_file()}>
      <Icon name={icons.download}/>"Save to a file"
    </button>
    <uploads.FileButton
      class="small"
      multiple={false}
      on.files={for file in value { open_file(file) }}
    >
      <Icon name={icons.folder_open}/>"Open a file"
    </uploads.FileButton>
  </header>
  <ul class="leaf shelf" aria-label="Globes" tabindex="-1">
    for id in @globes { <ShelfRow id={id}/> }
  </ul>
}

view ShelfRow(id: GlobeId) {
  var saved_street = slot.street_of(id)
  var saved_winter = slot.winter_of(id)
  live is_held = winter.held == id
  live is_standing_in = if @is_held {
    stored.is_standing_in
  } else {
    @saved_street.is_standing_in()
  }

  live street = if @is_standing_in {
    Village()
  } else if @is_held {
    winter.world.village
  } else {
    @saved_street.value()
  }

  live pages = if @is_held { winter.world.diary } else { @saved_winter.value().diary }
  live title = if @is_standing_in { "Unreadable street" } else { shelving.title_of(@street) }
  live latest = @pages.mornings.last()?.number
  live watcher = storage.watch("", on.outside_change: read_again())

  fn read_again() {
    @saved_street.read_again()
    @saved_winter.read_again()
  }

  // A tab doesn't hear its own saves.
  task read_when_put_back {
    run while not @is_held

    read_again()
  }

  <li id="globe-{id}">
    <button class="plain choice" aria-current={@is_held} on.click={choose(id)}>
      // Each change to the street gets a fresh canvas.
      <canvas
        key={json.encode(@street)}
        width="160"
        height="112"
        aria-hidden="true"
        on.mount={miniature.draw(element, @street)}
      ></canvas>
      <span class="label">
        <strong>{@title}</strong>
        <small>
          if not @is_standing_in { "{@street.cottages.size.with_noun("cottage", "cottages")}, " }
          <span>
            if @latest is some(number) { "Morning {number}" } else { "no mornings yet" }
          </span>
        </small>
        if @is_held { <em>"In hand"</em> }
      </span>
    </button>
    <button
      class="ghost icon"
      aria-label="Throw away {@title}"
      data-tip="Throw away"
      disabled={@globes.size == 1}
      on.click={throw_away(id, @title)}
    >
      <Icon name={icons.trash_2}/>
    </button>
  </li>
}

action choose(id: GlobeId) {
  skip if running

  if id == winter.held { return }
  if not saving.save_again() and not await agrees_to_lose_changes() { return }
  @globes = cupboard.globes()
  if @globes.has(id) { winter.take_in_hand(id) } else { messages.say(other_tabs.thrown_away) }
}

fn agrees_to_lose_changes() -> Bool {
  await dialog.confirm(
    "Put back “{shelving.title_of(winter.world.village)}”?",
    detail: "Its latest changes couldn't be saved, and will be lost. To keep them, save it to a file first.",
    accept: "Put it back",
    is_destructive: true,
  )
}

action throw_away(id: GlobeId, title: Str) {
  skip if running

  question = "Throw away “{title}”?"
  detail = "Its street, its snow and its diary will be gone. This can't be undone."
  if not await dialog.confirm(
    question,
    detail: detail,
    accept: "Throw it away",
    is_destructive: true,
  ) {
    return
  }

  cupboard.throw_away(id) catch refusal { explain(refusal) }
  @globes = cupboard.globes()
  if not @globes.has(winter.held) { winter.take_in_hand(@globes[0]) }

  // That may have made room.
  saving.save_again()
}

action add(contents: Parcel) {
  queue if running

  if not saving.save_again() {
    // There's nothing to ask if it would be refused anyway.
    cupboard.check_room(contents) catch refusal { return explain(refusal) }
    if not await agrees_to_lose_changes() { return }
  }

  id = cupboard.add(contents) catch refusal { return explain(refusal) }
  winter.take_in_hand(id)
  Window.scroll_into_view("globe-{id}")
}

fn save_to_file() {
  contents = winter.packed()
  text = contents.to_file() else return messages.say(
    "This globe's names or diary are beyond what a file can hold, so none was saved."
  )
  name = "{shelving.title_of(contents.street)}.json"
  Files.download(Files.from_bytes(name, "application/json", text))
}

action open_file(file: File) {
  queue if running

  text = if Files.size(file) <= parcel.max_file_size { await Files.read_text(file) } else { none }
  if text is some(whole) and parcel.from_file(whole) is some(contents) {
    add(contents)
  } else {
    messages.say("That file isn't a snow globe, so nothing was changed.")
  }
}

fn explain(refusal: Refusal) {
  messages.say(match refusal {
    :shelf_is_full => "The shelf is full."
    :only_globe => "The only globe can't be thrown away."
    :no_room => "There's no room to save another globe."
  })
}

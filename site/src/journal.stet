// The diary, a morning to a page.
import icons { Icon }
import ./rules/diary { Morning }
import ./winter

pub view Journal() {
  // This is none while the newest page is open, so that the diary follows each new morning.
  var turned_to: Int? = none
  live mornings = winter.world.diary.mornings
  live open_at =
    @mornings.find_where(morning => morning.number == @turned_to) else (@mornings.size - 1)

  fn turn(by: Int) {
    position = @open_at + by
    @turned_to = if position == @mornings.size - 1 { none } else { @mornings.get(position)?.number }
  }

  if @mornings.get(@open_at) is some(morning) {
    <header>
      <button
        class="ghost icon"
        aria-label="Earlier morning"
        disabled={@open_at == 0}
        on.click={turn(-1)}
      >
        <Icon name={icons.chevron_left}/>
      </button>
      <h2>"Morning {morning.number}"</h2>
      <button
        class="ghost icon"
        aria-label="Later morning"
        disabled={@open_at == @mornings.size - 1}
        on.click={turn(1)}
      >
        <Icon name={icons.chevron_right}/>
      </button>
    </header>

    // A long morning scrolls under its heading. The newest keeps its latest entry in sight, and
    // each earlier one gets a fresh leaf, which opens at its top.
    if @open_at == @mornings.size - 1 {
      <div class="leaf" follow={morning.number}><Entries morning={morning}/></div>
    } else {
      <div class="leaf" key={morning.number}><Entries morning={morning}/></div>
    }
  } else {
    <div class="leaf">
      <p class="waiting">"The first page will be written once the snow has settled."</p>
    </div>
  }
}

view Entries(morning: Morning) {
  <p class="weather">{morning.weather}</p>
  <ol class="entries">
    for i, entry in morning.entries key i {
      <li>
        <time>{entry.time}</time>
        <p>
          <span>{entry.text}</span>
          if entry.shovelfuls is some(count) {
            " " <small>{count.with_noun("shovelful", "shovelfuls")}</small>
          }
        </p>
      </li>
    }
  </ol>
  if morning.ending is some(ending) { <p class="ending">{ending}</p> }
}

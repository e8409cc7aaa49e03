// Keeps the globe in hand up to date with what other tabs have done to it. A tab that was frozen
// may not have heard of that, so each save looks for itself too.
import storage
import ./cupboard
import ./messages
import ./saving
import ./stored
import ./winter

pub const thrown_away = "That globe was thrown away in another tab."

live watcher = storage.watch("", on.outside_change: hear())

task check_on_opening { let_go_if_thrown_away() }

fn hear() {
  if not let_go_if_thrown_away() { catch_up() }
}

// Takes the first globe if another tab has thrown this one away, and returns whether it did.
pub fn let_go_if_thrown_away() -> ignorable Bool {
  claim result or identical(winter.world, old winter.world)

  globes = cupboard.globes()
  if globes.has(winter.held) { return false }
  cupboard.sweep_up(winter.held)
  winter.take_in_hand(globes[0])
  messages.say(thrown_away)
  true
}

// Takes whatever another tab has saved, and returns whether there was anything. The street goes
// first, since the winter's paths only make sense in it.
pub fn catch_up() -> ignorable Bool {
  claim result or identical(winter.world, old winter.world)

  street_news = stored.read_street_again()
  if street_news is some(news) { winter.take_street(news) }
  is_winter_new = stored.read_winter_again()
  if is_winter_new { winter.take_winter() }
  street_news is not none or is_winter_new
}

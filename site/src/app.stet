import widgets/dialog
import widgets/toasts
import widgets/tooltips
import ./cupboard
import ./edits
import ./hand
import ./households
import ./keys
import ./notebook { Notebook }
import ./report { Report }
import ./rules/globe { Globe, Keepsake }
import ./rules/parcel { Parcel }
import ./rules/tools { Stroke }
import ./rules/village { Village }
import ./saving
import ./slot { Slot }
import ./stage { Stage }
import ./stored
import ./toolbox { Toolbox }
import ./winter

// Shaking never moves a building or changes who lives there. The page only changes its street in
// `set_village`, apart from taking the saved one when it takes a globe in hand or hears from
// another tab.
claim never uses Globe.rebuild except [winter.set_village, winter.take_street]
claim before winter.take_street(_) { stored.read_street_again returned some(_) }
claim never uses Globe.new
claim never uses Globe.resume except [winter.as_it_was_left, winter.take_winter]

claim never uses winter.set_village except [
  edits.rebuild,
  edits.retype,
  edits.undo_step,
  edits.redo_step,
]

// Of all that the pointer does on the globe, only letting go can build.
claim never uses winter.set_village except [
  hand.release,
  keys.obey,
  households.Households,
  toolbox.Toolbox,
]

// These are all the ways to shake it, and each has a claim that it doesn't rebuild the street.
claim never uses Globe.shake except [winter.shake]
claim never uses winter.shake except [hand.move, hand.shake_well, hand.flick]
claim never uses hand.shake_well except [toolbox.ShakeButton, keys.shake]
claim never uses hand.flick except [keys.obey]

// No key that shakes the globe changes the street. In a whole key press, only the order that the
// key gave is obeyed, and only the orders to shake shake. `obey` claims that they leave the street.
claim before keys.obey(order) {
  any keys.order_for(_) returned given { given == order }
}

claim before keys.shake() { keys.order_for returned some(:shake) }
claim before hand.flick(_, _) { keys.order_for returned some(:flick(_, _)) }
claim before keys.use_tool() { keys.order_for returned some(:use_tool) }
claim never uses keys.order_for except [keys.press]
claim never uses keys.shake except [keys.obey]

// Undo doesn't outlast a reload. So a change to the street is a tool's stroke or a cottage's turn,
// or else it's asked about first.
claim before edits.rebuild(_) {
  Stroke.change_in returned _ or Village.turn_cottage returned _ or dialog.confirm returned true
}

// Nothing that's done to one globe changes another. These are all the ways to write to storage, and
// each has a claim about whose keys it writes.
claim never uses Storage.set except [
  Slot.save,
  Slot.set_aside_stored,
  cupboard.write,
  cupboard.note_in,
]

claim never uses cupboard.write except [
  cupboard.add,
  cupboard.check_room,
  cupboard.throw_away,
  cupboard.sweep_up,
]

claim never uses Slot.save except [stored.save_street, stored.save_winter]
claim never uses stored.save_street except [winter.set_village, saving.save]
claim never uses stored.save_winter except [saving.save]

// Throwing away can't be undone.
claim before cupboard.throw_away(_) { dialog.confirm returned true }

// No file is saved but one that was found to open.
claim before Files.from_bytes(_, _, bytes) {
  any Parcel.to_file(_) returned text { text is some(whole) and whole.bytes == bytes }
}

view Page() {
  <main class="room dark" on.keydown={keys.press(event)}>
    <header>
      <h1>"One Winter Under Glass"</h1>
      // A short window has no room for both.
      if stored.is_standing_in {
        <div class="alert warning" role="alert">
          "Your saved street couldn't be read, so this is Alder Lane."
        </div>
      } else {
        <p>
          "Rebuild a street you remember. Shake it, and watch the neighbors dig each other out."
        </p>
      }
    </header>
    <Toolbox/>
    <Stage/>
    <aside class="notebook">
      <Notebook/>
      <Report/>
    </aside>
    if stored.has_unsaved_changes { <SaveWarning/> }
    <keys.Help/>
    <dialog.ConfirmDialog/>
    <toasts.ToastList/>
    <tooltips.Tooltips/>
  </main>
}

view SaveWarning() {
  var is_dismissed = false

  if not @is_dismissed {
    <div class="unsaved light" role="alert">
      <span>"Your changes couldn't be saved on this device."</span>
      <button class="link" on.click={@is_dismissed = true}>"Dismiss"</button>
    </div>
  }
}

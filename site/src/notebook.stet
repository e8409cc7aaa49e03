// The notebook beside the globe, which has the diary, the list of households and the shelf.
import widgets/tabs
import ./edits
import ./households { Households }
import ./journal { Journal }
import ./rules/cottage { CottageId }
import ./shelf { Shelf }
import ./winter

table Section | title: Str {
  diary       | "Diary"
  street      | "Who lives here"
  shelf       | "Shelf"
}

var section = Section.diary

pub fn open_at_cottage(id: CottageId) {
  @section = :street
  Window.focus("cottage-{id}")
}

// The leaf gets the focus when a field goes, as it does if another tab throws the globe away. The
// rest of what's being typed mustn't be taken for orders to the next globe.
fn drop_stray_typing(event: KeyEvent) {
  is_letter = event.key.char_count() == 1 and not event.ctrl and not event.meta
  if is_letter and not Window.find(".leaf:focus", "class").is_empty() { event.stop_propagation() }
}

pub view Notebook() {
  <div class="paper light">
    <tabs.Tabs
      id="notebook"
      aria-label="Notebook"
      items={Section.all}
      selected={@section}
      on.select={@section = value}
    >
      view label(tab) { {tab.title} }
    </tabs.Tabs>
    <tabs.Panel id="notebook">
      // What was being typed or read in one globe isn't carried over to the next.
      match @section {
        :diary => <Journal key={winter.held}/>
        :street => <div
          class="leaf"
          on.focusin={edits.enter_field()}
          on.keydown={drop_stray_typing(event)}
        >
          <Households key={winter.held}/>
        </div>
        :shelf => <Shelf/>
      }
    </tabs.Panel>
  </div>
}

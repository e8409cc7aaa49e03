// The notebook beside the globe, which has the diary, the list of households and the shelf.
import widgets/tabs
import ./households { Households }
import ./journal { Journal }
import ./rules/cottage { CottageId }
import ./shelf { Shelf }
import ./winter

table Section | title: Str {
  diary       | "Diary"
  street      | "Who lives here"
  shelf       | "Shelf"
}

var section = Section.diary

pub fn open_at_cottage(id: CottageId) {
  @section = :street
  Window.focus("cottage-{id}")
}

pub view Notebook() {
  <div class="paper light">
    <tabs.Tabs
      id="notebook"
      aria-label="Notebook"
      items={Section.all}
      selected={@section}
      on.select={@section = value}
    >
      view label(tab) { {tab.title} }
    </tabs.Tabs>
    <tabs.Panel id="notebook">
      match @section {
        :diary => <Journal/>
        :street => <div class="leaf" on.focusin={winter.enter_field()}><Households/></div>
        :shelf => <Shelf/>
      }
    </tabs.Panel>
  </div>
}

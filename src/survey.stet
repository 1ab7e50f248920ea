// What a trace has found out about the filters in a layout, so that it looks at each part once.

import ./items { Item }
import ./layout { BeltId, Layout, StationId }

pub type Survey { pub readonly layout: read Layout, has_filters: Map<StationId, Bool> = Map() }

pub fn Survey.new(layout: read Layout) -> Survey { Survey { layout } }

// Whether one of a station's belts out has a filter. If none has, every item has the same ways out.
pub fn Survey.sorts(edit self, id: StationId) -> Bool {
  layout = @layout
  @has_filters.get_or_insert_by(id, () => {
    layout.station(id).outputs.any(belt => layout.belt(belt).sieve is not none)
  })
}

// Returns the kinds that can get to the end of a belt while none of them has a free place.
pub fn Survey.first_kinds(self, id: BeltId) -> Set<Item> {
  if @layout.belt(id).line.items.first() is some(item) { Set.of([item]) } else { Set() }
}
